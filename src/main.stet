import cli
import io
import ./old_tutor { OldTutor }

// Tries a reading tutor's old and new progress rules on invented learners.
type Command =
  | sounds(words: Words)  // break words into the listed sounds

type Words = List<Text> where it.size > 0

Command is cli.Cli

fn output_of(command: Command) -> Text {
  match command {
    :sounds(words) => OldTutor.break_into_words(words.join(" "))
      .map(word => "{word.text}: {word.sounds.join(" ")}\n")
      .join("")
  }
}

fn main() -> u8 {
  command = cli.read<Command>("nextstory") catch e { return cli.report(e) }
  output = output_of(command) catch e { return io.report(1, "nextstory: {e}") }
  io.write_stdout(output) catch e { return io.report(1, "nextstory: output was lost: {e}") }
  0
}
