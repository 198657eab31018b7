import cli
import io
import ./course { Story }
import ./learner { Profile }
import ./learner_report
import ./old_tutor { Day, OldTutor }
import ./report
import ./trial { Plan }

// Tries a reading tutor's old and new progress rules on invented learners.
type Command =
  | compare(Options)                 // compare every learner's stories and practice
  | learner(name: Profile, Options)  // follow one learner, story by story and day by day
  | sounds(words: Words)             // break words into the listed sounds

type Words = List<Text> where it.size > 0

data Options {
  stories: cli.File?,  // use these stories in place of the built-in ones
  days: Day = 60,      // the length of the course
  switch_after: Day?,  // the last day under the old rules (default: halfway)
  allow: Size = 2,     // how many unmastered sounds a new story may have
  seed: Int = 1,       // changes the learners' luck
} where (switch_after else 0) <= days, "--switch-after is past the last day"

Command is cli.Cli
Options is cli.Cli { switch_after as "--switch-after DAY" }

fn Options.plan(self) -> Plan {
  claim result.days == @days and result.allowance == @allow and result.seed == @seed
  claim match @switch_after {
    some(day) => result.switch_day == day
    none => 0 <= @days - 2 * result.switch_day <= 1
  }

  Plan { days: @days, switch_day: @switch_after else (@days / 2), allowance: @allow, seed: @seed }
}

fn Options.read_stories(self) -> List<Story> {
  // The whole file is parsed.
  claim before course.parse(text) {
    @stories is none or (last io.read_text returned contents and text == contents)
  }

  if @stories is some(file) { course.parse(io.read_text(file.path())) } else { course.built_in() }
}

fn output_of(command: Command) -> Text {
  // Every learner is run by the plan that the command line asked for.
  claim before trial.run(plan: used) {
    match command {
      :compare(options) | :learner(_, options) => used == options.plan()
      :sounds(_) => false
    }
  }

  // No story or word goes missing on its way to a trial.
  claim before trial.run(stories: used) {
    last course.parse returned parsed and identical(used, parsed[..])
  }

  match command {
    :compare(options) => report.comparison(options.read_stories(), options.plan())
    :learner(profile, options) =>
      learner_report.describe(options.read_stories(), options.plan(), profile)
    :sounds(words) => OldTutor.break_into_words(words.join(" "))
      .map(word => "{word.text}: {word.sounds.join(" ")}\n")
      .join("")
  }
}

fn main() -> u8 {
  command = cli.read<Command>("nextstory") catch e { return cli.report(e) }
  output = output_of(command) catch e { return io.report(1, "nextstory: {e}") }
  io.write_stdout(output) catch e { return io.report(1, "nextstory: output was lost: {e}") }
  0
}
