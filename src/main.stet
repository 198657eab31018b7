import cli
import io
import ./child
import ./child_report
import ./compare_report
import ./course { Story }
import ./learner { Profile }
import ./learner_report
import ./old_tutor { Day, OldTutor, PlannedDay }
import ./reading_record
import ./trial { Plan }

// Tries a reading tutor's old and new progress rules on invented learners, or on a real child.
type Command =
  | compare(Options)  // compare every learner's stories and practice
  // follow one learner, story by story and day by day
  | learner(name: Profile, Options, LearnerOptions)
  | child(record: cli.File, ChildOptions)  // advise on one child, from a record of their reading
  | sounds(words: Words)                   // break words into the listed sounds

type Words = List<Text> where it.size > 0

data Options {
  stories: cli.File?,  // use these stories in place of the built-in ones
  days: Day = 60,      // the length of the course
  switch_after: Day?,  // the last day under the old rules (default: halfway)
  allow: Size = 2,     // how many unmastered sounds a new story may have
  seed: Int = 1,       // changes the learners' luck
} where (switch_after else 0) <= days, "--switch-after is past the last day"

data LearnerOptions {
  record: Bool,  // print the switched track's record in place of the report
}

data ChildOptions {
  stories: cli.File?,  // use these stories in place of the built-in ones
  allow: Size = 2,     // how many unmastered sounds a new story may have
  on: PlannedDay?,     // the day of the next sitting (default: the day after the record's last)
}

Command is cli.Cli
Options is cli.Cli { switch_after as "--switch-after DAY" }
LearnerOptions is cli.Cli
ChildOptions is cli.Cli { on as "--on DAY" }

data BadRecord { name: Text, line: reading_record.BadLine }

BadRecord is Shown {
  fn text(self) -> LogLine { "{@name}: line {@line.line_number}: {@line.problem}" }
}

data OnTooEarly { last_day: Day }

fn Options.plan(self) -> Plan {
  claim result.days == @days and result.allowance == @allow and result.seed == @seed
  claim match @switch_after {
    some(day) => result.switch_day == day
    none => 0 <= @days - 2 * result.switch_day <= 1
  }

  Plan { days: @days, switch_day: @switch_after else (@days / 2), allowance: @allow, seed: @seed }
}

fn read_stories(file: cli.File?) -> List<Story> {
  // The whole file is parsed.
  claim before course.parse(text) {
    file is none or (last io.read_text returned contents and text == contents)
  }

  if file is some(given) { course.parse(io.read_text(given.path())) } else { course.built_in() }
}

fn advise(record: cli.File, options: ChildOptions) -> Text {
  // The child is assessed on all that was parsed, by the options that the command line gave.
  claim before child.assess(stories, allowance, entries, next_day) {
    last course.parse returned parsed_stories
      and identical(stories, parsed_stories[..])
      and last reading_record.parse returned parsed
      and entries == parsed
      and allowance == options.allow
      and next_day == (options.on else (reading_record.last_day(entries) + 1))
  }

  stories = read_stories(options.stories)

  // A byte that isn't UTF-8 becomes a character that's refused, so its line can be named.
  text = io.read(record.path()).utf8_lossy()
  entries = reading_record.parse(text, stories.size) catch line {
    fail BadRecord { name: record.text(), line }
  }

  last_day = reading_record.last_day(entries)
  next_day: PlannedDay = options.on else (last_day + 1)
  if next_day <= last_day { fail OnTooEarly { last_day } }
  child_report.describe(stories, child.assess(stories, options.allow, entries, next_day))
}

fn output_of(command: Command) -> Text {
  // Every learner is run by the plan that the command line asked for.
  claim before trial.run(plan: used) {
    match command {
      :compare(options) | :learner(_, options, _) => used == options.plan()
      :child(_, _) | :sounds(_) => false
    }
  }

  // No story or word goes missing on its way to a trial.
  claim before trial.run(stories: used) {
    last course.parse returned parsed and identical(used, parsed[..])
  }

  match command {
    :compare(options) => compare_report.describe(read_stories(options.stories), options.plan())
    :learner(profile, options, learner_options) if learner_options.record =>
      learner_report.record(read_stories(options.stories), options.plan(), profile)
    :learner(profile, options, _) =>
      learner_report.describe(read_stories(options.stories), options.plan(), profile)
    :child(record, options) => advise(record, options)
    :sounds(words) => OldTutor.break_into_words(words.join(" "))
      .map(word => "{word.text}: {word.sounds.join(" ")}\n")
      .join("")
  }
}

fn main() -> u8 {
  command = cli.read<Command>("nextstory") catch e { return cli.report(e) }
  output = output_of(command) catch e {
    if e is OnTooEarly(early) {
      message: LogLine = "--on has to be after the record's last day, which is {early.last_day}"
      return cli.report(cli.invalid("nextstory", message))
    }

    return io.report(1, "nextstory: {e}")
  }

  io.write_stdout(output) catch e { return io.report(1, "nextstory: output was lost: {e}") }
  0
}
