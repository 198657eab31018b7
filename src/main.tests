// Runs the whole program on a fake machine, and tests its command line. The tests of what each
// command does are in end_to_end/, and share these helpers.

with main

const pat_tin_and_ship =
  "# Pat\nPat sat. Tap, tap!\n# Tin\nIt is a tin. Pat sits in it.\n# Ship\nPat is in a ship.\n"

// The stories of expected/learner_record.txt.
pub const at_and_sat = "# At\nAt.\n# Sat\nPat sat.\n"

// README.md's example of a file of stories, and of a record.
pub const pat_and_ship = "# Pat\nPat sat.\n# Ship\nPat is in a ship.\n"

pub const mia = "# Mia, from Monday 4 January\n1 right pat pat pat pat pat\n1 switch\n2 drill s a\n"
  + "2 right sat at\n2 wrong is\n2 story 1\n2 right Pat sat.\n"

pub fn run(arguments: Str) -> u8 {
  Env.arguments = arguments.words().map(word => "{word}")
  main()
}

pub fn run_with_stories(arguments: Str, stories: Str) -> u8 {
  Fs.files["stories.txt"] = copy stories.bytes
  run("{arguments} --stories stories.txt")
}

pub fn run_child(record: [u8], options: Str = "", stories: Str = pat_tin_and_ship) -> u8 {
  Fs.files["record.txt"] = copy record
  run_with_stories("child record.txt {options}", stories)
}

// What `sounds` prints for one argument, which `run` would split at its spaces.
pub fn sounds_output(argument: Text) -> Text { output_of(:sounds([argument])) }

// Whole outputs, each named for its command and what it shows. The owner gave all but
// learner_with_options.txt, which is the program's own output, kept to show any change.
const expected_outputs = embed "expected/"

pub fn expected(file_name: Str) -> [u8] {
  for (name, output) in expected_outputs {
    if name == file_name { return output }
  }

  panic("expected/ has no such file")
}

test "each option reaches both reports" {
  expect run("{each("compare", "learner ben")} --days 9 --switch-after 7 --allow 1") == 0
  expect Stdout.out.lines()
    .has("14 stories over 9 days, switching after day 7. A new story may have 1 unmastered sound.")
}

test "compare refuses impossible options" {
  options = each("--days 5 --switch-after 6", "--days -1", "--days 2000001", "--allow -1")
  expect run("compare {options}") == 2 and Stdout.out == ""
}

test "a switch that's past the last day is refused by its option's name" {
  expect run("compare --days 3 --switch-after 4") == 2
  expect Stdout.out == "" and Log.lines[0].contains("--switch-after")
}

test "learner refuses an unknown name" { expect run("learner zed") == 2 and Stdout.out == "" }

test "only learner prints a record" {
  expect run("{each("compare", "child record.txt")} --record") == 2 and Stdout.out == ""
}

test "child takes none of the invented learners' options" {
  expect run_child("", each("--days 5", "--switch-after 0", "--seed 2")) == 2 and Stdout.out == ""
}

test "child refuses a day that isn't after the record's last, or is past the limit" {
  expect run_child("1 right pat\n4 switch\n", "--on {each(-1, 0, 4, 2_000_002)}") == 2
  expect Stdout.out == "" and Log.lines[0].contains("--on")
}
