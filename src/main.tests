import system { FakeDisk, FakeEnv, FakeLog, FakeStdout }

with Env = FakeEnv.new(),
  Fs, Disk = FakeDisk.new(),
  Log = FakeLog.new(),
  Stdout, Console = FakeStdout.new()

fn run(arguments: Str) -> u8 {
  Env.arguments = arguments.words().map(word => "{word}")
  main()
}

test "sounds breaks each word down" {
  expect run("sounds Ship cake") == 0 and Stdout.out == "ship: sh i p\ncake: k ai k\n"
}

test "sounds names the word that it can't break down" {
  expect run("sounds cat r2d2") == 1 and Stdout.out == ""
  expect Log.lines == [`nextstory: "r2d2" can't be broken into the listed sounds`]
}

test "compare reads a file of stories, and counts the ones kept at the handover" {
  Fs.files["mine"] = copy "# One\nPat sat.\n# Two\nIt is a tin.".bytes
  expect run("compare --stories mine --days 5 --allow 9") == 0
  expect Stdout.out.starts_with("2 stories over 5 days, switching after day 2.")
  expect Stdout.out.contains("Stories kept open at the handover: 12 of 12.")
}

test "compare says what's wrong with a file of stories" {
  Fs.files["mine"] = copy "Pat sat.".bytes
  expect run("compare --stories mine") == 1 and run("compare --stories lost") == 1
  expect Log.lines == [
    "nextstory: line 1: a story has to start with # and its title",
    `nextstory: "lost": no such file or folder`,
  ]
}

test "compare refuses impossible options" {
  options = each("--days 5 --switch-after 6", "--days -1", "--days 2000001", "--allow -1")
  expect run("compare {options}") == 2 and Stdout.out == ""
}

test "learner follows one child, wherever the switch falls" {
  options = each("--days 0", "--days 4 --switch-after 0", "--days 4", "--days 4 --switch-after 4")
  expect run("learner dev {options}") == 0
  expect Stdout.out.starts_with("dev struggles") and Stdout.out.contains("The Loud Owl")
}

test "learner refuses an unknown name" { expect run("learner zed") == 2 and Stdout.out == "" }
