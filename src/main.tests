import system { FakeDisk, FakeEnv, FakeLog, FakeStdout }

with Env = FakeEnv.new(),
  Fs, Disk = FakeDisk.new(),
  Log = FakeLog.new(),
  Stdout, Console = FakeStdout.new()

fn run(arguments: Str) -> u8 {
  Env.arguments = arguments.words().map(word => "{word}")
  main()
}

test "sounds breaks each word down" {
  expect run("sounds Ship cake") == 0 and Stdout.out == "ship: sh i p\ncake: k ai k\n"
}

test "sounds names the word that it can't break down" {
  expect run("sounds cat r2d2") == 1 and Stdout.out == ""
  expect Log.lines == [`nextstory: "r2d2" can't be broken into the listed sounds`]
}
