test "drills teach a sound, and a long break undoes that" {
  var fay = Learner.new(:fay, 1)
  expect not fay.knows("s")
  for _ in 0..6 { fay.drill("s") }
  expect fay.knows("s")
  for _ in 0..14 { fay.sleep() }
  expect not fay.knows("s")
}

test "Dev's hard sounds take longer, and Fay is away for two weeks" {
  var dev = Learner.new(:dev, 1)
  for _ in 0..6 {
    dev.drill("b")
    dev.drill("s")
  }

  expect dev.knows("s") and not dev.knows("b")
  expect [21, 22, 35, 36].map(day => Profile.fay.attends(day)) == [true, false, false, true]
}

test "a misreading comes from the word's sounds, and an echo teaches nothing" (
  profile: Profile,
  seed: Int,
) {
  ship = Word { text: "ship", sounds: ["sh", "i", "p"] }
  var learner = Learner.new(profile, seed)
  if learner.read(ship) is :misread(causes) { expect causes.all(sound => ship.sounds.has(sound)) }
  before = learner.strength("sh")
  for _ in 0..10 { expect learner.read(ship) is :right | :slip }
  expect learner.strength("sh") == before
}
