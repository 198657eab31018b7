fn sample() -> Course {
  course.parse("# One\nsplat at sat pat tap\n# Two\nsat in mud")
}

fn sounds_in(text: Str) -> List<Sound> { text.words().map(sound => "{sound}") }

test "four reviews come first, and then two sounds for the next story" {
  advice = Advice { mastered: Set.of(sounds_in("s")), due: sounds_in("p a t i l") }
  expect plan(sample(), advice, 1, 1).map(drill => drill.sound) == sounds_in("p a t i n m")
  expect plan(sample(), advice, none, 1).map(drill => drill.sound) == sounds_in("p a t i")
}

fn words_for(sound: Str, day: Day) -> List<Text> {
  advice = Advice { mastered: Set.of(sounds_in("s t p")), due: [sound] }
  plan(sample(), advice, none, day)[0].words.map(word => word.text)
}

test "the easiest words take turns, and a sound's only word is given once" {
  expect words_for("a", 0) == ["at", "sat", "pat"]
  expect words_for("a", 1) == ["tap", "at", "sat"]
  expect words_for("m", 1) == ["mud"]
}
