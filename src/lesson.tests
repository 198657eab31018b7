fn sample() -> List<Story> {
  course.parse("# One\nsplat at sat pat tap\n# Two\nsat in mud")
}

fn bank_of(stories: [Story]) -> WordBank {
  var bank = WordBank.new()
  for story in stories { bank.add(story) }
  bank
}

test "the bank lists a word once for each of its sounds" {
  bank = bank_of(course.parse("# One\nDad sat. Dad!\n# Two\nShe did."))
  expect bank.words_with["d"].map(word => word.text) == ["dad", "did"]
}

fn sounds_in(text: Str) -> List<Sound> { text.words().map(sound => "{sound}") }

fn advice_of(met: Str, mastered: Str, due: Str) -> Advice {
  Advice { met: Set.of(sounds_in(met)), mastered: Set.of(sounds_in(mastered)), due: sounds_in(due) }
}

test "four reviews come first, and then two sounds for the next story" {
  advice = advice_of(met: "s p a t i l", mastered: "s", due: "p a t i l")
  expect plan(bank_of(sample()), advice, sample().last(), 1).map(drill => drill.sound)
    == sounds_in("p a t i n m")
  expect plan(bank_of(sample()), advice, none, 1).map(drill => drill.sound) == sounds_in("p a t i")
}

test "the next story's unmet sounds come first, and then the others, each in the story's order" {
  (met, expected) =
    each(("s a t i n", "a m u"), ("d u n i t a s", "a m t"), ("d u m n i t a s", "a t i"))
  drills = plan(bank_of(sample()), advice_of(met, mastered: "s", due: "a"), sample().last(), 1)
  expect drills.map(drill => drill.sound) == sounds_in(expected)
}

fn words_for(sound: Str, day: PlannedDay) -> List<Text> {
  advice = advice_of(met: "s t p {sound}", mastered: "s t p", due: sound)
  plan(bank_of(sample()), advice, none, day)[0].words.map(word => word.text)
}

test "the easiest words take turns, and a sound's only word is given once" {
  expect words_for("a", 0) == ["at", "sat", "pat"]
  expect words_for("a", 1) == ["tap", "at", "sat"]
  expect words_for("m", 1) == ["mud"]
}
