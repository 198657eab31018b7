import ./old_tutor { OldTutor, Streaks }

fn stories() -> List<Story> {
  course.parse("# One\nPat sat.\n# Two\nPat sat in a tin.\n# Three\nSam is in it.")
}

fn NewTutor.read_all(edit self, text: Str, is_right: Bool, day: Day) {
  for word in OldTutor.break_into_words(text) { @hear(word, is_right, day) }
}

test "the allowance counts different sounds, not how often they appear" {
  (allowance, expected) = each((0, 1), (1, 1), (2, 2), (3, 3))
  var tutor = NewTutor.new()
  for day in 1..=3 { tutor.read_all("pats taps", true, day) }
  tutor.offer_stories(stories(), allowance)
  expect tutor.open_stories.keys() == [0, 1, 2][..expected]
}

test "a story stays open after its sounds are forgotten" {
  var tutor = NewTutor.new()
  for day in 1..=3 { tutor.read_all("pats taps", true, day) }
  tutor.offer_stories(stories(), 0)
  for day in 4..=9 { tutor.read_all("pats taps", false, day) }
  tutor.offer_stories(stories(), 0)
  expect not tutor.progress.is_mastered("p") and tutor.open_stories.keys() == [0]
}

// This child earned the first story from the real old tutor by repeating one word on day 1.
fn handed_over() -> NewTutor {
  var streaks = Streaks.start(stories().map(story => story.sounds.keys()), 0)
  for _ in 0..20 { streaks.hear("pats", true, 1) }
  NewTutor.take_over(streaks.export(), 1)
}

test "a story that was earned by repeating stays open, but the streak earns no more" {
  var tutor = handed_over()
  tutor.offer_stories(stories(), 2)
  expect tutor.open_stories.keys() == [0]

  tutor.read_all("pats ".repeat(20), true, 2)
  tutor.offer_stories(stories(), 2)
  expect tutor.open_stories.keys() == [0]
}

test "two words confirm a streak, but only in a later sitting" {
  (day, expected) = each((1, 1), (2, 2))
  var tutor = handed_over()
  tutor.read_all("pats taps", true, day)
  tutor.offer_stories(stories(), 2)
  expect tutor.open_stories.size == expected
}

test "review dates are carried over" {
  tutor = handed_over()
  expect tutor.progress.due_sounds(7) == []
  expect tutor.progress.due_sounds(8) == ["p", "a", "t", "s"]
}
