import ./old_tutor { OldTutor }

fn stories() -> List<Story> {
  course.parse("# One\nPat sat.\n# Two\nPat sat in a tin.\n# Three\nSam is in it.").stories
}

fn NewTutor.read_all(edit self, text: Str, is_right: Bool, day: Day) {
  for word in OldTutor.break_into_words(text) { @record(word, is_right, day) }
}

test "the allowance counts different sounds, not how often they appear" {
  (allowance, expected) = each((0, 1), (1, 1), (2, 2), (3, 3))
  var tutor = NewTutor.new()
  for day in 1..=3 { tutor.read_all("pats taps", true, day) }
  tutor.offer_stories(stories(), allowance)
  expect tutor.open_stories.keys() == [0, 1, 2][..expected]
}

test "a story stays open after its sounds are forgotten" {
  var tutor = NewTutor.new()
  for day in 1..=3 { tutor.read_all("pats taps", true, day) }
  tutor.offer_stories(stories(), 0)
  for day in 4..=9 { tutor.read_all("pats taps", false, day) }
  tutor.offer_stories(stories(), 0)
  expect not tutor.progress.is_mastered("p") and tutor.open_stories.keys() == [0]
}
