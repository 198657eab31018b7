import ./trial { Opening, Practice }

test "the tables show a diary's stories, drills and mistakes" {
  stories = course.parse("# One\nPat sat.\n# Two\nIt is a tin.")
  sitting = Sitting {
    day: 4,
    practice: [Practice { sound: "a", was_known: false }],
    story: 0,
    mistakes: [Mistake { word: stories[0].words[1], blamed: "s", causes: ["t"] }],
  }

  busy = Diary {
    sittings: [sitting],
    openings: Map.of_pairs([(0, Opening { day: 3, is_too_early: true })]),
  }

  diaries = [Diary {}, busy, Diary {}]
  expect story_table(stories, diaries).lines()[..3] == [
    "Day opened  old  switched  new",
    "One           -        *3    -",
    "Two           -         -    -",
  ]

  expect practice_table(stories, diaries).lines()
    == ["Drills  old  switched  new", "a         0         1    0"]

  expect sitting_table(stories, [sitting]).lines()
    == ["Day  Practised  Read  Misread", "  4  a          One   sat(s)"]
}
