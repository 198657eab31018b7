fn after(readings: [(Str, Day)]) -> Skill {
  var skill = Skill.first_met(1)
  for (word, day) in readings { skill.read_right(word, day) }
  skill
}

fn mastered() -> Skill {
  after([("sat", 1), ("sip", 1), ("sun", 1), ("sat", 2), ("sip", 2)])
}

test "mastery takes five right readings, over two words and two sittings" {
  expect mastered().is_mastered
  expect not after([("sat", 1), ("sip", 1), ("sat", 2), ("sip", 2)]).is_mastered
  expect not after([("sat", 1), ("sip", 1), ("sun", 1), ("sad", 1), ("sit", 1)]).is_mastered
}

test "a sound with only one word can be mastered over several sittings" {
  expect after([("zip", 1), ("zip", 2), ("zip", 3), ("zip", 4), ("zip", 5)]).is_mastered
}

test "after an old streak, one word still needs four sittings in all" {
  var skill = Skill.carried_over(ExportedSound { sound: "z", streak: 50, review_day: 8 }, 1)
  for day in 2..=3 { skill.read_right("zip", day) }
  expect skill.confidence == 856 and not skill.is_mastered
  skill.read_right("zip", 4)
  expect skill.is_mastered
}

test "a broken streak isn't a sitting, so one more isn't enough" {
  streak = each(0, 1)
  var skill = Skill.carried_over(ExportedSound { sound: "s", streak, review_day: 2 }, 1)
  for word in ["sat", "sip", "sun", "sad", "sit", "sap"] { skill.read_right(word, 2) }
  expect skill.is_mastered == (streak == 1)
}

test "reading on the day of the handover keeps the old review date" {
  var skill = Skill.carried_over(ExportedSound { sound: "s", streak: 10, review_day: 8 }, 1)
  skill.read_right("sat", 1)
  expect skill.review_day == 8
}

test "mastery is gained at exactly 85%, and kept at exactly 70%" {
  short_by = each(0, 1)
  var rising = Skill { confidence: 800 - short_by, words: :several, sittings: 2, review_day: 3 }
  rising.read_right("sat", 3)
  expect rising.confidence == 850 - short_by and rising.is_mastered == (short_by == 0)

  var falling = Skill { ..mastered(), confidence: 700 - short_by }
  falling.blame(3)
  expect falling.is_mastered == (short_by == 0)
}

test "reviews are daily until mastery, and then spread out" {
  expect after([("sat", 1), ("sat", 2)]).review_day == 3
  var skill = mastered()
  for (day, next) in [(3, 5), (5, 9), (9, 17), (17, 33), (33, 49)] {
    skill.read_right("sat", day)
    expect skill.review_day == next
  }
}

test "one slip brings the review to tomorrow, and a second costs mastery" {
  var skill = mastered()
  for day in 3..10 { skill.read_right("sat", day) }
  skill.suspect(doubt(skill.confidence))
  skill.blame(10)
  skill.read_right("sip", 10)
  expect skill.is_mastered and skill.review_day == 11

  skill.suspect(doubt(skill.confidence))
  skill.blame(11)
  expect not skill.is_mastered
}

test "a waiting sound can be mastered, but its gap only doubles once it's drilled" {
  var skill = Skill.first_met(1)
  skill.blame(1)
  for day in 2..10 { skill.read_right("sat", day) }
  expect skill.is_mastered and skill.review_day == 2
  skill.start_drill(10)
  expect skill.review_day == 11
  skill.read_right("sat", 10)
  expect skill.review_day == 12
}

test "blame in a drill starts a new wait" {
  var skill = mastered()
  skill.blame(3)
  skill.start_drill(6)
  skill.read_right("sat", 6)
  skill.blame(6)
  skill.read_right("sat", 8)
  expect skill.is_waiting and skill.review_day == 7
}

test "starting a drill moves a due sound's date, and changes nothing else" {
  (day, review_day) = each((2, 3), (3, 4), (9, 10))  // It starts out due on day 3.
  var skill = mastered()
  skill.start_drill(day)
  expect skill == Skill { ..mastered(), review_day }
}
