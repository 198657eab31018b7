import random
import ./old_tutor { OldTutor }
import ./plain_new_rules { PlainNewRules }
import ./plain_old_rules { PlainOldRules }
import ./samples

fn word_of(text: Str) -> Word { OldTutor.break_into_words(text)[0] }

fn Progress.read_all(edit self, text: Str, day: Day) {
  for word in OldTutor.break_into_words(text) { @hear(word, true, day) }
}

// Has read the text on each of days 1 to 5.
fn fluent_in(text: Str) -> Progress {
  var progress = Progress.new()
  for day in 1..=5 { progress.read_all(text, day) }
  progress
}

test "repeating a word adds nothing to the first try, even with other words between" {
  var once = Progress.new(), often = Progress.new()
  once.read_all("sat pin", 1)
  often.read_all("sat pin Sat! SAT ".repeat(100), 1)
  expect often == once and not often.is_mastered("s")
}

test "after earlier reading, a repeated word masters a sound only if one try would" {
  earlier_days = each(1..=4)
  var once = Progress.new()
  for day in 1..=earlier_days { once.read_all("sip", day) }
  var often = copy once
  once.read_all("sat mud", 5)
  often.read_all("sat mud ".repeat(50), 5)
  expect often == once and often.is_mastered("s") == (earlier_days == 4)
}

test "echoing a word after a mistake doesn't undo the mistake" {
  var progress = Progress.new()
  progress.hear(word_of("a"), false, 1)
  progress.read_all("a a a a", 1)
  expect progress.confidence("a") == 300
  progress.read_all("a", 2)
  expect progress.confidence("a") == 475
}

test "a sound that's in a word twice counts once" {
  var progress = Progress.new()
  progress.hear(word_of("dad"), each(true, false), 1)
  expect progress.confidence("d") == progress.confidence("a")
}

test "the unfamiliar sound is blamed, and only it comes up for review" {
  var progress = fluent_in("sip tip pit")
  expect progress.likely_cause(word_of("ship")) == "sh"
  progress.hear(word_of("ship"), false, 6)
  expect progress.is_mastered("i") and progress.is_mastered("p")
  expect progress.due_sounds(6) == [] and progress.due_sounds(7) == ["s", "sh"]
}

test "a sound that's first met in a misread word is due tomorrow, behind the overdue ones" {
  var progress = Progress.new()
  progress.read_all("mud", 1)
  progress.hear(word_of("splat"), false, 9)
  expect progress.due_sounds(9) == ["m", "u", "d"]
  expect progress.due_sounds(10) == ["m", "u", "d", "s", "p", "l", "a", "t"]
}

test "a blamed sound keeps its place until it's drilled" {
  var progress = Progress.new()
  progress.hear(word_of("at"), false, 1)
  progress.read_all("mud", 2)
  progress.hear(word_of("a"), each(true, false), 3)
  expect progress.due_sounds(4) == ["a", "t", "m", "u", "d"]
  progress.start_drills(["a", "z"], 4)
  expect progress.due_sounds(4) == ["t", "m", "u", "d"]
  expect progress.due_sounds(5) == ["t", "m", "u", "d", "a"]
}

test "the last of 39 sounds is drilled in the tenth sitting, however its reading goes" {
  is_right = each(true, false)
  words = List.filled_by(39, at => Word { text: "{at}", sounds: ["{at}"] })
  var progress = Progress.new()
  for word in words { progress.hear(word, false, 1) }
  tries = words.map(word => Try { word, is_right })
  visits = List.filled_by(10, at => Visit { day: at + 2, other_drills: [], tries })
  expect a_waiting_sound_is_drilled(progress, "38", visits)

  for visit in visits {
    due = progress.due_sounds(visit.day)
    expect due.first_items(4).has("38") == (visit.day == 11)
    progress.start_drills(due.first_items(4), visit.day)
    for word in words { progress.hear(word, is_right, visit.day) }
  }
}

test "a forgotten sound is found from what the misread words share" {
  var progress = fluent_in("sat sit tap tip pat pit nap nip")
  for word in OldTutor.break_into_words("sat sit tap tip pat pit nap nip pin pan tin tan") {
    progress.hear(word, not word.sounds.has("i"), 6)
  }

  expect progress.likely_cause(word_of("spin")) == "i"
  expect ["s", "a", "t", "p", "i", "n"].filter(sound => not progress.is_mastered(sound)) == ["i"]
}

test "a tie goes to the first sound" { expect Progress.new().likely_cause(word_of("chat")) == "ch" }

test "progress agrees with the plain new rules, with or without a handover" (seed: Int) {
  stories = samples.stories()
  var progress = Progress.new(), plain = PlainNewRules {}, rng = random.new(seed)
  switch_day = rng.below(5)
  if switch_day > 0 {
    var earlier = PlainOldRules {}
    for day in 1..=switch_day {
      for attempt in samples.sitting(stories, edit rng) {
        earlier.hear(attempt.word, attempt.is_right, day)
      }
    }

    progress =
      Progress.carried_over(Export { sounds: earlier.sounds(), open_stories: [] }, switch_day)
    plain = PlainNewRules.take_over(earlier.sounds(), switch_day)
  }

  all_sounds = Set.of(stories.flat_map(story => story.sounds.keys())).keys()
  for day in switch_day + 1..=20 {
    expect progress.due_sounds(day) == plain.due(day)

    // Any sound may be drilled, whether it's due, not due or not yet met.
    chosen = all_sounds.filter(_ => rng.chance(0.3))
    progress.start_drills(chosen, day)
    plain.choose(chosen, day)
    for attempt in samples.sitting(stories, edit rng) {
      expect progress.likely_cause(attempt.word) == plain.cause(attempt.word)
      progress.hear(attempt.word, attempt.is_right, day)
      plain.hear(attempt.word, attempt.is_right, day)
      expect progress.mastered_sounds() == plain.mastered()
    }

    expect progress.skills.map(
      (sound, known) => (sound, Int(known.confidence), Int(known.review_day))
    ) == plain.skills.map((sound, known) => (sound, known.confidence, known.review_day))
  }
}
