// States the rules on waiting for a drill, for the prover. The program doesn't call these.
part of progress

// A sitting, whose drills are the first four due sounds and any others.
pub data Visit { day: Day, other_drills: List<Sound>, tries: List<Try> }

// A sound that's blamed for a first try is drilled within ten sittings. `hear` claims that it's
// left waiting. This plays any ten sittings from there, and returns whether one of them drills it.
pub fn a_waiting_sound_is_drilled(take progress: Progress, sound: Sound, visits: [Visit]) -> Bool {
  require progress.is_waiting(sound), progress.skills.size <= 39
  require visits.size == 10 and visits[0].day > progress.today
  require every at in 1..visits.size { visits[at].day > visits[at - 1].day }

  claim result

  // Nothing can join the sounds that are due by this date, and each sitting that passes this one
  // over takes four away from them. Ten would take 40.
  spec date = progress.today + 1
  spec met = progress.skills.keys()
  spec var reviewed: [Sound] = []
  for at, visit in visits {
    invariant progress.is_waiting(sound) and progress.is_due(sound, date)
    invariant at == visits.size or visits[at].day >= date
    invariant reviewed.size == 4 * at and reviewed.all_distinct(other => other)
    invariant progress.has_due_only(met, reviewed, date)

    due = progress.due_sounds(visit.day)
    reviews = due.first_items(4)
    drills = reviews + visit.other_drills
    if drills.has(sound) { return true }

    prove due.has(sound) and not reviews.has(sound)
    prove every other in reviews { progress.is_due(other, date) }
    spec reviewed = reviewed + reviews
    progress.start_drills(drills, visit.day)
    for attempt in visit.tries {
      invariant progress.is_waiting(sound) and progress.is_due(sound, date)
      invariant progress.has_due_only(met, reviewed, date)

      progress.hear(attempt.word, attempt.is_right, visit.day)
    }
  }

  proof pigeonhole(reviewed, other => other, met)
  false
}

spec fn Progress.has_due_only(self, among: [Sound], apart_from: [Sound], day: Int) -> Bool {
  every sound: Sound {
    if @is_due(sound, day) { among.has(sound) and not apart_from.has(sound) }
  }
}

// All that a try can do to a sound.
pub type Outcome = right(word: Text) | suspected(word_doubt: Int) | blamed

fn apply(outcome: Outcome, edit known: Skill, day: Day) {
  match outcome {
    :right(word) => known.read_right(word, day)
    :suspected(word_doubt) => known.suspect(word_doubt)
    :blamed => known.blame(day)
  }
}

// A try does the same to confidence and mastery, waiting or not.
pub fn waiting_changes_no_standing(edit one: Skill, edit other: Skill, outcome: Outcome, day: Day) {
  claim if (old one).has_standing_of(old other) { one.has_standing_of(other) }

  apply(outcome, edit one, day)
  apply(outcome, edit other, day)
}
