// Whichever rules a child is under at the moment.
import ./course { Story }
import ./lesson { Advice }
import ./new_tutor { NewTutor }
import ./old_tutor { Day, PlannedDay, Sound, Streaks, Word }

pub type Tutor = old_rules(Streaks) | new_rules(NewTutor)

pub fn Tutor.start_old_rules(stories: [Story], allowance: Size) -> Tutor {
  :old_rules(Streaks.start(stories.map(story => story.sounds.keys()), allowance))
}

// Only Python knows which stories are open under the old rules.
pub spec fn Tutor.opened_by_new_rules(self) -> Set<Int>? {
  if self is :new_rules(rules) { rules.open_stories } else { none }
}

pub fn Tutor.advice(self, day: PlannedDay) -> Advice {
  claim if self is :new_rules(rules) {
    result.due == rules.progress.due_sounds(day) and every sound: Sound {
      result.mastered.has(sound) == rules.progress.is_mastered(sound)
        and result.met.has(sound) == rules.progress.has_met(sound)
    }
  }

  match self {
    :old_rules(streaks) => Advice {
      met: Set.of(streaks.met_sounds()),
      mastered: Set.of(streaks.mastered_sounds()),
      due: streaks.due_sounds(day),
    }
    :new_rules(rules) => Advice {
      met: Set.of(rules.progress.met_sounds()),
      mastered: Set.of(rules.progress.mastered_sounds()),
      due: rules.progress.due_sounds(day),
    }
  }
}

// The old rules take no notice of what's drilled.
pub fn Tutor.start_drills(edit self, sounds: [Sound], day: Day) {
  claim match old self {
    :old_rules(_) => self is :old_rules(_)
    :new_rules(before) => self is :new_rules(after)
      and after.open_stories == before.open_stories
      and identical(after.progress, before.progress.after_choosing(sounds, day))
  }

  if edit self is :new_rules(rules) { rules.start_drills(sounds, day) }
}

// The old rules pick no sound, and blame them all.
pub fn Tutor.likely_cause(self, word: Word) -> Sound? {
  if self is :new_rules(rules) { rules.progress.likely_cause(word) } else { none }
}

pub fn Tutor.hear(edit self, word: Word, is_right: Bool, day: Day) {
  claim match old self {
    :old_rules(_) => self is :old_rules(_)
    :new_rules(before) => self is :new_rules(after)
      and after.open_stories == before.open_stories
      and identical(after.progress, before.progress.after_try(word, is_right, day))
  }

  match edit self {
    :old_rules(streaks) => streaks.hear(word.text, is_right, day)
    :new_rules(rules) => rules.hear(word, is_right, day)
  }
}

// Python keeps its own copy of the allowance. The new rules are given it with each offer.
pub fn Tutor.set_allowance(edit self, allowance: Size) {
  if edit self is :old_rules(streaks) { streaks.set_allowance(allowance) }
}

// Opens the stories that have been earned, and returns all that are open.
pub fn Tutor.offer_stories(edit self, stories: [Story], allowance: Size) -> Set<Int> {
  claim match old self {
    :old_rules(_) => self is :old_rules(_)
    :new_rules(before) => self is :new_rules(after)
      and after.has_offered(before.open_stories, stories, allowance)
      and identical(after.progress, before.progress)
      and identical(result, after.open_stories)
  }

  match edit self {
    :old_rules(streaks) => Set.of(streaks.open_stories())
    :new_rules(rules) => {
      rules.offer_stories(stories, allowance)
      rules.open_stories
    }
  }
}

// Starts the new rules, after the old ones have offered that day's stories. It opens no story: if
// a preview of the handover did, adding a day to the child's export could lock that story again.
pub fn Tutor.hand_over(edit self, open_before: Set<Int>, day: Day) -> Handover {
  // The new rules start from just what Python exported.
  claim if old self is :old_rules(_) {
    self is :new_rules(rules)
      and last Streaks.export returned export
      and identical(rules, NewTutor.take_over(export, day))
  }

  // The same stories are open, whatever Python exports, and a second handover changes nothing.
  claim self is :new_rules(rules) and match old self {
    :old_rules(_) => rules.open_stories == open_before
    :new_rules(before) => identical(rules, before)
  }

  if edit self is :old_rules(streaks) {
    export = streaks.export()

    // No proof can see into Python, and no test can try a course of every size.
    open_in_export = Set.of(export.open_stories)
    if not open_in_export.has_all(open_before) {
      panic("the old tutor's export leaves out an open story")
    }

    if not open_before.has_all(open_in_export) {
      panic("the old tutor's export has a locked story")
    }

    self = :new_rules(NewTutor.take_over(export, day))
  }

  :new_rules(rules) = self else panic("the handover starts the new rules")
  Handover { open_before, open_after: rules.open_stories }
}

pub data Handover { open_before: Set<Int>, open_after: Set<Int> }

pub fn Handover.kept(self) -> Int { @open_before.intersection(@open_after).size }
