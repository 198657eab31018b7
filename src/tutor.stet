// Whichever rules a child is under at the moment.
import ./course { Story }
import ./lesson { Advice }
import ./new_tutor { NewTutor }
import ./old_tutor { Day, Sound, Streaks, Word }

pub type Tutor = old_rules(Streaks) | new_rules(NewTutor)

pub fn Tutor.advice(self, day: Day) -> Advice {
  match self {
    :old_rules(streaks) => Advice {
      mastered: Set.of(streaks.mastered_sounds()),
      due: streaks.due_sounds(day),
    }
    :new_rules(rules) => Advice {
      mastered: Set.of(rules.progress.mastered_sounds()),
      due: rules.progress.due_sounds(day),
    }
  }
}

// The old rules pick no sound, and blame them all.
pub fn Tutor.likely_cause(self, word: Word) -> Sound? {
  if self is :new_rules(rules) { rules.progress.likely_cause(word) } else { none }
}

pub fn Tutor.record(edit self, word: Word, is_right: Bool, day: Day) {
  match edit self {
    :old_rules(streaks) => streaks.record(word.text, is_right, day)
    :new_rules(rules) => rules.record(word, is_right, day)
  }
}

// Opens the stories that have been earned, and returns all that are open.
pub fn Tutor.offer_stories(edit self, stories: [Story], allowance: Size) -> Set<Int> {
  match edit self {
    :old_rules(streaks) => Set.of(streaks.open_stories())
    :new_rules(rules) => {
      rules.offer_stories(stories, allowance)
      rules.open_stories
    }
  }
}

pub fn Tutor.hand_over(edit self, day: Day) {
  if edit self is :old_rules(streaks) {
    record = streaks.export()
    self = :new_rules(NewTutor.take_over(record, day))
  }
}
