// The older Python tutor, legacy/tutor.py. old_tutor.py answers the port.

// The name of one of the tutor's listed sounds, such as "sh".
pub type Sound = Text

// A day of the course, counted from 1. The limit keeps every date inside Python's calendar.
pub type Day = Int where 0 <= it <= 2_000_000

// A day that a sitting can be planned for, which may be the one after the last.
pub type PlannedDay = Int where 0 <= it <= 2_000_001

// The text is in lower case, and the sounds are in the order that they're read.
pub data Word { text: Text, sounds: List<Sound> } where sounds.size > 0

pub data Unreadable { word: Text }

pub Unreadable is Shown {
  fn text(self) -> LogLine { "{@word} can't be broken into the listed sounds" }
}

// One child's tutor.Progress.
pub foreign type Streaks

pub data ExportedSound { sound: Sound, streak: Size, review_day: Size }

// All that the old tutor knows about a child. A story is identified by its position in the course.
pub data Export { sounds: List<ExportedSound>, open_stories: List<Int> }

pub port OldTutor {
  listed_sounds() readonly -> List<Sound>
  break_into_words(text: Str) readonly -> List<Word> fails Unreadable

  Streaks.start(story_sounds: [List<Sound>], allowance: Size) -> Streaks
  Streaks.set_allowance(edit self, allowance: Size)
  Streaks.hear(edit self, word: Str, is_right: Bool, day: Day)
  Streaks.met_sounds(self) readonly -> List<Sound>
  Streaks.mastered_sounds(self) readonly -> List<Sound>
  Streaks.due_sounds(self, day: PlannedDay) readonly -> List<Sound>

  // These two first unlock any story that has been earned.
  Streaks.open_stories(edit self) -> List<Int>
  Streaks.export(edit self) -> Export
}
