// The older Python tutor, legacy/tutor.py. old_tutor.py answers the port.

// The name of one of the tutor's listed sounds, such as "sh".
pub type Sound = Text

// The text is in lower case, and the sounds are in the order that they're read.
pub data Word { text: Text, sounds: List<Sound> } where sounds.size > 0

pub data Unreadable { word: Text }

pub Unreadable is Shown {
  fn text(self) -> LogLine { "{@word} can't be broken into the listed sounds" }
}

pub port OldTutor {
  break_into_words(text: Str) readonly -> List<Word> fails Unreadable
}
