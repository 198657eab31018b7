// A slow, plain version of the old rules in README.md and NOTES.md, to test Python against.
import ./old_tutor { Sound, ExportedSound, Word }

pub data Heard { word: Word, is_right: Bool, day: Int }

// It keeps every try, and works the streaks out from those.
pub data PlainOldRules { history: List<Heard> = [] }

pub fn PlainOldRules.hear(edit self, word: Word, is_right: Bool, day: Int) {
  @history.push(Heard { word, is_right, day })
}

table review_gap(streak: Size) -> Int {
  0..=4 => 1
  5..=6 => 2
  7..=9 => 4
  else  => 7
}

// In the order that the child met them.
pub fn PlainOldRules.sounds(self) -> List<ExportedSound> {
  Set.of(@history.flat_map(heard => heard.word.sounds)).map(sound => {
    var streak = 0, last_day = 0
    for heard in @history {
      if not heard.word.sounds.has(sound) { continue }
      streak = if heard.is_right { streak + 1 } else { 0 }
      last_day = heard.day
    }

    ExportedSound { sound, streak, review_day: last_day + review_gap(streak) }
  })
}

pub fn PlainOldRules.mastered(self) -> List<Sound> {
  @sounds().filter(entry => entry.streak >= 5).map(entry => entry.sound)
}

pub fn PlainOldRules.due(self, day: Int) -> List<Sound> {
  sounds = @sounds()
  var due = List<Sound>()
  for date in 0..=day {
    due += sounds.filter(entry => entry.review_day == date).map(entry => entry.sound)
  }

  due
}
