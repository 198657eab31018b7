// A slow, plain version of the new rules in README.md and NOTES.md. It shares no code with them.
import ./old_tutor { Sound, ExportedSound, Word }

pub data PlainSkill {
  confidence: Int = 400,
  is_mastered: Bool = false,
  right_words: Set<Text> = Set(),
  right_days: Set<Int> = Set(),
  review_day: Int,
  reviewed_on: Set<Int> = Set(),
  doublings: Size = 0,
}

pub data PlainNewRules {
  skills: Map<Sound, PlainSkill> = Map(),
  tried: Set<(Int, Text)> = Set(),
  waiting: Set<Sound> = Set(),
}

pub fn PlainNewRules.take_over(sounds: [ExportedSound], day: Int) -> PlainNewRules {
  PlainNewRules {
    skills: Map.of(
      sounds,
      entry => (
        entry.sound,
        PlainSkill {
          confidence: [400, 550, 662, 746][min(entry.streak, 3)],
          right_days: if entry.streak > 0 { Set.of([day]) } else { Set() },
          review_day: entry.review_day,
          reviewed_on: Set.of([day]),
        },
      ),
    ),
  }
}

fn PlainNewRules.confidence_in(self, sound: Str) -> Int { @skills.get(sound)?.confidence else 400 }

pub fn PlainNewRules.cause(self, word: Word) -> Sound {
  var cause = word.sounds[0]
  for sound in word.sounds {
    if @confidence_in(sound) < @confidence_in(cause) { cause = sound }
  }

  cause
}

pub fn PlainNewRules.hear(edit self, word: Word, is_right: Bool, day: Int) {
  if not @tried.add((day, word.text)) { return }
  cause = @cause(word)
  sounds = Set.of(word.sounds).keys()
  all_doubt = sounds.sum(sound => 1010 - @confidence_in(sound))
  for sound in sounds {
    edit skill = @skills.get_or_insert(sound, PlainSkill { review_day: day + 1 })
    if is_right {
      skill.confidence += (1000 - skill.confidence) / 4
      skill.right_words.add(word.text)
      skill.right_days.add(day)
      is_confirmed =
        skill.right_days.size >= 4 or (skill.right_days.size >= 2 and skill.right_words.size >= 2)
      if skill.confidence >= 850 and is_confirmed { skill.is_mastered = true }
      if not @waiting.has(sound) and skill.reviewed_on.add(day) {
        skill.doublings = if skill.is_mastered { skill.doublings + 1 } else { 0 }
        skill.review_day = day + [1, 2, 4, 8, 16][min(skill.doublings, 4)]
      }
    } else {
      skill.confidence -= skill.confidence * (1010 - skill.confidence) / (4 * all_doubt)
      if sound != cause { continue }
      if skill.confidence < 700 { skill.is_mastered = false }
      if not @waiting.add(sound) { continue }
      skill.reviewed_on.add(day)
      skill.doublings = 0
      skill.review_day = day + 1
    }
  }
}

pub fn PlainNewRules.choose(edit self, chosen: [Sound], day: Int) {
  @waiting = @waiting.difference(Set.of(chosen))
  for sound in @due(day) {
    if chosen.has(sound) { @skills[sound].review_day = day + 1 }
  }
}

pub fn PlainNewRules.mastered(self) -> List<Sound> {
  @skills.keys().filter(sound => @skills[sound].is_mastered)
}

pub fn PlainNewRules.due(self, day: Int) -> List<Sound> {
  var due = List<Sound>()
  for date in 0..=day {
    due += @skills.keys().filter(sound => @skills[sound].review_day == date)
  }

  due
}
