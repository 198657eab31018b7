// One child's progress under the new rules. All of a day's reading is one sitting.
part repeating, waiting

import ./old_tutor { Day, PlannedDay, Export, Sound, Word }
import ./skill { Confidence, Gap, Skill, doubt, starting_confidence }

// One attempt at reading a word.
pub data Try { word: Word, is_right: Bool }

pub type Progress {
  skills: Map<Sound, Skill> = Map(),
  pub readonly today: Day = 0,
  words_today: Set<Text> = Set(),
}
  // A waiting sound is due at every later sitting.
  claim every _, known in @skills {
    if known.is_waiting { known.review_day <= @today + 1 }
  }

pub fn Progress.new() -> Progress {
  claim every sound: Sound { not result.has_read(sound) and result.sittings(sound) == 0 }

  Progress {}
}

pub fn Progress.carried_over(export: Export, day: Day) -> Progress {
  claim every sound: Sound { not result.has_read(sound) and not result.is_mastered(sound) }
  claim every sound: Sound { not result.is_waiting(sound) }
  claim every sound: Sound {
    result.has_met(sound) == export.sounds.any(entry => entry.sound == sound)
  }

  // A streak is at most one sitting, and reading on the same day won't make it two.
  claim every sound: Sound {
    result.sittings(sound) <= if result.has_counted(sound, day) { 1 } else { 0 }
  }

  // No sound gets a sitting from another's streak, or from one that a mistake has ended.
  claim every sound: Sound {
    if result.sittings(sound) > 0 {
      export.sounds.any(entry => entry.sound == sound and entry.streak > 0)
    }
  }

  var skills = Map<Sound, Skill>()
  for entry in export.sounds { skills[entry.sound] = Skill.carried_over(entry, day) }

  Progress { skills, today: day }
}

pub spec fn Progress.has_met(self, sound: Str) -> Bool { @skills.has(sound) }

// In the order that the child met them.
pub fn Progress.met_sounds(self) -> List<Sound> { @skills.keys() }

pub fn Progress.is_mastered(self, sound: Str) -> Bool {
  @skills.get(sound) is some(known) and known.is_mastered
}

pub fn Progress.mastered_sounds(self) -> List<Sound> {
  claim every sound: Sound { result.has(sound) == @is_mastered(sound) }

  @skills.keys().filter(sound => @is_mastered(sound))
}

// Whether the child has read any word with this sound correctly under the new rules.
pub spec fn Progress.has_read(self, sound: Str) -> Bool {
  @skills.get(sound) is some(known) and known.words is not :no_word
}

// Right readings under the new rules have brought the sound to at least 80% confidence.
pub spec fn Progress.is_nearly_mastered(self, sound: Str) -> Bool {
  @has_read(sound) and @confidence(sound) >= 800
}

// How many sittings had a right reading of the sound. An old streak counts as one.
pub spec fn Progress.sittings(self, sound: Str) -> Int { @skills.get(sound)?.sittings else 0 }

// Whether a right reading on that day would add nothing to the sound's sittings.
spec fn Progress.has_counted(self, sound: Str, day: Int) -> Bool {
  (@skills.get(sound)?.last_right_day else 0) >= day
}

spec fn counts_sitting_once(before: Progress, after: Progress, sound: Str, day: Int) -> Bool {
  after.has_counted(sound, day)
    and after.sittings(sound)
      == before.sittings(sound) + if before.has_counted(sound, day) { 0 } else { 1 }
}

spec fn gains_nothing(before: Progress, after: Progress, sound: Str, day: Int) -> Bool {
  after.confidence(sound) <= before.confidence(sound)
    and after.has_read(sound) == before.has_read(sound)
    and after.sittings(sound) == before.sittings(sound)
    and after.has_counted(sound, day) == before.has_counted(sound, day)
}

// It's none until the child has met the sound.
spec fn Progress.review_day(self, sound: Str) -> Size? { @skills.get(sound)?.review_day }

spec fn schedules_ahead(before: Progress, after: Progress, sound: Str, day: Int) -> Bool {
  after.review_day(sound) == before.review_day(sound)
    or (after.review_day(sound) is some(next) and day < next <= day + 16)
}

pub fn Progress.is_waiting(self, sound: Str) -> Bool {
  @skills.get(sound) is some(known) and known.is_waiting
}

spec fn Progress.gap(self, sound: Str) -> Gap? { @skills.get(sound)?.gap }

// A sound that was waiting for a drill still is, with the same review date and gap.
spec fn keeps_place(before: Progress, after: Progress, sound: Str) -> Bool {
  if before.is_waiting(sound) {
    after.is_waiting(sound)
      and after.review_day(sound) == before.review_day(sound)
      and after.gap(sound) == before.gap(sound)
  }
}

// A new wait is dated tomorrow, and the sound keeps its mastery only if it's still at 70%.
spec fn is_blamed(before: Progress, after: Progress, sound: Str, day: Int) -> Bool {
  after.is_waiting(sound)
    and (before.is_waiting(sound) or after.review_day(sound) == day + 1)
    and after.is_mastered(sound) == (before.is_mastered(sound) and after.confidence(sound) >= 700)
}

spec fn Progress.is_due(self, sound: Str, day: Int) -> Bool {
  @review_day(sound) is some(date) and date <= day
}

// A chosen sound stops waiting, and moves to tomorrow if it was due. No gap changes.
spec fn is_drilled_if(
  is_chosen: Bool,
  before: Progress,
  after: Progress,
  sound: Str,
  day: Int,
) -> Bool {
  after.is_waiting(sound) == (before.is_waiting(sound) and not is_chosen)
    and after.gap(sound) == before.gap(sound)
    and if is_chosen and before.is_due(sound, day) {
      after.review_day(sound) == day + 1
    } else {
      after.review_day(sound) == before.review_day(sound)
    }
}

spec fn has_same_standing(before: Progress, after: Progress, sound: Str) -> Bool {
  match before.skills.get(sound) {
    some(earlier) => after.skills.get(sound) is some(known) and known.has_standing_of(earlier)
    none => not after.skills.has(sound)
  }
}

fn Progress.confidence(self, sound: Str) -> Confidence {
  @skills.get(sound)?.confidence else starting_confidence
}

// The longest overdue come first.
pub fn Progress.due_sounds(self, day: PlannedDay) -> List<Sound> {
  claim every sound: Sound {
    result.has(sound) == (@skills.get(sound) is some(known) and known.review_day <= day)
  }

  claim result.all_distinct(sound => sound)
  claim every at in 1..result.size {
    @skills[result[at - 1]].review_day <= @skills[result[at]].review_day
  }

  due = @skills.keys().filter(sound => @skills[sound].review_day <= day)
  due.sorted_by(sound => @skills[sound].review_day)
}

// Takes all of a sitting's drills, before any word is read. A sound isn't met until it's read.
pub fn Progress.start_drills(edit self, sounds: [Sound], day: Day) {
  // Being chosen is no evidence of what the child knows.
  claim every sound: Sound { has_same_standing(old self, self, sound) }

  claim every sound: Sound { is_drilled_if(sounds.has(sound), old self, self, sound, day) }

  for at, drilled in sounds {
    invariant every sound: Sound { has_same_standing(old self, self, sound) }
    invariant every sound: Sound {
      is_drilled_if(sounds[..at].has(sound), old self, self, sound, day)
    }

    if edit @skills.get(drilled) is some(known) { known.start_drill(day) }
  }
}

// What `start_drills` leaves, in a form that claims can call.
pub fn Progress.after_choosing(self, sounds: [Sound], day: Day) -> Progress {
  var next = copy self
  next.start_drills(sounds, day)
  next
}

// The sound that most probably caused a mistake in this word.
pub fn Progress.likely_cause(self, word: Word) -> Sound {
  claim word.sounds.has(result)
  claim every sound in word.sounds { @confidence(result) <= @confidence(sound) }

  word.sounds.min_by(sound => @confidence(sound)) else panic("a word has a sound")
}

// What the claims mean by a repeat. It's apart from `is_repeat`, so that they check that too.
spec fn Progress.has_tried(self, word: Str, day: Int) -> Bool {
  day == @today and @words_today.has(word)
}

pub fn Progress.is_repeat(self, word: Word, day: Day) -> Bool {
  day == @today and @words_today.has(word.text)
}

// Only the first try at a word in a sitting counts, since after that the child has just heard it.
pub fn Progress.hear(edit self, word: Word, is_right: Bool, day: Day) {
  require day >= @today

  spec is_first_try = not (old self).has_tried(word.text, day)

  // The repeats are exactly the words that have been tried in this sitting, and change nothing.
  claim @today == day and every text: Text {
    @has_tried(text, day) == (text == word.text or (old self).has_tried(text, day))
  }

  claim if not is_first_try { identical(self, old self) }

  // A first try meets just the word's sounds, whether it's right or wrong.
  claim if is_first_try {
    every sound: Sound {
      @has_met(sound) == ((old self).has_met(sound) or word.sounds.has(sound))
    }
  }

  // Only a right first try helps a sound, and a sitting is counted once however many there are.
  claim every sound: Sound {
    if is_first_try and is_right and word.sounds.has(sound) {
      counts_sitting_once(old self, self, sound, day)
    } else {
      gains_nothing(old self, self, sound, day)
    }
  }

  // No mistake on a first try is overlooked.
  claim if is_first_try and not is_right {
    is_blamed(old self, self, (old self).likely_cause(word), day)
  }

  // Mastery is gained only by reading the sound correctly, and only after earlier reading.
  claim every sound: Sound {
    if @is_mastered(sound) and not (old self).is_mastered(sound) {
      is_right and word.sounds.has(sound) and (old self).is_nearly_mastered(sound)
    }
  }

  // It's lost only by the likely cause of a mistake.
  claim every sound: Sound {
    if (old self).is_mastered(sound) and not @is_mastered(sound) {
      not is_right and sound == (old self).likely_cause(word)
    }
  }

  // No review is dropped, backdated or put off for more than 16 days, and a waiting sound keeps
  // its place.
  claim every sound: Sound {
    schedules_ahead(old self, self, sound, day) and keeps_place(old self, self, sound)
  }

  if @is_repeat(word, day) { return }
  if day > @today { @words_today.clear() }
  @today = day
  @words_today.add(word.text)
  if is_right { @credit(word, day) } else { @share_blame(word, day) }
}

// What `hear` leaves, in a form that claims can call.
pub fn Progress.after_try(self, word: Word, is_right: Bool, day: Day) -> Progress {
  var next = copy self
  next.hear(word, is_right, day)
  next
}

fn Progress.credit(edit self, word: Word, day: Day) {
  claim every sound: Sound {
    if (old self).is_mastered(sound) { @is_mastered(sound) }
  }

  claim every sound: Sound {
    if @is_mastered(sound) and not (old self).is_mastered(sound) {
      word.sounds.has(sound) and (old self).is_nearly_mastered(sound)
    }
  }

  claim every sound: Sound {
    if word.sounds.has(sound) {
      counts_sitting_once(old self, self, sound, day)
    } else {
      @skills.get(sound) == (old @skills).get(sound)
    }
  }

  claim every sound: Sound { schedules_ahead(old self, self, sound, day) }
  claim every sound: Sound { keeps_place(old self, self, sound) }
  claim every sound in word.sounds { @has_met(sound) }

  sounds = Set.of(word.sounds)
  for credited in sounds {
    invariant every sound: Sound { schedules_ahead(old self, self, sound, day) }
    invariant every sound: Sound { keeps_place(old self, self, sound) }
    invariant every sound in sounds { _rest.has(sound) or @has_met(sound) }
    invariant every sound in sounds {
      _rest.has(sound) or counts_sitting_once(old self, self, sound, day)
    }

    invariant every sound: Sound {
      if _rest.has(sound) or not word.sounds.has(sound) {
        @skills.get(sound) == (old @skills).get(sound)
      } else if @is_mastered(sound) {
        (old self).is_mastered(sound) or (old self).is_nearly_mastered(sound)
      } else {
        not (old self).is_mastered(sound)
      }
    }

    @skills.get_or_insert(credited, Skill.first_met(day)).read_right(word.text, day)
  }
}

// Every suspect loses some confidence. So if the guess is wrong, the real cause keeps sinking while
// other words clear the rest, and it's found in the end.
fn Progress.share_blame(edit self, word: Word, day: Day) {
  require day == @today

  claim every sound: Sound {
    if @is_mastered(sound) != (old self).is_mastered(sound) {
      not @is_mastered(sound) and sound == (old self).likely_cause(word)
    }
  }

  claim every sound: Sound { gains_nothing(old self, self, sound, day) }
  claim every sound: Sound { schedules_ahead(old self, self, sound, day) }
  claim every sound: Sound { keeps_place(old self, self, sound) }
  claim is_blamed(old self, self, (old self).likely_cause(word), day)
  claim every sound: Sound {
    @has_met(sound) == ((old self).has_met(sound) or word.sounds.has(sound))
  }

  cause = @likely_cause(word)
  suspects = Set.of(word.sounds).into_list()
  word_doubt = suspects.sum(sound => doubt(@confidence(sound)))
  for at, suspect in suspects {
    invariant every sound: Sound {
      @has_met(sound) == ((old self).has_met(sound) or suspects[..at].has(sound))
    }

    invariant every sound: Sound {
      gains_nothing(old self, self, sound, day)
        and @is_mastered(sound) == (old self).is_mastered(sound)
    }

    invariant every sound: Sound {
      keeps_place(old self, self, sound) and @is_waiting(sound) == (old self).is_waiting(sound)
    }

    @skills.get_or_insert(suspect, Skill.first_met(day)).suspect(word_doubt)
  }

  @skills.get_or_insert(cause, Skill.first_met(day)).blame(day)
}
