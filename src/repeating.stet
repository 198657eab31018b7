// States for the prover that repeating one word in a sitting can't establish mastery by itself.
// Each function plays a sitting of any tries, from any earlier progress, and claims what comes of
// it. The program doesn't call them.
part of progress

// Whatever is tried in between, and however each try goes.
pub fn a_repeat_changes_nothing(
  take progress: Progress,
  first: Try,
  between: [Try],
  again: Try,
  day: Day,
) -> ProofOnly<Bool> {
  require day >= progress.today, again.word.text == first.word.text

  claim result

  progress.hear(first.word, first.is_right, day)
  for attempt in between { progress.hear(attempt.word, attempt.is_right, day) }
  spec before = progress
  progress.hear(again.word, again.is_right, day)
  proof_only(identical(progress, before))
}

// If `word` is the only one that a sound is read correctly in, it can only finish what earlier
// reading had nearly done. After a handover there's no such reading, however long the streak was.
pub fn one_word_is_not_enough(
  take progress: Progress,
  tries: [Try],
  day: Day,
  word: Word,
  sound: Sound,
) -> Progress {
  require day >= progress.today, not progress.is_mastered(sound)
  require every attempt in tries {
    if attempt.is_right and attempt.word.sounds.has(sound) { attempt.word.text == word.text }
  }

  claim if result.is_mastered(sound) { (old progress).is_nearly_mastered(sound) }

  for attempt in tries {
    invariant if not (old progress).is_nearly_mastered(sound) {
      not progress.is_mastered(sound)
        and (not progress.is_nearly_mastered(sound) or progress.has_tried(word.text, day))
    }

    progress.hear(attempt.word, attempt.is_right, day)
  }

  progress
}

// Nor is any number of different words, unless another sitting had a right reading of the sound.
pub fn one_sitting_is_not_enough(
  take progress: Progress,
  tries: [Try],
  day: Day,
  sound: Sound,
) -> Progress {
  require day >= progress.today

  claim result.sittings(sound) <= (old progress).sittings(sound) + 1
  claim if result.is_mastered(sound) { (old progress).sittings(sound) >= 1 }

  spec earlier = progress.sittings(sound)
  for attempt in tries {
    invariant progress.sittings(sound)
      <= earlier + if progress.has_counted(sound, day) { 1 } else { 0 }

    progress.hear(attempt.word, attempt.is_right, day)
  }

  progress
}
