// Decides which stories are open to a child under the new rules.
import ./course { Story }
import ./old_tutor { Day, Record, Sound, Word }
import ./progress { Progress }

pub type NewTutor {
  pub readonly progress: Progress,
  pub readonly open_stories: Set<Int>,  // positions in the course
}
  // Nothing locks a story again.
  claim every method {
    every position in old @open_stories { @open_stories.has(position) }
  }

pub fn NewTutor.new() -> NewTutor {
  claim result.open_stories.is_empty()

  NewTutor { progress: Progress.new(), open_stories: Set() }
}

// The handover, after the sitting on `day`.
pub fn NewTutor.take_over(record: Record, day: Day) -> NewTutor {
  // The same stories are open, whatever the new rules make of their sounds.
  claim every position: Int {
    result.open_stories.has(position) == record.open_stories.has(position)
  }

  // No streak is taken for mastery.
  claim every sound: Sound { not result.progress.is_mastered(sound) }

  NewTutor {
    progress: Progress.carried_over(record, day),
    open_stories: Set.of(record.open_stories),
  }
}

pub fn NewTutor.record(edit self, word: Word, is_right: Bool, day: Day) {
  claim @open_stories == old @open_stories

  @progress.record(word, is_right, day)
}

pub fn NewTutor.offer_stories(edit self, stories: [Story], allowance: Size) {
  // A newly offered story is within the allowance, and every story that's within it is offered.
  claim every position: Int {
    if not (old @open_stories).has(position) {
      @open_stories.has(position)
        == (stories.get(position) is some(story)
          and story.sounds.count(sound => not @progress.is_mastered(sound)) <= allowance)
    }
  }

  claim identical(@progress, old @progress)

  for at, story in stories {
    unmastered = story.sounds.count(sound => not @progress.is_mastered(sound))
    if unmastered <= allowance { @open_stories.add(at) }
  }
}
