// Decides which stories are open to a child under the new rules.
import ./course { Story }
import ./old_tutor { Day, Export, Sound, Word }
import ./progress { Progress }

pub type NewTutor {
  pub readonly progress: Progress,
  pub readonly open_stories: Set<Int>,  // positions in the course
}
  // Nothing locks a story again.
  claim every method {
    every position in old @open_stories { @open_stories.has(position) }
  }

pub fn NewTutor.new() -> NewTutor {
  claim result.open_stories.is_empty() and identical(result.progress, Progress.new())

  NewTutor { progress: Progress.new(), open_stories: Set() }
}

// The handover, after the sitting on `day`.
pub fn NewTutor.take_over(export: Export, day: Day) -> NewTutor {
  // The same stories are open, whatever the new rules make of their sounds.
  claim every position: Int {
    result.open_stories.has(position) == export.open_stories.has(position)
  }

  // No streak is taken for mastery.
  claim every sound: Sound { not result.progress.is_mastered(sound) }
  claim identical(result.progress, Progress.carried_over(export, day))

  NewTutor {
    progress: Progress.carried_over(export, day),
    open_stories: Set.of(export.open_stories),
  }
}

pub fn NewTutor.start_drills(edit self, sounds: [Sound], day: Day) {
  claim @open_stories == old @open_stories
  claim identical(@progress, (old @progress).after_choosing(sounds, day))

  @progress.start_drills(sounds, day)
}

pub fn NewTutor.hear(edit self, word: Word, is_right: Bool, day: Day) {
  claim @open_stories == old @open_stories
  claim identical(@progress, (old @progress).after_try(word, is_right, day))

  @progress.hear(word, is_right, day)
}

// The open stories are exactly those that were open before, and those with no more unmastered
// sounds than are allowed.
pub spec fn NewTutor.has_offered(
  self,
  open_before: Set<Int>,
  stories: [Story],
  allowance: Int,
) -> Bool {
  every position: Int {
    @open_stories.has(position)
      == (open_before.has(position)
        or (stories.get(position) is some(story)
          and story.sounds.count(sound => not @progress.is_mastered(sound)) <= allowance))
  }
}

pub fn NewTutor.offer_stories(edit self, stories: [Story], allowance: Size) {
  claim @has_offered(old @open_stories, stories, allowance)
  claim identical(@progress, old @progress)

  for at, story in stories {
    unmastered = story.sounds.count(sound => not @progress.is_mastered(sound))
    if unmastered <= allowance { @open_stories.add(at) }
  }
}
