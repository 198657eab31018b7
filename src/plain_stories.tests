// Plain versions of two rules about stories: when one is ready to open, and what's drilled for a
// locked one.
import ./course { Story }
import ./old_tutor { Sound, Word }

// The positions of the stories whose words have no more unmastered sounds than are allowed.
pub fn ready(stories: [Story], mastered: [Sound], allowance: Int) -> Set<Int> {
  var positions = Set<Int>()
  for position, story in stories {
    sounds = Set.of(story.words.flat_map(word => word.sounds))
    if sounds.difference(Set.of(mastered)).size <= allowance { positions.add(position) }
  }

  positions
}

// If the story has sounds that are in none of the words tried so far, one of them is drilled.
pub fn drills_an_unmet_sound(drilled: [Sound], first_locked: Story, tried: [Word]) -> Bool {
  unmet = first_locked.sounds.difference(Set.of(tried.flat_map(word => word.sounds)))
  unmet.is_empty() or drilled.any(sound => unmet.has(sound))
}
