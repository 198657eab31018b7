// A small course and made-up reading, for comparing the rules with their plain versions.
import random
import ./course { Story }
import ./old_tutor { Sound, Word }
import ./progress { Try }

// The third story is easier than the second, so stories can open out of order. Only "zip" has z.
pub fn stories() -> List<Story> {
  course.parse("# 1\nPat sat. Tap!\n# 2\nDad did a zip.\n# 3\nIt is a tin.\n# 4\nThe big red hen.")
}

// Some sittings are empty, some go well and some badly, and most repeat words.
pub fn sitting(stories: [Story], edit rng: random.Rng) -> List<Try> {
  words = stories.flat_map(story => story.words)
  accuracy = [1.0, 1.0, 0.9, 0.4][rng.below(4)]
  var tries = List<Try>()
  for _ in 0..rng.below(5) * 6 {
    tries.push(Try { word: words[rng.below(words.size)], is_right: rng.chance(accuracy) })
  }

  tries
}

// The positions of the stories whose words have no more unmastered sounds than are allowed.
pub fn ready(stories: [Story], mastered: [Sound], allowance: Int) -> Set<Int> {
  var positions = Set<Int>()
  for position, story in stories {
    sounds = Set.of(story.words.flat_map(word => word.sounds))
    if sounds.difference(Set.of(mastered)).size <= allowance { positions.add(position) }
  }

  positions
}

// If the story has sounds that are in none of the words tried so far, one of them is drilled.
pub fn drills_an_unmet_sound(drilled: [Sound], first_locked: Story, tried: [Word]) -> Bool {
  unmet = first_locked.sounds.difference(Set.of(tried.flat_map(word => word.sounds)))
  unmet.is_empty() or drilled.any(sound => unmet.has(sound))
}

pub table LineBreak   | text: Str {
  lf                  | "\n"
  cr                  | "\r"
  cr_lf               | "\r\n"
  vertical_tab        | "\u{b}"
  form_feed           | "\u{c}"
  next_line           | "\u{85}"
  line_separator      | "\u{2028}"
  paragraph_separator | "\u{2029}"
}

// A file that's typed a line at a time, and the number that its next line would have.
pub data TypedFile { text: Text = "", next_line_number: Int = 1 }

pub fn TypedFile.add(edit self, line: Str, ending: LineBreak) {
  @text.add(line)
  is_rest_of_cr_lf = @text.ends_with("\r") and ending is :lf
  if not is_rest_of_cr_lf { @next_line_number += 1 }
  @text.add(ending.text)
}
