// A small course, with allowances and made-up reading to suit it.
import random
import ./course { Story }
import ./progress { Try }

// The third story is easier than the second, so stories can open out of order. Only "zip" has z.
pub fn stories() -> List<Story> {
  course.parse("# 1\nPat sat. Tap!\n# 2\nDad did a zip.\n# 3\nIt is a tin.\n# 4\nThe big red hen.")
}

// The sample stories have 4, 5, 5 and 10 sounds. So these run from opening none of them at the
// start to opening all but the last.
pub type SmallAllowance = Int where 0 <= it <= 6

// Some sittings are empty, some go well and some badly, and most repeat words.
pub fn sitting(stories: [Story], edit rng: random.Rng) -> List<Try> {
  words = stories.flat_map(story => story.words)
  accuracy = [1.0, 1.0, 0.9, 0.4][rng.below(4)]
  var tries = List<Try>()
  for _ in 0..rng.below(5) * 6 {
    tries.push(Try { word: words[rng.below(words.size)], is_right: rng.chance(accuracy) })
  }

  tries
}
