// Plans a sitting's practice. Both tutors use this plan, so any difference in practice comes from
// what they call mastered and due.
import ./course { Story }
import ./old_tutor { PlannedDay, Sound, Word }

const reviews_per_sitting = 4
const story_sounds_per_sitting = 2
const words_per_drill = 3

// What a tutor says about a child at the start of a sitting. A sound is met once a word with it has
// been tried.
pub data Advice { met: Set<Sound>, mastered: Set<Sound>, due: List<Sound> }

pub data Drill { sound: Sound, words: List<Word> }

// The words of the stories that a child has reached. Words from later stories would bring in
// untaught sounds, whose reviews would crowd out the ones that the child needs now.
pub type WordBank { words_with: Map<Sound, List<Word>> = Map(), seen: Set<Text> = Set() }

pub fn WordBank.new() -> WordBank { WordBank {} }

pub fn WordBank.add(edit self, story: Story) {
  for word in story.words { @add_word(word) }
}

pub fn WordBank.add_word(edit self, word: Word) {
  if not @seen.add(word.text) { return }
  for sound in Set.of(word.sounds) { @words_with.get_or_insert(sound, []).push(word) }
}

// Reviews what's due, and then works toward the next story, which has to be in the bank. A sound
// takes its words from `spare` only if the bank has none with it.
pub fn plan(
  bank: WordBank,
  advice: Advice,
  next_story: read Story?,
  day: PlannedDay,
  spare: WordBank = WordBank.new(),
) -> List<Drill> {
  // The four longest overdue come first, so a waiting sound is drilled within ten sittings.
  claim every at in 0..min(advice.due.size, 4) { result.get(at)?.sound == advice.due[at] }

  // If the story has sounds that the child has never met, one of them is drilled. Neither tutor
  // calls a sound mastered before it's met.
  claim if next_story is some(story) {
    every sound in story.sounds {
      if not advice.met.has(sound) and not advice.mastered.has(sound) {
        result.any(drill => story.sounds.has(drill.sound) and not advice.met.has(drill.sound))
      }
    }
  }

  var sounds = pick_reviews(advice)
  if next_story is some(story) { sounds += pick_story_sounds(story, advice, reviews: sounds) }
  sounds.map(sound => {
    words = bank.words_with.get(sound) else spare.words_with[sound]
    Drill { sound, words: pick_words(words, advice.mastered, day) }
  })
}

fn pick_reviews(advice: Advice) -> List<Sound> { advice.due.first_items(reviews_per_sitting) }

// Picks from the story's unmastered sounds that aren't being reviewed. The unmet ones come first,
// since a met sound comes up for review anyway, but only these drills can bring in an unmet one.
fn pick_story_sounds(story: Story, advice: Advice, reviews: [Sound]) -> List<Sound> {
  claim every sound in story.sounds {
    if not advice.met.has(sound) and not advice.mastered.has(sound) and not reviews.has(sound) {
      result.first() is some(first) and story.sounds.has(first) and not advice.met.has(first)
    }
  }

  needed =
    story.sounds.keys().filter(sound => not advice.mastered.has(sound) and not reviews.has(sound))
  unmet = needed.filter(sound => not advice.met.has(sound))
  met = needed.filter(sound => advice.met.has(sound))
  (unmet + met).first_items(story_sounds_per_sitting)
}

// Finds the words with the fewest unmastered sounds, and all that tie with them. These take turns
// from day to day.
fn pick_words(words: [Word], mastered: Set<Sound>, day: PlannedDay) -> List<Word> {
  count = min(words_per_drill, words.size)
  cutoff = words.map(word => difficulty(word, mastered)).sorted()[count - 1]
  easy = words.filter(word => difficulty(word, mastered) <= cutoff)
  List.filled_by(count, turn => easy[(day * count + turn) % easy.size])
}

fn difficulty(word: Word, mastered: Set<Sound>) -> Int {
  word.sounds.count(sound => not mastered.has(sound))
}
