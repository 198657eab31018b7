// Plans a sitting's practice. Both tutors use this plan, so any difference in practice comes from
// what they call mastered and due.
import ./course { Story }
import ./old_tutor { PlannedDay, Sound, Word }

const reviews_per_sitting = 4
const new_sounds_per_sitting = 2
const words_per_drill = 3

// What a tutor says about a child at the start of a sitting. A sound is met once a word with it has
// been tried.
pub data Advice { met: Set<Sound>, mastered: Set<Sound>, due: List<Sound> }

pub data Drill { sound: Sound, words: List<Word> }

// The words of the stories that a child has reached. Words from later stories would bring in
// untaught sounds, whose reviews would crowd out the ones that the child needs now.
pub type WordBank { words_with: Map<Sound, List<Word>> = Map(), seen: Set<Text> = Set() }

pub fn WordBank.new() -> WordBank { WordBank {} }

pub fn WordBank.add(edit self, story: Story) {
  for word in story.words { @add_word(word) }
}

pub fn WordBank.add_word(edit self, word: Word) {
  if not @seen.add(word.text) { return }
  for sound in Set.of(word.sounds) { @words_with.get_or_insert(sound, []).push(word) }
}

// Each sound that has no word here gets those of `spare`. This is for one sitting's plan, since
// the spare words would stay when a later story brought the sound.
pub fn WordBank.with_gaps_filled(self, spare: WordBank) -> WordBank {
  var bank = copy self
  for sound, words in spare.words_with {
    if not bank.words_with.has(sound) { bank.words_with[sound] = words }
  }

  bank
}

// Reviews what's due, and then works toward the next story, which has to be in the bank.
pub fn plan(
  bank: WordBank,
  advice: Advice,
  next_story: read Story?,
  day: PlannedDay,
) -> List<Drill> {
  // The four that are longest overdue come first, so a waiting sound is drilled within ten
  // sittings.
  claim every at in 0..min(advice.due.size, 4) { result.get(at)?.sound == advice.due[at] }

  // If the story has sounds that the child has never met, one of them is drilled. Neither tutor
  // calls a sound mastered before it's met.
  claim if next_story is some(story) {
    every sound in story.sounds {
      if not advice.met.has(sound) and not advice.mastered.has(sound) {
        result.any(drill => story.sounds.has(drill.sound) and not advice.met.has(drill.sound))
      }
    }
  }

  var sounds = copy advice.due.first_items(reviews_per_sitting)
  if next_story is some(story) {
    needed =
      story.sounds.keys().filter(sound => not advice.mastered.has(sound) and not sounds.has(sound))

    // A met sound comes up for review anyway, but only these drills can bring in an unmet one.
    unmet = needed.filter(sound => not advice.met.has(sound))
    met = needed.filter(sound => advice.met.has(sound))
    spec reviews = sounds
    prove every sound in story.sounds {
      if not advice.met.has(sound) and not advice.mastered.has(sound) {
        reviews.has(sound) or unmet.has(sound)
      }
    }

    spec first_unmet = unmet.first()
    sounds.extend((unmet + met).first_items(new_sounds_per_sitting))
    prove if first_unmet is some(sound) {
      sounds[reviews.size] == sound and story.sounds.has(sound) and not advice.met.has(sound)
    }
  }

  sounds.map(sound => Drill { sound, words: easiest(bank.words_with[sound], advice.mastered, day) })
}

// Finds the words with the fewest unmastered sounds, and all that tie with them. These take turns
// from day to day.
fn easiest(words: [Word], mastered: Set<Sound>, day: PlannedDay) -> List<Word> {
  count = min(words_per_drill, words.size)
  cutoff = words.map(word => difficulty(word, mastered)).sorted()[count - 1]
  easy = words.filter(word => difficulty(word, mastered) <= cutoff)
  List.filled_by(count, turn => easy[(day * count + turn) % easy.size])
}

fn difficulty(word: Word, mastered: Set<Sound>) -> Int {
  word.sounds.count(sound => not mastered.has(sound))
}
