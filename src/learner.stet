// Invented children. What each really knows is hidden from the tutors, who only hear whether a word
// was right, so the report can check the tutors' guesses against it.
import random
import ./old_tutor { Sound, Word }

// learning:   how much of what's left to learn of a sound is learned in one drill
// forgetting: how much of a newly learned sound fades in one night
// slips:      the chance of misreading a word whose sounds all came out right
// tries:      how many times the child says each practice word
pub table Profile | learning: F64 | forgetting: F64 | slips: F64 | tries: Size | about: Str {
  ada             | 0.35          | 0.03            | 0.01       | 1           | "learns quickly"
  ben             | 0.18          | 0.05            | 0.02       | 1           | "learns steadily"
  cleo            | 0.12          | 0.05            | 0.02       | 6           | "says each practice word six times"
  dev             | 0.22          | 0.05            | 0.02       | 1           | "struggles with b, d, e and th"
  eli             | 0.25          | 0.05            | 0.15       | 1           | "rushes and makes careless slips"
  fay             | 0.22          | 0.25            | 0.02       | 1           | "misses two weeks in five, and forgets"
}

fn Profile.learning_rate(self, sound: Str) -> F64 {
  if self is :dev and sound is "b" | "d" | "e" | "th" { @learning / 6.0 } else { @learning }
}

pub fn Profile.attends(self, day: Int) -> Bool { self is not :fay or (day - 1) % 35 < 21 }

const guessing_strength = 0.35
const known_strength = 0.8

// The strength is the chance of reading the sound correctly.
data Memory { strength: F64 = guessing_strength, drills: Size = 0 }

pub type Reading = right | slip | misread(causes: List<Sound>)

pub type Learner {
  profile: Profile,
  rng: random.Rng,
  memories: Map<Sound, Memory> = Map(),
  heard_today: Set<Text> = Set(),
}

pub fn Learner.new(profile: Profile, seed: Int) -> Learner {
  Learner { profile, rng: random.stream(seed, Int(profile)) }
}

fn Learner.strength(self, sound: Str) -> F64 {
  @memories.get(sound)?.strength else guessing_strength
}

pub fn Learner.knows(self, sound: Str) -> Bool { @strength(sound) >= known_strength }

fn Learner.learn(edit self, sound: Str, share_of_a_drill: F64) {
  rate = @profile.learning_rate(sound) * share_of_a_drill
  edit memory = @memories.get_or_insert(sound, Memory {})
  memory.strength += (1.0 - memory.strength) * rate
}

pub fn Learner.drill(edit self, sound: Str) {
  @learn(sound, 1.0)
  @memories[sound].drills += 1
}

// The app says each word after the first try, so later tries only echo it, and teach nothing.
pub fn Learner.read(edit self, word: Word) -> Reading {
  var causes = List<Sound>()
  if @heard_today.add(word.text) {
    for sound in Set.of(word.sounds) {
      if not @rng.chance(@strength(sound)) { causes.push(sound) }
      @learn(sound, 0.05)
    }
  }

  if not causes.is_empty() { return :misread(causes) }
  if @rng.chance(@profile.slips) { :slip } else { :right }
}

// A sound fades more slowly the more it has been drilled.
pub fn Learner.sleep(edit self) {
  @heard_today.clear()
  for _, edit memory in @memories {
    memory.strength -= (memory.strength - guessing_strength) * @profile.forgetting
      / F64(1 + memory.drills)
  }
}
