// Runs an invented learner through the course, a sitting a day, and keeps a diary of it.
import ./course { Story }
import ./learner { Learner, Profile }
import ./lesson { WordBank }
import ./new_tutor { NewTutor }
import ./old_tutor { Day, Sound, Streaks, Word }
import ./tutor { Tutor }

pub table Track | label: Str {
  old_rules     | "old"
  switched      | "switched"
  new_rules     | "new"
}

// The switch comes after the sitting on its day.
pub data Plan { days: Day, switch_day: Day, allowance: Size, seed: Int } where switch_day <= days

// Both `was_known` and `causes` are the truth about the learner, which no tutor sees.
pub data Practice { sound: Sound, was_known: Bool }
pub data Mistake { word: Word, blamed: Sound?, causes: List<Sound> }

pub data Sitting {
  day: Day,
  practice: List<Practice> = [],
  story: Int? = none,
  words_read: Size = 0,
  mistakes: List<Mistake> = [],
}

// It's too early if the learner really didn't know more of the story's sounds than are allowed.
pub data Opening { day: Day, is_too_early: Bool }
pub data Handover { open_before: Set<Int>, open_after: Set<Int> }

pub fn Handover.kept(self) -> Int { @open_before.intersection(@open_after).size }

pub data Diary {
  sittings: List<Sitting> = [],
  openings: Map<Int, Opening> = Map(),  // by the story's position
  open_stories: Set<Int> = Set(),
  handover: Handover? = none,
}

type Trial {
  stories: [Story],
  plan: Plan,
  profile: Profile,
  learner: Learner,
  tutor: Tutor,
  last_read_on: List<Int>,  // for each story, or 0 if it's unread
  bank: WordBank = WordBank.new(),
  first_locked: Size = 0,  // past the last story once all are open
  diary: Diary = Diary {},
}

// Every track has the same seed, so the old and the switched are identical until the switch.
pub fn run(stories: [Story], plan: Plan, profile: Profile, track: Track) -> Diary {
  tutor: Tutor = match track {
    :old_rules | :switched =>
      :old_rules(Streaks.start(stories.map(story => story.sounds.keys()), plan.allowance))
    :new_rules => :new_rules(NewTutor.new())
  }

  var trial = Trial {
    stories,
    plan,
    profile,
    learner: Learner.new(profile, plan.seed),
    tutor,
    last_read_on: List.filled(stories.size, 0),
  }

  // Day 0 has no sitting, and opens any story that's within the allowance from the start.
  for day in 0..=plan.days {
    if day > 0 and profile.attends(day) { trial.sit(day) }
    trial.offer_stories(day)
    if track is :switched and day == plan.switch_day { trial.hand_over(day) }
    trial.learner.sleep()
  }

  take trial.diary
}

// Practises, and then reads the open story that has waited longest.
fn Trial.sit(edit self, day: Day) {
  var sitting = Sitting { day }
  for drill in lesson.plan(@bank, @tutor.advice(day), @stories.get(@first_locked), day) {
    sitting.practice.push(Practice { sound: drill.sound, was_known: @learner.knows(drill.sound) })
    @learner.drill(drill.sound)
    for word in drill.words {
      for _ in 0..@profile.tries { @read(word, edit sitting) }
    }
  }

  open = @diary.open_stories.keys()
  if open.min_by(position => (@last_read_on[position], position)) is some(position) {
    sitting.story = position
    @last_read_on[position] = day
    for word in @stories[position].words { @read(word, edit sitting) }
  }

  @diary.sittings.push(sitting)
}

fn Trial.read(edit self, word: Word, edit sitting: Sitting) {
  reading = @learner.read(word)
  sitting.words_read += 1
  if reading is not :right {
    causes: List<Sound> = if reading is :misread(sounds) { sounds } else { [] }
    sitting.mistakes.push(Mistake { word, blamed: @tutor.likely_cause(word), causes })
  }

  @tutor.record(word, reading is :right, sitting.day)
}

fn Trial.offer_stories(edit self, day: Day) {
  open = @tutor.offer_stories(@stories, @plan.allowance)
  for position in open.difference(@diary.open_stories) {
    unknown = @stories[position].sounds.count(sound => not @learner.knows(sound))
    @diary.openings[position] = Opening { day, is_too_early: unknown > @plan.allowance }
    @bank.add(@stories[position])
  }

  while open.has(@first_locked) { @first_locked += 1 }
  if @stories.get(@first_locked) is some(story) { @bank.add(story) }
  @diary.open_stories = open
}

fn Trial.hand_over(edit self, day: Day) {
  open_before = @diary.open_stories
  @tutor.hand_over(day)
  @offer_stories(day)
  @diary.handover = Handover { open_before, open_after: @diary.open_stories }
}
