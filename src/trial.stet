// Runs an invented learner through the course, a sitting a day, and keeps a diary of it.
import ./course { Story }
import ./learner { Learner, Profile }
import ./new_tutor { NewTutor }
import ./old_tutor { Day, Export, Sound, Streaks, Word }
import ./progress { Progress }
import ./reading_record { Writer }
import ./shelf { Shelf }
import ./tutor { Handover, Tutor }

pub table Track | label: Str {
  old_rules     | "old"
  switched      | "switched"
  new_rules     | "new"
}

// The switch comes after the sitting on its day.
pub data Plan { days: Day, switch_day: Day, allowance: Size, seed: Int } where switch_day <= days

// Both `was_known` and `causes` are the truth about the learner, which no tutor sees.
pub data Practice { sound: Sound, was_known: Bool }
pub data Mistake { word: Word, blamed: Sound?, causes: List<Sound> }

pub data Sitting {
  day: Day,
  practice: List<Practice> = [],
  story: Int? = none,
  words_read: Size = 0,
  mistakes: List<Mistake> = [],
}

// It's too early if the learner really didn't know more of the story's sounds than are allowed.
pub data Opening { day: Day, is_too_early: Bool }

pub data Diary {
  sittings: List<Sitting> = [],
  openings: Map<Int, Opening> = Map(),  // by the story's position
  handover: Handover? = none,
  record: Writer? = none,  // only if it's asked for, since it has a line for every try
}

type Trial {
  plan: Plan,
  profile: Profile,
  learner: Learner,
  tutor: Tutor,
  shelf: Shelf,
  diary: Diary,
}
  // The diary shows just the shelf's open stories, and so do the new rules once they're in force.
  claim every position: Int {
    @diary.openings.has(position) == @shelf.opened_on.has(position)
  }
  claim if @tutor is :new_rules(rules) {
    every position: Int {
      rules.open_stories.has(position) == @shelf.opened_on.has(position)
    }
  }

// Every track has the same seed, so the old and the switched are identical until the switch.
pub fn run(
  stories: [Story],
  plan: Plan,
  profile: Profile,
  track: Track,
  keeps_record: Bool = false,
) -> Diary {
  // Each day passes once, in order, and stories are only ever offered by the plan's allowance.
  claim Trial.pass_day.calls.size == plan.days + 1
  claim before Trial.pass_day(trial, day, followed) {
    day == Trial.pass_day.calls.size and trial.plan == plan and followed == track
  }

  claim before NewTutor.offer_stories(_, offered, allowance) {
    offered == stories and allowance == plan.allowance
  }

  // The new rules are in force on just the days that the track says.
  claim before Trial.pass_day(trial, day, _) {
    (trial.tutor is :new_rules(_))
      == (track is :new_rules or (track is :switched and day > plan.switch_day))
  }

  // Only a sitting's drills end a wait.
  claim never uses Progress.start_drills except [Trial.sit]

  // Every story that the old tutor hands over is still open at the end of the course.
  claim every Streaks.export returned export { result.keeps_open(export) }

  tutor: Tutor = match track {
    :old_rules | :switched => Tutor.start_old_rules(stories, plan.allowance)
    :new_rules => :new_rules(NewTutor.new())
  }

  var trial = Trial {
    plan,
    profile,
    learner: Learner.new(profile, plan.seed),
    tutor,
    shelf: Shelf.new(stories),
    diary: Diary { record: if keeps_record { Writer.new() } else { none } },
  }

  for day in 0..plan.days + 1 { trial.pass_day(day, track) }

  take trial.diary
}

// The new rules have offered this trial's stories by its plan.
spec fn Trial.has_offered(self, open_before: Set<Int>) -> Bool {
  @tutor is :new_rules(rules) and rules.has_offered(open_before, @shelf.stories, @plan.allowance)
}

spec fn Diary.keeps_open(self, export: Export) -> Bool {
  every position in export.open_stories { @openings.has(position) }
}

// Day 0 has no sitting, and opens any story that's within the allowance from the start.
fn Trial.pass_day(edit self, day: Day, track: Track) {
  // The offer goes by what's mastered at the end of the day, whether or not the child came.
  claim if old @tutor is :new_rules(before) { @has_offered(before.open_stories) }

  // All of the day's reading is one sitting.
  claim before Tutor.hear(day: heard_on) { heard_on == day }

  claim (@tutor is :new_rules(_))
    == (old @tutor is :new_rules(_) or (track is :switched and day == @plan.switch_day))

  // Neither a handover nor any other day locks a story.
  claim every Streaks.export returned export { @diary.keeps_open(export) }
  claim every position, _ in old @diary.openings { @diary.openings.has(position) }

  if day > 0 and @profile.attends(day) { @sit(day) }
  @open_earned(day)
  if track is :switched and day == @plan.switch_day { @hand_over(day) }
  @learner.sleep()
}

// Practises, and then reads the open story that has waited longest.
fn Trial.sit(edit self, day: Day) {
  claim @tutor.opened_by_new_rules() == (old @tutor).opened_by_new_rules()

  // The child is never given a locked story to read.
  claim @diary.sittings.last() is some(latest)
    and if latest.story is some(position) { @diary.openings.has(position) }

  // The tutor is told of just the sounds that the child is drilled in, before any word is read.
  claim Tutor.start_drills.calls.size == 1
  claim before Tutor.hear { Tutor.start_drills called }
  claim every Tutor.start_drills(_, sounds, chosen_on) returned _ {
    chosen_on == day
      and @diary.sittings.last() is some(latest)
      and latest.practice.map(practice => practice.sound) == sounds
  }

  // These begin with the four that are longest overdue.
  claim before Tutor.start_drills(tutor, sounds, _) {
    if tutor is :new_rules(rules) {
      due = rules.progress.due_sounds(day)
      every at in 0..min(due.size, 4) { sounds.get(at) == due[at] }
    }
  }

  // If the next story has sounds that the child has never met, one of them is among the drills.
  claim before Tutor.start_drills(tutor, sounds, _) {
    if tutor is :new_rules(rules) { (old @shelf).drills_an_unmet_sound(sounds, rules.progress) }
  }

  drills = @shelf.drills(@tutor.advice(day), day)
  drilled = drills.map(drill => drill.sound)
  @tutor.start_drills(drilled, day)
  if edit @diary.record is some(writer) { writer.add_drills(drilled, day) }

  var sitting = Sitting { day }
  for at, drill in drills {
    invariant sitting.practice.map(practice => practice.sound)
      == drills[..at].map(done => done.sound)
    invariant @tutor.opened_by_new_rules() == (old @tutor).opened_by_new_rules()

    sitting.practice.push(Practice { sound: drill.sound, was_known: @learner.knows(drill.sound) })
    @learner.drill(drill.sound)
    @read_each(drill.words, @profile.tries, edit sitting)
  }

  if @shelf.story_to_read() is some(position) {
    sitting.story = position
    @shelf.mark_read(position, day)
    if edit @diary.record is some(writer) { writer.add_story(position, day) }
    @read_each(@shelf.stories[position].words, 1, edit sitting)
  }

  @diary.sittings.push(sitting)
}

fn Trial.read_each(edit self, words: [Word], tries: Size, edit sitting: Sitting) {
  claim @tutor.opened_by_new_rules() == (old @tutor).opened_by_new_rules()

  for word in words {
    invariant @tutor.opened_by_new_rules() == (old @tutor).opened_by_new_rules()

    for _ in 0..tries {
      invariant @tutor.opened_by_new_rules() == (old @tutor).opened_by_new_rules()

      @read(word, edit sitting)
    }
  }
}

fn Trial.read(edit self, word: Word, edit sitting: Sitting) {
  // The tutor hears each try once, and can't tell a careless slip from any other mistake.
  claim Tutor.hear.calls.size == 1
  claim before Tutor.hear(_, heard, is_right, day) {
    heard == word
      and day == old sitting.day
      and last Learner.read returned reading
      and is_right == (reading is :right)
  }

  reading = @learner.read(word)
  sitting.words_read += 1
  if reading is not :right {
    causes: List<Sound> = if reading is :misread(sounds) { sounds } else { [] }
    sitting.mistakes.push(Mistake { word, blamed: @tutor.likely_cause(word), causes })
  }

  @tutor.hear(word, reading is :right, sitting.day)
  if edit @diary.record is some(writer) { writer.add_try(word, reading is :right, sitting.day) }
}

// The diary adds what only the simulation can know, which is whether each opened too early.
fn Trial.open_earned(edit self, day: Day) {
  claim match old @tutor {
    :old_rules(_) => @tutor is :old_rules(_)
    :new_rules(before) => @has_offered(before.open_stories)
  }

  newly_open = @shelf.open_earned(edit @tutor, @plan.allowance, day)
  for position in newly_open {
    unknown = @shelf.stories[position].sounds.count(sound => not @learner.knows(sound))
    @diary.openings[position] = Opening { day, is_too_early: unknown > @plan.allowance }
  }
}

fn Trial.hand_over(edit self, day: Day) {
  claim @tutor is :new_rules(rules)
    and if old @tutor is :new_rules(before) { identical(rules, before) }

  // It opens and locks nothing, and the open stories are just those that Python exports.
  claim identical(@diary.openings, old @diary.openings)
  claim every Streaks.export returned export {
    every position: Int {
      @diary.openings.has(position) == export.open_stories.has(position)
    }
  }

  @diary.handover = @tutor.hand_over(@shelf.open_stories(), day)
  if edit @diary.record is some(writer) { writer.add_switch(day) }
}
