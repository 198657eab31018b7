// A plain version of a whole trial, by the rules in README.md and NOTES.md. It uses the real
// learner and lesson plan, and the plain rules in place of both tutors.
import ./course { Story }
import ./learner { Learner, Profile }
import ./lesson { Advice, WordBank }
import ./old_tutor { Day, Sound, Word }
import ./plain_new_rules { PlainNewRules }
import ./plain_old_rules { PlainOldRules }
import ./plain_stories
import ./trial { Diary, Mistake, Opening, Plan, Practice, Sitting, Track }
import ./tutor { Handover }

data Child {
  profile: Profile,
  learner: Learner,
  old_rules: PlainOldRules = PlainOldRules {},
  new_rules: PlainNewRules? = none,  // once they're in force
  met: Set<Sound> = Set(),
  diary: Diary = Diary {},
}

pub fn run(stories: [Story], plan: Plan, profile: Profile, track: Track) -> Diary {
  var child = Child { profile, learner: Learner.new(profile, plan.seed) }
  if track is :new_rules { child.new_rules = PlainNewRules {} }
  for day in 0..=plan.days {
    if day >= 1 and profile.attends(day) { child.sit(stories, day) }
    child.open_ready(stories, plan.allowance, day)
    if track is :switched and day == plan.switch_day {
      child.new_rules = PlainNewRules.take_over(child.old_rules.sounds(), day)
      open = Set.of(child.diary.openings.keys())
      child.diary.handover = Handover { open_before: open, open_after: open }
    }

    child.learner.sleep()
  }

  child.diary
}

fn Child.advice(self, day: Day) -> Advice {
  match @new_rules {
    some(rules) => Advice { met: @met, mastered: Set.of(rules.mastered()), due: rules.due(day) }
    none => Advice { met: @met, mastered: Set.of(@old_rules.mastered()), due: @old_rules.due(day) }
  }
}

fn Child.open_ready(edit self, stories: [Story], allowance: Int, day: Day) {
  known = stories.flat_map(story => story.sounds.keys()).filter(sound => @learner.knows(sound))
  really_ready = plain_stories.ready(stories, known, allowance)
  for position in plain_stories.ready(stories, @advice(day).mastered.keys(), allowance) {
    if not @diary.openings.has(position) {
      @diary.openings[position] = Opening { day, is_too_early: not really_ready.has(position) }
    }
  }
}

fn Child.first_locked_after(self, day: Int) -> Int {
  var position = 0
  while @diary.openings.get(position) is some(opening) and opening.day <= day { position += 1 }
  position
}

fn Child.sit(edit self, stories: [Story], day: Day) {
  // The bank has the stories in the order that the child reached them.
  var bank = WordBank.new()
  for earlier in 0..day {
    for position, opening in @diary.openings {
      if opening.day == earlier { bank.add(stories[position]) }
    }

    if stories.get(@first_locked_after(earlier)) is some(story) { bank.add(story) }
  }

  drills = lesson.plan(bank, @advice(day), stories.get(@first_locked_after(day - 1)), day)
  if edit @new_rules is some(rules) { rules.choose(drills.map(drill => drill.sound), day) }

  var sitting = Sitting { day }
  for drill in drills {
    sitting.practice.push(Practice { sound: drill.sound, was_known: @learner.knows(drill.sound) })
    @learner.drill(drill.sound)
    for word in drill.words.flat_map(word => List.filled(@profile.tries, word)) {
      @try_word(word, edit sitting)
    }
  }

  sitting.story = @diary.openings.keys().sorted().min_by(position => {
    @diary.sittings.find_last_where(earlier => earlier.story == position) else -1
  })

  if sitting.story is some(position) {
    for word in stories[position].words { @try_word(word, edit sitting) }
  }

  @diary.sittings.push(sitting)
}

fn Child.try_word(edit self, word: Word, edit sitting: Sitting) {
  causes: List<Sound>? = match @learner.read(word) {
    :right => none
    :slip => List<Sound>()
    :misread(sounds) => sounds
  }

  @met.extend(word.sounds)
  sitting.words_read += 1
  if causes is some(sounds) {
    sitting.mistakes.push(Mistake { word, blamed: @new_rules?.cause(word), causes: sounds })
  }

  match edit @new_rules {
    some(rules) => rules.hear(word, causes is none, sitting.day)
    none => @old_rules.hear(word, causes is none, sitting.day)
  }
}
