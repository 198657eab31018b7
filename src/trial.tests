import ./child
import ./plain_stories
import ./plain_trial
import ./samples { SmallAllowance }

type DayCount = Int where 0 <= it <= 25

test "whenever the switch comes, it changes nothing before it and locks nothing" (
  profile: Profile,
  switch_day: DayCount,
  allowance: SmallAllowance,
  seed: Int,
) {
  set_time_limit(120s)
  stories = samples.stories()
  before = run(stories, Plan { days: switch_day, switch_day, allowance, seed }, profile, :old_rules)
  after = run(stories, Plan { days: 30, switch_day, allowance, seed }, profile, :switched)
  expect after.sittings[..before.sittings.size] == before.sittings
  earned = Set.of(before.openings.keys())
  expect after.handover == Handover { open_before: earned, open_after: earned }
  expect earned.all(position => after.openings.has(position))

  // From then on, every mistake is put down to a sound.
  for sitting in after.sittings {
    expect sitting.mistakes.all(mistake => (mistake.blamed is none) == (sitting.day <= switch_day))
  }
}

fn expect_plain_diary(stories: [Story], plan: Plan, profile: Profile, track: Track) {
  diary = run(stories, plan, profile, track)
  plain = plain_trial.run(stories, plan, profile, track)

  // The parts come first, since their differences are easier to read.
  for at, sitting in plain.sittings { expect diary.sittings.get(at) == sitting }
  expect diary.openings == plain.openings
  expect diary == plain
}

test "the diary agrees with a plain trial's" (
  profile: Profile,
  track: Track,
  switch_day: DayCount,
  allowance: SmallAllowance,
  seed: Int,
) {
  set_time_limit(120s)
  expect_plain_diary(
    samples.stories(),
    Plan { days: 25, switch_day, allowance, seed },
    profile,
    track,
  )
}

// Fay is away on the day of this switch, and is back from day 36.
test "the diary agrees with a plain trial's on the built-in course" {
  set_time_limit(120s)
  plan = Plan { days: 45, switch_day: 24, allowance: 2, seed: 1 }
  expect_plain_diary(course.built_in(), plan, each(Profile.all), each(Track.all))
}

test "with no stories, nothing comes up for review" {
  diary = run([], Plan { days: 4, switch_day: 2, allowance: 2, seed: 2 }, :ada, each(Track.all))
  expect diary.sittings == [1, 2, 3, 4].map(day => Sitting { day })
}

test "a story with just the allowed number of unknown sounds isn't too early" {
  // Nobody knows any sound on day 0, and the first story has four.
  diary = run(
    samples.stories(),
    Plan { days: 0, switch_day: 0, allowance: 4, seed: 1 },
    :ada,
    each(Track.all),
  )
  expect diary.openings == Map.of_pairs([(0, Opening { day: 0, is_too_early: false })])
}

test "nobody gets stuck under the new rules, even with no allowance" {
  set_time_limit(120s)
  profile = each(Profile.all)
  days = if profile is :fay { 600 } else { 360 }  // That's about 360 sittings for everyone.
  plan = Plan { days, switch_day: 20, allowance: 0, seed: 1 }
  diary = run(course.built_in(), plan, profile, each(Track.switched, Track.new_rules))
  expect diary.openings.size == 14
}

fn usual_run(profile: Profile, track: Track, seed: Int) -> Diary {
  run(course.built_in(), Plan { days: 40, switch_day: 20, allowance: 2, seed }, profile, track)
}

fn Diary.too_early(self) -> Int { @openings.count((_, opening) => opening.is_too_early) }

test "repeating words fools the old rules more than the new" {
  seed = each(1..=5)
  expect usual_run(:cleo, :new_rules, seed).too_early()
    < usual_run(:cleo, :old_rules, seed).too_early()
}

test "the sound that's blamed most for Dev's mistakes is one that he finds hard" {
  var blames = Map<Sound, Int>()
  for sitting in usual_run(:dev, :new_rules, each(1..=5)).sittings {
    for mistake in sitting.mistakes { blames.increment(mistake.blamed else panic("it's blamed")) }
  }

  expect blames.keys().max_by(sound => blames[sound]) is some("b" | "d" | "e" | "th")
}

test "Dev's d is drilled, though it's blamed on most days" {
  plan = Plan { days: 60, switch_day: 30, allowance: 39, seed: 1 }
  sittings = run(course.built_in(), plan, :dev, :switched).sittings
  expect sittings[30..].any(sitting => sitting.practice.any(practice => practice.sound == "d"))
}

// A larger allowance opens more stories, and so more sounds compete for the reviews.
test "a sound that's blamed for a first try is drilled within the next ten sittings" (
  profile: Profile,
  switch_day: DayCount,
  allowance: reading_record.Allowance,
  seed: Int,
) {
  set_time_limit(120s)
  plan = Plan { days: 50, switch_day, allowance, seed }
  sittings = run(course.built_in(), plan, profile, :switched).sittings
  for at in 0..sittings.size - 10 {
    practice = sittings[at + 1..at + 11].flat_map(sitting => sitting.practice)
    drilled = Set.of(practice.map(drill => drill.sound))

    // A sound can only cause a learner's mistake on a first try.
    for mistake in sittings[at].mistakes {
      if mistake.blamed is some(sound) and not mistake.causes.is_empty() {
        expect drilled.has(sound)
      }
    }
  }
}

fn Diary.entries(self, stories: [Story]) -> List<reading_record.Entry> {
  reading_record.parse(@record?.text else panic("it has a record"), stories.size)
}

// A learner's record gives their opening days and their next sitting, which is found by running the
// same learner for longer.
fn expect_record_to_replay(stories: [Story], plan: Plan, profile: Profile) {
  var next_day: Day = plan.days + 1
  while not profile.attends(next_day) { next_day += 1 }
  diary = run(stories, plan, profile, :switched, keeps_record: true)
  longer = run(stories, Plan { ..plan, days: next_day }, profile, :switched, keeps_record: true)
  expect Diary { ..diary, record: none } == run(stories, plan, profile, :switched)

  assessment = child.assess(stories, plan.allowance, diary.entries(stories), next_day)
  expect assessment.switch.day == plan.switch_day and assessment.switch.handover == diary.handover
  for position, status in assessment.stories {
    opened_on: Day? = if status.access is :open(day) { day } else { none }
    expect opened_on == diary.openings.get(position)?.day
  }

  advised = assessment.next
  sitting = longer.sittings[longer.sittings.size - 1]
  expect advised.day == sitting.day and advised.story == sitting.story
  expect advised.drills.map(drill => drill.sound)
    == sitting.practice.map(practice => practice.sound)

  var words =
    advised.drills.flat_map(drill => drill.words.flat_map(word => List.filled(profile.tries, word)))
  if advised.story is some(position) { words += stories[position].words }
  expect longer.entries(stories).last()?.tries.map(attempt => attempt.word) == words
}

test "a learner's record gives their opening days, and the sitting that they'd have had next" (
  profile: Profile,
  switch_day: DayCount,
  days_after: DayCount,
  allowance: SmallAllowance,
  seed: Int,
) {
  set_time_limit(120s)
  plan = Plan { days: switch_day + days_after, switch_day, allowance, seed }
  expect_record_to_replay(samples.stories(), plan, profile)
}

// Fay is away from day 22 to day 35.
test "a learner's record does so on the built-in course" {
  set_time_limit(120s)
  (days, switch_day) = each((0, 0), (30, 30), (25, 10), (60, 30))
  plan = Plan { days, switch_day, allowance: 2, seed: 1 }
  expect_record_to_replay(course.built_in(), plan, each(Profile.all))
}

test "on every track, each sitting drills a sound that the learner has yet to meet" (
  profile: Profile,
  track: Track,
  switch_day: DayCount,
  allowance: SmallAllowance,
  seed: Int,
) {
  set_time_limit(120s)
  stories = samples.stories()
  plan = Plan { days: 25, switch_day, allowance, seed }
  diary = run(stories, plan, profile, track, keeps_record: true)
  var tried = List<Word>(), first_locked = 0
  for entry in diary.entries(stories) {
    if entry.tries.is_empty() { continue }  // The day had no sitting.
    while diary.openings.get(first_locked) is some(opening) and opening.day < entry.day {
      first_locked += 1
    }

    if stories.get(first_locked) is some(story) {
      expect plain_stories.drills_an_unmet_sound(entry.drills, story, tried)
    }

    tried += entry.tries.map(attempt => attempt.word)
  }
}
