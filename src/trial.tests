type SwitchDay = Int where 0 <= it <= 25
type Allowance = Int where 0 <= it <= 6

fn short_course() -> List<Story> {
  course.parse("# 1\nPat sat. Tap!\n# 2\nIt is a tin.\n# 3\nDad is mad.\n# 4\nThe big red hen.")
}

test "whenever the switch comes, it changes nothing before it and locks nothing" (
  profile: Profile,
  switch_day: SwitchDay,
  allowance: Allowance,
  seed: Int,
) {
  set_time_limit(120s)
  stories = short_course()
  before = run(stories, Plan { days: switch_day, switch_day, allowance, seed }, profile, :old_rules)
  after = run(stories, Plan { days: 30, switch_day, allowance, seed }, profile, :switched)
  expect after.sittings[..before.sittings.size] == before.sittings
  expect after.handover
    == Handover { open_before: before.open_stories, open_after: before.open_stories }
  expect after.open_stories.has_all(before.open_stories)

  // From then on, every mistake is put down to a sound.
  for sitting in after.sittings {
    expect sitting.mistakes.all(mistake => (mistake.blamed is none) == (sitting.day <= switch_day))
  }
}

test "nobody gets stuck under the new rules, even with no allowance" {
  set_time_limit(120s)
  profile = each(Profile.all)
  days = if profile is :fay { 600 } else { 360 }  // That's about 360 sittings for everyone.
  plan = Plan { days, switch_day: 20, allowance: 0, seed: 1 }
  diary = run(course.built_in(), plan, profile, each(Track.switched, Track.new_rules))
  expect diary.open_stories.size == 14
}

fn usual_run(profile: Profile, track: Track, seed: Int) -> Diary {
  run(course.built_in(), Plan { days: 40, switch_day: 20, allowance: 2, seed }, profile, track)
}

fn Diary.too_early(self) -> Int { @openings.count((_, opening) => opening.is_too_early) }

test "repeating words fools the old rules more than the new" {
  seed = each(1..=5)
  expect usual_run(:cleo, :new_rules, seed).too_early()
    < usual_run(:cleo, :old_rules, seed).too_early()
}

test "the sound that's blamed most for Dev's mistakes is one that he finds hard" {
  var blames = Map<Sound, Int>()
  for sitting in usual_run(:dev, :new_rules, each(1..=5)).sittings {
    for mistake in sitting.mistakes { blames.increment(mistake.blamed else panic("it's blamed")) }
  }

  expect blames.keys().max_by(sound => blames[sound]) is some("b" | "d" | "e" | "th")
}
