import random
import ./old_tutor { OldTutor }
import ./plain_child { Line }
import ./plain_stories
import ./samples { SmallAllowance }

type DaysLater = Int where 1 <= it <= 20

fn assess_on(stories: [Story], text: Str, allowance: Size, next_day: PlannedDay) -> Assessment {
  assess(stories, allowance, reading_record.parse(text, stories.size), next_day)
}

fn assess_text(text: Str, allowance: Size = 2, next_day: PlannedDay = 1000) -> Assessment {
  assess_on(samples.stories(), text, allowance, next_day)
}

test "an assessment agrees with the plain version's" (
  seed: Int,
  allowance: SmallAllowance,
  days_later: DaysLater,
) {
  set_time_limit(120s)
  lines = plain_child.made_up_record(samples.stories(), seed)
  next_day = (lines.last()?.day else 0) + days_later
  expect assess_text(plain_child.text_of(lines), allowance, next_day)
    == plain_child.assess(samples.stories(), allowance, lines, next_day)
}

// A record that's cut before its switch is previewed, so this covers adding the switch too.
test "adding later days never locks a story, or changes the day that it opened" (
  seed: Int,
  allowance: SmallAllowance,
) {
  set_time_limit(120s)
  lines = plain_child.made_up_record(samples.stories(), seed)
  later = assess_text(plain_child.text_of(lines), allowance)
  for day in 0..=(lines.last()?.day else 0) {
    earlier = assess_text(plain_child.text_of(lines.filter(line => line.day <= day)), allowance)
    for position, status in earlier.stories {
      if status.access is :open(_) { expect later.stories[position].access == status.access }
    }
  }
}

fn without_allow_lines(lines: [Line]) -> Text {
  plain_child.text_of(lines.filter(line => line.says is not :allow(_)))
}

test "a lone allow line on day 0 is the same as --allow" (
  seed: Int,
  replaced: Size,
  low: SmallAllowance,
  high: reading_record.Allowance,
) {
  set_time_limit(120s)
  text = without_allow_lines(plain_child.made_up_record(samples.stories(), seed))
  for allowance in [Int(low), Int(high)] {
    expect assess_text("0 allow {allowance}\n{text}", replaced) == assess_text(text, allowance)
  }
}

test "changing the allowance changes neither what's mastered nor what's waiting" (
  seed: Int,
  allowance: SmallAllowance,
  other_allowance: SmallAllowance,
) {
  set_time_limit(120s)
  lines = plain_child.made_up_record(samples.stories(), seed)
  changed = assess_text(plain_child.text_of(lines), allowance)
  fixed = assess_text(without_allow_lines(lines), other_allowance)
  expect changed.mastered == fixed.mastered and changed.to_master_again == fixed.to_master_again
  expect changed.waiting == fixed.waiting and changed.blamed == fixed.blamed
}

test "a streak that ends before the day does opens no story" {
  expect assess_text("1 right pat pat pat pat pat").stories[0].access == :open(1)
  expect assess_text("1 right pat pat pat pat pat\n1 wrong pat").stories[0].access == :locked(2)
}

test "the handover follows all of its day's reading" {
  assessment = assess_text("1 switch\n1 right pat pat pat pat pat\n1 wrong zip")
  expect assessment.stories[0].access == :open(1) and assessment.to_master_again == ["a", "t"]
  expect assessment.waiting == [] and assessment.blamed == []
}

test "a lower allowance locks no open story, wherever the switch falls" {
  record = each(
    "1 allow 4\n2 allow 0",
    "0 switch\n1 allow 4\n2 allow 0",
    "1 allow 4\n1 switch\n2 allow 0",
    "1 allow 4\n2 allow 0\n2 switch",
    "1 allow 4\n2 allow 0\n3 switch",
  )

  assessment = assess_text(record)
  expect assessment.stories.map(status => status.access)
    == [:open(1), :locked(5), :locked(5), :locked(10)]
  expect assessment.next.story == 0
  expect assessment.switch.handover.open_after == assessment.switch.handover.open_before
}

test "repeating one word masters nothing, on either side of the handover" {
  repeats = "pat ".repeat(50)
  expect assess_text("1 right {repeats}\n1 switch\n2 right {repeats}").mastered == []
}

test "only a later day's drill ends a wait" {
  blamed = "0 switch\n1 wrong zip\n1 drill z\n2 right zip buzz\n900 story 2\n"
  expect assess_text(blamed).waiting == ["z"]
  expect assess_text(blamed + "901 drill z").waiting == []
}

test "only a misread first try is blamed" {
  assessment = assess_text("0 switch\n1 right a\n1 wrong a I I\n2 wrong I")
  expect assessment.blamed == [Blame { sound: "igh", count: 2 }]
}

test "a repeat isn't blamed on any day, whenever the switch was" (one: Day, other: Day) {
  day = max(max(one, other), 1)
  switch_day = min(min(one, other), day - 1)
  record = "{switch_day} switch\n{day} right a\n{day} wrong a I I\n{day} wrong I"
  expect assess_text(record, next_day: day + 1).blamed == [Blame { sound: "igh", count: 1 }]
}

fn Assessment.words_for(self, sound: Str) -> List<Text>? {
  drill = try @next.drills.first_where(drill => drill.sound == sound)
  drill.words.map(word => word.text)
}

test "the record's words are only for a sound that the stories reached so far don't have" {
  // The second story has zip, but the first is still locked.
  assessment = assess_text("1 wrong Zap fizz zap\n1 switch\n2 wrong buzz", next_day: 3)
  expect assessment.words_for("z") == ["zap", "fizz", "buzz"]
  expect assessment.words_for("a") == ["pat", "sat", "tap"]
}

test "a story's words take over from the record's once it's reached" {
  expect assess_text("1 wrong buzz\n2 right pat pat pat pat pat").words_for("z") == ["zip"]
}

test "a story that was read while it was locked has still been read" {
  opens_two = "2 right pats pats pats pats pats tin tin tin tin tin"
  expect assess_text(opens_two, 0).next.story == 0
  expect assess_text("1 story 1\n{opens_two}", 0).next.story == 2
}

test "a sitting can be planned for the day after the last that a record can have" {
  switch = each("", "0 switch\n")
  assessment = assess_text("{switch}2000000 wrong buzz", next_day: 2_000_001)
  expect assessment.next.drills.map(drill => drill.sound) == ["b", "u", "z", "p", "a"]
}

test "a child who follows the advice has every waiting sound drilled within ten sittings" {
  // Misreading every word of the course each day keeps all 39 sounds in the queue.
  set_time_limit(120s)
  stories = course.built_in()
  words = Set.of(stories.flat_map(story => story.words.map(word => word.text))).keys().join(" ")
  var text = "0 switch\n1 wrong {words}\n", waits = Map<Sound, Int>()
  for day in 2..=22 {
    assessment = assess_on(stories, text, 2, day)
    drilled = assessment.next.drills.map(drill => drill.sound)
    for sound in assessment.waiting { waits.increment(sound) }
    waits.retain((sound, _) => not drilled.has(sound))
    expect waits.all((_, sittings) => sittings < 10)
    text.add("{day} wrong {words}\n{day} drill {drilled.join(" ")}\n")
  }
}

// The lines for a sitting that goes as advised, in which just the words with a hard sound are
// misread.
fn record_of(sitting: NextSitting, stories: [Story], hard: [Sound]) -> Text {
  var writer = reading_record.Writer.new(), words = sitting.drills.flat_map(drill => drill.words)
  day = Day(sitting.day)
  writer.add_drills(sitting.drills.map(drill => drill.sound), day)
  if sitting.story is some(position) {
    writer.add_story(position, day)
    words += stories[position].words
  }

  for word in words {
    writer.add_try(word, not word.sounds.any(sound => hard.has(sound)), day)
  }

  writer.text
}

test "a child who can't read th, f, v, r or w opens Fish and Chips by following the advice" {
  set_time_limit(120s)
  stories = course.built_in()
  var text = "0 switch\n0 allow 5\n"
  for day in 1..=26 {
    advised = assess_on(stories, text, 2, day).next
    text.add(record_of(advised, stories, ["th", "f", "v", "r", "w"]))
  }

  expect assess_on(stories, text, 2, 27).stories[9].access == :open(26)
}

test "whatever a child can't read, each sitting drills a sound that they've yet to meet" (
  seed: Int,
  allowance: SmallAllowance,
) {
  set_time_limit(120s)
  stories = samples.stories()
  var rng = random.new(seed), text = ""
  hard = OldTutor.listed_sounds().filter(_ => rng.chance(0.3))
  days = 12
  switch_day = rng.below(days + 1)
  for day in 1..=days {
    if day == switch_day + 1 { text.add("{switch_day} switch\n") }
    entries = reading_record.parse(text, stories.size)
    tried = entries.flat_map(entry => entry.tries.map(attempt => attempt.word))
    assessment = assess_on(stories, text, allowance, day)
    if assessment.stories.find_where(status => status.access is :locked(_)) is some(position) {
      drilled = assessment.next.drills.map(drill => drill.sound)
      expect plain_stories.drills_an_unmet_sound(drilled, stories[position], tried)
    }

    text.add(record_of(assessment.next, stories, hard))
  }
}
