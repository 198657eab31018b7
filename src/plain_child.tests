// A plain version of following a record, by the rules in README.md and NOTES.md, and made-up
// records to try it on. It visits every day, and uses the plain rules in place of both tutors. It
// shares only the word breakdown with the real one.
import random
import ./child { Assessment, Blame, NextSitting, StoryStatus, Switch }
import ./course { Story }
import ./lesson { Drill }
import ./old_tutor { Day, PlannedDay, Sound, Word }
import ./plain_new_rules { PlainNewRules }
import ./plain_old_rules { PlainOldRules }
import ./plain_stories
import ./samples
import ./tutor { Handover }

pub type Says =
  | tried(word: Word, is_right: Bool)
  | drill(Sound)
  | story(position: Int)
  | allow(Int)
  | switch

pub data Line { day: Day, says: Says }

pub fn text_of(lines: [Line]) -> Text {
  lines
    .map(line => match line.says {
      :tried(word, is_right) =>
        "{line.day} {if is_right { "right" } else { "wrong" }} {word.text}\n"
      :drill(sound) => "{line.day} drill {sound}\n"
      :story(position) => "{line.day} story {position + 1}\n"
      :allow(allowance) => "{line.day} allow {allowance}\n"
      :switch => "{line.day} switch\n"
    })
    .join("")
}

// A record that follows no advice. It skips days, has words from outside the course, and puts a
// day's lines in any order. About one in four has no switch, and one in three no allow line.
pub fn made_up_record(stories: [Story], seed: Int) -> List<Line> {
  var rng = random.new(seed), lines = List<Line>()
  sources = stories + course.parse("# Library\nfizz shop fish chip chop shin")
  sounds = sources.flat_map(story => story.sounds.keys())
  days = rng.below(25)
  switch_day = rng.below(days + 1) * 4 / 3
  allow_chance = [0.0, 0.1, 0.4][rng.below(3)]
  for at in 0..=days {
    var today = List<Says>()
    if at > 0 and rng.chance(0.7) {
      for attempt in samples.sitting(sources, edit rng) {
        today.push(:tried(attempt.word, attempt.is_right))
      }

      for _ in 0..rng.below(4) { today.push(:drill(sounds[rng.below(sounds.size)])) }
      for _ in 0..rng.below(3) { today.push(:story(rng.below(stories.size))) }
    }

    while rng.chance(allow_chance) { today.push(:allow(rng.below(6))) }
    if at == switch_day { today.push(:switch) }
    rng.shuffle(edit today)
    for says in today { lines.push(Line { day: at, says }) }
  }

  lines
}

pub fn assess(stories: [Story], allowance: Int, lines: [Line], next_day: PlannedDay) -> Assessment {
  last_day = lines.last()?.day else 0
  switch_line = lines.first_where(line => line.says is :switch)
  switch_day = switch_line?.day else last_day

  var old_rules = PlainOldRules {}, opened_on = Map<Int, Day>()
  for day in 0..=switch_day {
    for line in lines {
      if line.day == day and line.says is :tried(word, is_right) {
        old_rules.hear(word, is_right, day)
      }
    }

    for position in plain_stories.ready(
      stories,
      old_rules.mastered(),
      allowance_on(day, lines, allowance),
    ) {
      if not opened_on.has(position) { opened_on[position] = day }
    }
  }

  kept = Set.of(opened_on.keys())
  var rules = PlainNewRules.take_over(old_rules.sounds(), switch_day), causes = List<Sound>()
  for day in switch_day + 1..=last_day {
    today = lines.filter(line => line.day == day).map(line => line.says)
    rules.choose(today.filter_map(says => if says is :drill(sound) { sound } else { none }), day)
    for says in today {
      :tried(word, is_right) = says else continue
      if not is_right and not rules.tried.has((day, word.text)) { causes.push(rules.cause(word)) }
      rules.hear(word, is_right, day)
    }

    for position in plain_stories.ready(
      stories,
      rules.mastered(),
      allowance_on(day, lines, allowance),
    ) {
      if not opened_on.has(position) { opened_on[position] = day }
    }
  }

  met = Set.of(words_in(lines).flat_map(word => word.sounds)).keys()
  mastered = met.filter(sound => rules.mastered().has(sound))
  Assessment {
    switch: Switch {
      day: switch_day,
      is_preview: switch_line is none,
      handover: Handover { open_before: kept, open_after: kept },
      mastered_before: Set.of(old_rules.mastered()),
    },
    mastered,
    to_master_again: met.filter(
      sound => old_rules.mastered().has(sound) and not mastered.has(sound)
    ),
    waiting: met.filter(sound => rules.waiting.has(sound)),
    blamed: most_first(causes, met),
    stories: List.filled_by(stories.size, at => {
      status_of(stories[at], opened_on.get(at), mastered, allowance_on(last_day, lines, allowance))
    }),
    next: NextSitting {
      day: next_day,
      drills: drills_on(next_day, stories, opened_on, rules, words_in(lines)),
      story: opened_on.keys().sorted().min_by(position => {
        lines.last_where(line => line.says == :story(position))?.day else 0
      }),
    },
  }
}

fn allowance_on(day: Int, lines: [Line], at_first: Int) -> Int {
  var allowance = at_first
  for line in lines {
    if line.day <= day and line.says is :allow(given) { allowance = given }
  }

  allowance
}

fn first_locked_after(day: Int, opened_on: Map<Int, Day>) -> Int {
  var position = 0
  while opened_on.get(position) is some(opened) and opened <= day { position += 1 }
  position
}

fn drills_on(
  day: Int,
  stories: [Story],
  opened_on: Map<Int, Day>,
  rules: PlainNewRules,
  tried: [Word],
) -> List<Drill> {
  var reached = List<Word>()
  for earlier in 0..day {
    for position, story in stories {
      if opened_on.get(position) == earlier { reached += story.words }
    }

    if stories.get(first_locked_after(earlier, opened_on)) is some(story) { reached += story.words }
  }

  mastered = rules.mastered()
  var sounds = copy rules.due(day).first_items(4)
  if stories.get(first_locked_after(day, opened_on)) is some(story) {
    unmastered = story.sounds.keys().filter(sound => not mastered.has(sound))
    never_met_first = unmastered.sorted_by(sound => tried.any(word => word.sounds.has(sound)))
    sounds += never_met_first.filter(sound => not sounds.has(sound)).first_items(2)
  }

  sounds.map(sound => {
    source = if reached.any(word => word.sounds.has(sound)) { reached[..] } else { tried }
    var words = List<Word>()
    for word in source {
      if word.sounds.has(sound) { words.push_unique(word) }
    }

    // A word is easy if fewer than three others are easier.
    hardness = words.map(word => word.sounds.count(other => not mastered.has(other)))
    var easy = List<Word>()
    for at, word in words {
      if hardness.count(other => other < hardness[at]) < 3 { easy.push(word) }
    }

    count = min(words.size, 3)
    Drill { sound, words: List.filled_by(count, turn => easy[(day * count + turn) % easy.size]) }
  })
}

fn words_in(lines: [Line]) -> List<Word> {
  lines.filter_map(line => if line.says is :tried(word, _) { word } else { none })
}

fn most_first(causes: [Sound], met: [Sound]) -> List<Blame> {
  var blamed = List<Blame>()
  for count in reverse 1..causes.size + 1 {
    for sound in met {
      if causes.count(cause => cause == sound) == count { blamed.push(Blame { sound, count }) }
    }
  }

  blamed
}

fn status_of(story: Story, opened_on: Day?, mastered: [Sound], allowance: Int) -> StoryStatus {
  unmastered = Set.of(story.words.flat_map(word => word.sounds)).difference(Set.of(mastered)).keys()
  if opened_on is some(day) { return StoryStatus { access: :open(day), unmastered } }

  var to_go = 0
  while plain_stories.ready([story], mastered + unmastered[..to_go], allowance).is_empty() {
    to_go += 1
  }

  StoryStatus { access: :locked(to_go), unmastered }
}
