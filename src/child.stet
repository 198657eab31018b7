// Follows a real child through their record, under the old rules and then the new.
import ./course { Story }
import ./lesson { Drill, WordBank }
import ./old_tutor { Day, PlannedDay, Sound, Streaks }
import ./progress { Progress, Try }
import ./reading_record { Entry }
import ./shelf { Shelf }
import ./tutor { Handover, Tutor }

// It's a preview if the record has no switch.
pub data Switch { day: Day, is_preview: Bool, handover: Handover, mastered_before: Set<Sound> }

pub data Blame { sound: Sound, count: Int }
pub type Access = open(since: Day) | locked(to_go: Int)
pub data StoryStatus { access: Access, unmastered: List<Sound> }
pub data NextSitting { day: PlannedDay, drills: List<Drill>, story: Int? }

pub data Assessment {
  switch: Switch,
  mastered: List<Sound>,
  to_master_again: List<Sound>,
  waiting: List<Sound>,
  blamed: List<Blame>,
  stories: List<StoryStatus>,
  next: NextSitting,
}

type Child {
  allowance: Size,
  tutor: Tutor,
  shelf: Shelf,
  words_tried: WordBank = WordBank.new(),
  blames: Map<Sound, Int> = Map(),
  switch: Switch? = none,
}
  // Nothing locks a story again, or changes the day that it opened.
  claim every method {
    every position, day in old @shelf.opened_on { @shelf.opened_on.get(position) == day }
  }

// The latest allowance that these days give, if they give any.
spec fn allowance_after(entries: [Entry], at_first: Int) -> Int {
  latest = entries.last() else return at_first
  latest.allowance else allowance_after(entries[..entries.size - 1], at_first)
}

// The entries are those of `reading_record.parse`, and the allowance holds until one replaces it.
// A day with no entry can't open a story, since it changes neither mastery nor the allowance.
pub fn assess(
  stories: [Story],
  allowance: Size,
  entries: [Entry],
  next_day: PlannedDay,
) -> Assessment {
  require next_day > reading_record.last_day(entries)

  // Each of the record's days passes once, in order, with these stories and the allowance so far.
  claim Child.pass_day.calls.size == entries.size
  claim before Child.pass_day(child, entry) {
    entries.get(Child.pass_day.calls.size) == entry
      and child.allowance == allowance_after(entries[..Child.pass_day.calls.size], allowance)
      and child.shelf.stories == stories
  }

  // What's left to go counts by the latest allowance.
  claim before Child.assessment(child, _) { child.allowance == allowance_after(entries, allowance) }

  // The new rules are in force on just the days after the switch.
  claim before Child.pass_day(child, _) {
    (child.tutor is :new_rules(_))
      == entries[..Child.pass_day.calls.size].any(earlier => earlier.has_switch)
  }

  // Only a record's drills end a wait.
  claim never uses Progress.start_drills except [Child.pass_day]

  tutor = Tutor.start_old_rules(stories, allowance)
  var child = Child { allowance, tutor, shelf: Shelf.new(stories) }
  for entry in entries { child.pass_day(entry) }
  if child.switch is none {
    child.hand_over(reading_record.last_day(entries), is_preview: true)
  }

  child.assessment(next_day)
}

// The new rules have offered the stories by the allowance, and just those have been given a day.
spec fn Child.has_offered(self, open_before: Set<Int>, dated_before: Map<Int, Day>) -> Bool {
  @tutor is :new_rules(rules)
    and rules.has_offered(open_before, @shelf.stories, @allowance)
    and every position: Int {
      @shelf.opened_on.has(position)
        == (dated_before.has(position) or rules.open_stories.has(position))
    }
}

fn Child.pass_day(edit self, entry: Entry) {
  claim (@tutor is :new_rules(_)) == (old @tutor is :new_rules(_) or entry.has_switch)

  // The day's drills count before its first word, and then each try is heard once, in order.
  claim Tutor.start_drills.calls.size == 1
  claim before Tutor.start_drills(_, sounds, day) { sounds == entry.drills and day == entry.day }
  claim Tutor.hear.calls.size == entry.tries.size
  claim before Tutor.hear(_, word, is_right, day) {
    Tutor.start_drills called
      and day == entry.day
      and entry.tries.get(Tutor.hear.calls.size) == Try { word, is_right }
  }

  // The day's allowance is in force, in Python too, before any of its stories open.
  claim @allowance == (entry.allowance else old @allowance)
  claim before Tutor.offer_stories(tutor, _, allowance) {
    allowance == (entry.allowance else old @allowance)
      and if tutor is :old_rules(_) and entry.allowance is not none {
        last Streaks.set_allowance(_, allowance) returned _
      }
  }

  claim before Child.hand_over { Tutor.offer_stories returned _ }

  // A story opens by what's mastered at the end of the day.
  claim if old @tutor is :new_rules(before) {
    @has_offered(before.open_stories, old @shelf.opened_on)
  }

  claim every position, day in @shelf.opened_on {
    (old @shelf.opened_on).has(position) or day == entry.day
  }

  @tutor.start_drills(entry.drills, entry.day)
  for attempt in entry.tries {
    invariant @tutor.opened_by_new_rules() == (old @tutor).opened_by_new_rules()

    @hear(attempt, entry.day)
  }

  for position in entry.stories_read { @shelf.mark_read(position, entry.day) }
  if entry.allowance is some(allowance) { @set_allowance(allowance) }
  @shelf.open_earned(edit @tutor, @allowance, entry.day)
  if entry.has_switch { @hand_over(entry.day, is_preview: false) }
}

fn Child.hear(edit self, attempt: Try, day: Day) {
  if @tutor is :new_rules(rules)
      and not attempt.is_right
      and not rules.progress.is_repeat(attempt.word, day) {
    @blames.increment(rules.progress.likely_cause(attempt.word))
  }

  @tutor.hear(attempt.word, attempt.is_right, day)
  @words_tried.add_word(attempt.word)
}

// A story that's open stays open, even if it's over the new allowance.
fn Child.set_allowance(edit self, allowance: Size) {
  // Under the new rules, nothing else about the child changes.
  claim if old @tutor is :new_rules(_) { identical(self, Child { ..old self, allowance }) }

  @allowance = allowance
  @tutor.set_allowance(allowance)
}

fn Child.hand_over(edit self, day: Day, is_preview: Bool) {
  claim identical(@shelf.opened_on, old @shelf.opened_on)
  claim @tutor is :new_rules(rules)
    and if old @tutor is :new_rules(before) { identical(rules, before) }

  mastered_before = @tutor.advice(day).mastered
  handover = @tutor.hand_over(@shelf.open_stories(), day)
  @switch = Switch { day, is_preview, handover, mastered_before }
}

fn Child.assessment(self, next_day: PlannedDay) -> Assessment {
  // Every story is listed, and is open since just the day that it opened.
  claim result.stories.size == @shelf.stories.size
  claim every position, status in result.stories {
    match status.access {
      :open(day) => @shelf.opened_on.get(position) == day
      :locked(_) => not @shelf.opened_on.has(position)
    }
  }

  claim @tutor is :new_rules(rules)
    and every position, status in result.stories { status == @status_of(position, rules.progress) }

  // No waiting sound goes unreported.
  claim @tutor is :new_rules(rules) and every sound: Sound {
    result.waiting.has(sound) == rules.progress.is_waiting(sound)
      and result.mastered.has(sound) == rules.progress.is_mastered(sound)
  }

  // The teacher is never told to read a locked story, or to read none if one is open.
  claim match result.next.story {
    some(position) => @shelf.opened_on.has(position)
    none => @shelf.opened_on.is_empty()
  }

  // The drills begin with the four that are longest overdue, so a waiting sound's turn comes.
  claim result.next.day == next_day and @tutor is :new_rules(rules) and {
    due = rules.progress.due_sounds(next_day)
    every at in 0..min(due.size, 4) { result.next.drills.get(at)?.sound == due[at] }
  }

  // If the next story has sounds that the child has never met, one of them is among the drills.
  claim @tutor is :new_rules(rules)
    and @shelf.drills_an_unmet_sound(result.next.drills.map(drill => drill.sound), rules.progress)

  (some(switch), :new_rules(rules)) = (@switch, @tutor) else panic("it follows the handover")
  progress = rules.progress
  met = progress.met_sounds()
  Assessment {
    switch,
    mastered: progress.mastered_sounds(),
    to_master_again: met.filter(
      sound => switch.mastered_before.has(sound) and not progress.is_mastered(sound)
    ),
    waiting: met.filter(sound => progress.is_waiting(sound)),
    blamed: met
      .filter_map(sound => Blame { sound, count: try @blames.get(sound) })
      .sorted_by(blame => -blame.count),
    stories: List.filled_by(@shelf.stories.size, position => @status_of(position, progress)),
    next: @next_sitting(next_day),
  }
}

fn Child.next_sitting(self, day: PlannedDay) -> NextSitting {
  NextSitting {
    day,
    drills: @shelf.drills(@tutor.advice(day), day, spare: @words_tried),
    story: @shelf.story_to_read(),
  }
}

fn Child.status_of(self, position: Int, progress: Progress) -> StoryStatus {
  claim every sound: Sound {
    result.unmastered.has(sound)
      == (@shelf.stories[position].sounds.has(sound) and not progress.is_mastered(sound))
  }

  // Mastering that many more would bring it just within the allowance.
  claim if result.access is :locked(to_go) {
    @shelf.stories[position].sounds.count(sound => not progress.is_mastered(sound)) - to_go
      == @allowance
  }

  unmastered =
    @shelf.stories[position].sounds.keys().filter(sound => not progress.is_mastered(sound))
  access: Access = match @shelf.opened_on.get(position) {
    some(day) => :open(day)
    none => :locked(unmastered.size - @allowance)
  }

  StoryStatus { access, unmastered }
}
