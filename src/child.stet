// Follows a real child through their record, under the old rules and then the new.
import ./course { Story }
import ./lesson { Drill, WordBank }
import ./old_tutor { Day, PlannedDay, Sound }
import ./progress { Progress, Try }
import ./reading_record { Entry }
import ./shelf { Shelf }
import ./tutor { Handover, Tutor }

// It's a preview if the record has no switch.
pub data Switch { day: Day, is_preview: Bool, handover: Handover, mastered_before: Set<Sound> }

pub data Blame { sound: Sound, count: Int }
pub type Access = open(since: Day) | locked(to_go: Int)
pub data StoryStatus { access: Access, unmastered: List<Sound> }
pub data NextSitting { day: PlannedDay, drills: List<Drill>, story: Int? }

pub data Assessment {
  switch: Switch,
  mastered: List<Sound>,
  to_master_again: List<Sound>,
  waiting: List<Sound>,
  blamed: List<Blame>,
  stories: List<StoryStatus>,
  next: NextSitting,
}

type Child {
  stories: [Story],
  allowance: Size,
  tutor: Tutor,
  shelf: Shelf,
  words_tried: WordBank = WordBank.new(),
  opened_on: Map<Int, Day> = Map(),  // by the story's position
  blames: Map<Sound, Int> = Map(),
  switch: Switch? = none,
}

// The entries are those of `reading_record.parse`. A day with none can't open a story, since only
// reading changes what's mastered.
pub fn assess(
  stories: [Story],
  allowance: Size,
  entries: [Entry],
  next_day: PlannedDay,
) -> Assessment {
  require next_day > reading_record.last_day(entries)

  tutor = Tutor.start_old_rules(stories, allowance)
  var child = Child { stories, allowance, tutor, shelf: Shelf.new(stories) }
  for entry in entries { child.pass_day(entry) }
  if child.switch is none {
    child.hand_over(reading_record.last_day(entries), is_preview: true)
  }

  child.assessment(next_day)
}

fn Child.pass_day(edit self, entry: Entry) {
  @tutor.start_drills(entry.drills, entry.day)
  for attempt in entry.tries { @hear(attempt, entry.day) }
  for position in entry.stories_read { @shelf.mark_read(position, entry.day) }
  @offer_stories(entry.day)
  if entry.has_switch { @hand_over(entry.day, is_preview: false) }
}

fn Child.hear(edit self, attempt: Try, day: Day) {
  if @tutor is :new_rules(rules)
      and not attempt.is_right
      and not rules.progress.is_repeat(attempt.word, day) {
    @blames.increment(rules.progress.likely_cause(attempt.word))
  }

  @tutor.record(attempt.word, attempt.is_right, day)
  @words_tried.add_word(attempt.word)
}

fn Child.offer_stories(edit self, day: Day) {
  open = @tutor.offer_stories(@stories, @allowance)
  newly_open = open.difference(@open_stories())
  for position in newly_open { @opened_on[position] = day }
  @shelf.reach(newly_open, open)
}

fn Child.open_stories(self) -> Set<Int> { Set.of(@opened_on.keys()) }

// This opens no story. If a preview did, adding a day to the record could lock it again.
fn Child.hand_over(edit self, day: Day, is_preview: Bool) {
  mastered_before = @tutor.advice(day).mastered
  open_before = @open_stories()
  @tutor.hand_over(open_before, day)
  :new_rules(rules) = @tutor else panic("the handover starts the new rules")
  handover = Handover { open_before, open_after: rules.open_stories }
  @switch = Switch { day, is_preview, handover, mastered_before }
}

fn Child.assessment(self, next_day: PlannedDay) -> Assessment {
  (some(switch), :new_rules(rules)) = (@switch, @tutor) else panic("it follows the handover")
  progress = rules.progress
  met = progress.met_sounds()
  Assessment {
    switch,
    mastered: progress.mastered_sounds(),
    to_master_again: met.filter(
      sound => switch.mastered_before.has(sound) and not progress.is_mastered(sound)
    ),
    waiting: met.filter(sound => progress.is_waiting(sound)),
    blamed: met
      .filter_map(sound => Blame { sound, count: try @blames.get(sound) })
      .sorted_by(blame => -blame.count),
    stories: List.filled_by(@stories.size, position => @status_of(position, progress)),
    next: @next_sitting(next_day),
  }
}

fn Child.next_sitting(self, day: PlannedDay) -> NextSitting {
  NextSitting {
    day,
    drills: @shelf.drills_with(@words_tried, @tutor.advice(day), day),
    story: @shelf.story_to_read(@open_stories()),
  }
}

fn Child.status_of(self, position: Int, progress: Progress) -> StoryStatus {
  unmastered = @stories[position].sounds.keys().filter(sound => not progress.is_mastered(sound))
  access: Access = match @opened_on.get(position) {
    some(day) => :open(day)
    none => :locked(unmastered.size - @allowance)
  }

  StoryStatus { access, unmastered }
}
