// Which stories a child has open and has read, which is what their sittings are chosen from. A real
// child and an invented learner each have one.
import ./course { Story }
import ./lesson { Advice, Drill, WordBank }
import ./old_tutor { Day, PlannedDay, Sound }
import ./progress { Progress }
import ./tutor { Tutor }

pub type Shelf {
  pub readonly stories: [Story],
  pub readonly opened_on: Map<Int, Day> = Map(),  // for each open story, by its position
  last_read_on: List<Int>,                        // for each story, or 0 if it's unread
  bank: WordBank = WordBank.new(),
  first_locked: Size = 0,  // past the last story once all are open
}

pub fn Shelf.new(stories: [Story]) -> Shelf {
  Shelf { stories, last_read_on: List.filled(stories.size, 0) }
}

pub fn Shelf.open_stories(self) -> Set<Int> { Set.of(@opened_on.keys()) }

// Opens the stories that the tutor offers at the end of a day, and returns those that are new.
// Nothing else opens a story.
pub fn Shelf.open_earned(
  edit self,
  edit tutor: Tutor,
  allowance: Size,
  day: Day,
) -> ignorable Set<Int> {
  // The new rules go by the allowance, and leave the child's progress as it was.
  claim match old tutor {
    :old_rules(_) => tutor is :old_rules(_)
    :new_rules(before) => tutor is :new_rules(after)
      and after.has_offered(before.open_stories, @stories, allowance)
      and identical(after.progress, before.progress)
      and every position: Int {
        @opened_on.has(position)
          == ((old @opened_on).has(position) or after.open_stories.has(position))
      }
  }

  // Just the stories that the tutor offers are opened, and one that was open keeps its day.
  claim last Tutor.offer_stories returned offered and every position: Int {
    result.has(position) == (offered.has(position) and not (old @opened_on).has(position))
  }

  claim every position: Int {
    @opened_on.get(position)
      == if result.has(position) { day } else { (old @opened_on).get(position) }
  }

  offered = tutor.offer_stories(@stories, allowance)
  newly_open = offered.filter(position => not @opened_on.has(position))
  for position in newly_open { @opened_on[position] = day }

  // The order in which stories reach the bank decides a drill's words.
  for position in newly_open { @bank.add(@stories[position]) }

  while @opened_on.has(@first_locked) { @first_locked += 1 }
  if @stories.get(@first_locked) is some(story) { @bank.add(story) }
  newly_open
}

// If the first locked story has sounds that the child has never met, one of them is drilled.
pub spec fn Shelf.drills_an_unmet_sound(self, drilled: [Sound], progress: Progress) -> Bool {
  story = @stories.get(@first_locked) else return true
  (every sound in story.sounds { progress.has_met(sound) })
    or drilled.any(sound => story.sounds.has(sound) and not progress.has_met(sound))
}

// A real child may be due to review a sound that they've only met outside these stories, and
// `spare` has the words for that.
pub fn Shelf.drills(
  self,
  advice: Advice,
  day: PlannedDay,
  spare: WordBank = WordBank.new(),
) -> List<Drill> {
  lesson.plan(@bank, advice, @stories.get(@first_locked), day, spare)
}

// The open story that has waited longest.
pub fn Shelf.story_to_read(self) -> Int? {
  @opened_on.keys().min_by(position => (@last_read_on[position], position))
}

pub fn Shelf.mark_read(edit self, position: Int, day: Day) { @last_read_on[position] = day }
