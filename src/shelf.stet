// How far a child has got through the course, which is what their sittings are chosen from.
import ./course { Story }
import ./lesson { Advice, Drill, WordBank }
import ./old_tutor { Day, PlannedDay, Sound }
import ./progress { Progress }

pub type Shelf {
  stories: [Story],
  last_read_on: List<Int>,  // for each story, or 0 if it's unread
  bank: WordBank = WordBank.new(),
  first_locked: Size = 0,  // past the last story once all are open
}

pub fn Shelf.new(stories: [Story]) -> Shelf {
  Shelf { stories, last_read_on: List.filled(stories.size, 0) }
}

// Takes each day's offer of stories. The order in which they're reached decides a drill's words.
pub fn Shelf.reach(edit self, newly_open: Set<Int>, open: Set<Int>) {
  for position in newly_open { @bank.add(@stories[position]) }

  while open.has(@first_locked) { @first_locked += 1 }
  if @stories.get(@first_locked) is some(story) { @bank.add(story) }
}

// If the first locked story has sounds that the child has never met, one of them is drilled.
pub spec fn Shelf.drills_an_unmet_sound(self, drilled: [Sound], progress: Progress) -> Bool {
  story = @stories.get(@first_locked) else return true
  (every sound in story.sounds { progress.has_met(sound) })
    or drilled.any(sound => story.sounds.has(sound) and not progress.has_met(sound))
}

pub fn Shelf.drills(self, advice: Advice, day: PlannedDay) -> List<Drill> {
  lesson.plan(@bank, advice, @stories.get(@first_locked), day)
}

// A real child may be due to review a sound that they've only met outside these stories.
pub fn Shelf.drills_with(self, spare: WordBank, advice: Advice, day: PlannedDay) -> List<Drill> {
  lesson.plan(@bank.with_gaps_filled(spare), advice, @stories.get(@first_locked), day)
}

// The open story that has waited longest.
pub fn Shelf.story_to_read(self, open: Set<Int>) -> Int? {
  open.keys().min_by(position => (@last_read_on[position], position))
}

pub fn Shelf.mark_read(edit self, position: Int, day: Day) { @last_read_on[position] = day }
