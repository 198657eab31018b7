import ./new_tutor { NewTutor }
import ./old_tutor { Export }

fn sample() -> List<Story> { course.parse("# One\nsat\n# Two\npat\n# Three\nat") }

// These stories open whatever their sounds, since the tutor was handed them as open.
fn Shelf.open(edit self, positions: List<Int>, day: Day) -> ignorable Set<Int> {
  var tutor: Tutor =
    :new_rules(NewTutor.take_over(Export { sounds: [], open_stories: positions }, day))
  @open_earned(edit tutor, 0, day)
}

test "a story that's offered again isn't new, and keeps its day" {
  stories = sample()
  var shelf = Shelf.new(stories)
  expect shelf.open([2], 1) == Set.of([2])
  expect shelf.open([0, 2], 5) == Set.of([0])
  expect shelf.opened_on[2] == 1 and shelf.opened_on[0] == 5 and not shelf.opened_on.has(1)
}

test "the story that has waited longest is read, and a tie goes to the earlier one" {
  stories = sample()
  var shelf = Shelf.new(stories)
  expect shelf.story_to_read() is none
  shelf.open([2, 1], 0)
  expect shelf.story_to_read() == 1
  shelf.mark_read(1, 3)
  expect shelf.story_to_read() == 2
  shelf.mark_read(2, 4)
  expect shelf.story_to_read() == 1
}

test "a drill's words come in the order that their stories were reached" {
  stories = sample()
  var shelf = Shelf.new(stories)
  shelf.open([2], 0)
  shelf.open([0, 2], 0)
  drills = shelf.drills(Advice { met: Set.of(["t"]), mastered: Set(), due: ["t"] }, 1)
  expect drills.map(drill => drill.sound) == ["t", "p", "a"]
  expect drills[0].words.map(word => word.text) == ["at", "sat", "pat"]
}
