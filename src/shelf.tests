fn sample() -> List<Story> { course.parse("# One\nsat\n# Two\npat\n# Three\nat") }

test "the story that has waited longest is read, and a tie goes to the earlier one" {
  stories = sample()
  open = Set.of([2, 1])
  var shelf = Shelf.new(stories)
  expect shelf.story_to_read(Set()) is none and shelf.story_to_read(open) == 1
  shelf.mark_read(1, 3)
  expect shelf.story_to_read(open) == 2
  shelf.mark_read(2, 4)
  expect shelf.story_to_read(open) == 1
}

test "a drill's words come in the order that their stories were reached" {
  stories = sample()
  var shelf = Shelf.new(stories)
  shelf.reach(Set.of([2]), Set.of([2]))
  shelf.reach(Set.of([0]), Set.of([0, 2]))
  drills = shelf.drills(Advice { met: Set.of(["t"]), mastered: Set(), due: ["t"] }, 1)
  expect drills.map(drill => drill.sound) == ["t", "p", "a"]
  expect drills[0].words.map(word => word.text) == ["at", "sat", "pat"]
}
