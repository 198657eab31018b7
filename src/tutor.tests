test "a story that was lost at a handover wouldn't count as kept" {
  expect Handover { open_before: Set.of([0, 1]), open_after: Set.of([1, 2, 3]) }.kept() == 1
}
