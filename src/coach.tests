test "a slip takes two clean passes to mend, and a pass with a slip isn't clean" {
  var coach = Coach()
  coach.record(Set.of([1, 2, 3]), Set.of([2, 3]))
  coach.record(Set.of([2, 3]), Set.of([3]))
  expect coach.weakest_first() == [3, 2] and coach.weakness[3] == 4
  coach.record(Set.of([1, 2]), Set())
  expect coach.weakest_first() == [3]
}
