import ./route

test "every place on the grid has the same distances to go" {
  start = starting_space(each(0..6))
  expect possible_exits(start).map(exit => route.rounds_to(exit, :outer(start))) == [7, 8, 9]
}
