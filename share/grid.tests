import ./roundabout { Move, Space }

// Searches every way of driving on an empty road, one round at a time.
fn fewest_rounds(start: Space, exit: Exit) -> Int {
  var reached = Set.of([start]), rounds = 1
  loop {
    var next = Set<Space>()
    for space in reached {
      for target in Move.all.filter_map(move => space.target(move)) {
        if target == :exit(exit) { return rounds }
        if target is :space(ahead) { _ = next.add(ahead) }
      }
    }

    reached = next
    rounds += 1
  }
}

test "every place on the grid has the same distances to go" {
  start = starting_space(each(0..6))
  expect possible_exits(start).map(exit => fewest_rounds(:outer(start), exit)) == [7, 8, 9]
}
