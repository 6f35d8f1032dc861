// Searches every way of driving on an empty road, one round at a time.
fn fewest_rounds(start: Space, exit: Exit) -> Int {
  var reached = Set.of([start]), rounds = 1
  loop {
    var next = Set<Space>()
    for space in reached {
      for target in Move.all.filter_map(move => space.target(move)) {
        if target == :exit(exit) { return rounds }
        if target is :space(ahead) { _ = next.add(ahead) }
      }
    }

    reached = next
    rounds += 1
  }
}

fn every_space() -> List<Space> {
  List.filled_by(inner_spaces, n => Space.inner(n))
    + List.filled_by(outer_spaces, n => Space.outer(n))
}

test "the distance and the quickest move agree with a search, from every space to every exit" {
  for from in every_space() {
    for exit in Exit.all {
      fewest = fewest_rounds(from, exit)
      expect rounds_to(exit, from) == fewest
      expect rounds_after(sensible_moves(exit, from)[0], exit, from) == fewest - 1
    }
  }
}

test "taking another exit is never sensible" {
  expect sensible_moves(:zoo, :outer(2)) == [:move_in, :stay]
}
