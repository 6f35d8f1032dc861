import ./race { race_with }

// The car in seat 0 has signaled that it'll move in, just where the other says that it's going.
fn about_to_clash(fibs_told: Int) -> Race {
  var race = race_with([(:on(:outer(3)), fibs_told), (:on(:inner(1)), 0)])
  race.drivers[0].signal = :move_in
  race.drivers[1].signal = :stay
  race
}

test "a robot may swerve from a clash, but only while it has a fib" {
  expect pick_move(about_to_clash(1), 0, :zoo, 6) is :stay
  expect pick_move(about_to_clash(1), 0, :zoo, 1) is :move_in
  expect pick_move(about_to_clash(2), 0, :zoo, 6) is :move_in
}

test "a robot may fib to cut off a rival who signals for the outer lane" {
  var race = about_to_clash(0)
  race.drivers[1].signal = :move_out
  expect pick_move(race, 0, :zoo, 6) is :stay and pick_move(race, 0, :zoo, 1) is :move_in
}

test "a robot that's beside its exit always takes it" {
  var race = race_with([(:on(:outer(12)), 0)])
  roll = each(1..=6)
  race.drivers[0].signal = pick_signal(race, 0, :zoo, roll)
  expect pick_move(race, 0, :zoo, roll) is :move_out
}
