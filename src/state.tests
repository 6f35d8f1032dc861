// These tests break the rules that state.stet gives itself, and its invariants, on purpose. The
// game's rules are broken in rulebook.tests and rulebook_cups.tests.
import ../share/cars { Paint }
import ./helpers/changes {
  add_robots, broken_by, broken_in_race, call_truck, choosing, in_lobby, new_code, on_the_road,
  seal, start,
}
import ./race { Driver, robot_owner }

// Only this module has the rights to do these two things for the other tests.
pub fn empty_state() -> State { State {} }
pub fn take_back_exit(edit db: State, code: Str, seat: Int) { db.exits.remove((code, seat)) }

test "only staff can set someone else's name" {
  expect broken_by("ann", State {}, db => db.names.put("ann", "Ann")) == ""
  expect broken_by("bo", State {}, db => db.names.put("ann", "Ann")).contains("only staff")
  expect broken_by("bo", State {}, Role.staff.rank(), db => db.names.put("ann", "Ann")) == ""
}

test "each new race counts toward its host's limit for the day" {
  rule = "limit for the day"
  var before = State {}, race = in_lobby().races.get("R") else never
  race.drivers.truncate(1)
  (count, later) = (each(499, 500), each(24h - 1ms, 24h))
  for i in 0..count { before.races.insert("{i}", race) }

  backdated = broken_by("ann", before, later: later, db => db.races.insert(new_code, race))
  expect backdated.contains(rule)

  race.opened += later
  broken = broken_by("ann", before, later: later, db => db.races.insert(new_code, race))
  expect if count == 500 and later < 24h { broken.contains(rule) } else { broken == "" }
}

// ## Invariants

test "a race has at most six cars" {
  others: List<Paint> = [:white, :green, :purple, :pink]
  expect broken_in_race("ann", in_lobby(), race => add_robots(edit race, others)) == ""
  expect broken_in_race("ann", in_lobby(), race => add_robots(edit race, others + [:pink]))
    .contains("at most six")
}

test "the host is a driver" {
  expect broken_in_race("ann", in_lobby(), race => { _ = race.drivers.remove(0) })
    == "the host is a driver"
}

test "no two cars have the same driver or the same paint" {
  rule = "no two cars have"
  second_car = Driver { user_id: "bo", name: "Bo", paint: :white }
  expect broken_in_race("bo", in_lobby(), race => race.drivers.push(second_car)).contains(rule)
  expect broken_in_race("ann", in_lobby(), race => add_robots(edit race, [:blue])).contains(rule)
}

test "nobody moves, signals, chooses or fibs before the start" {
  bo = Driver { user_id: "bo", name: "Bo", paint: :blue }
  early = each(
    Driver { ..bo, place: :on(:inner(5)) },
    Driver { ..bo, signal: :stay },
    Driver { ..bo, has_chosen: true },
    Driver { ..bo, fibs_told: 1 },
  )

  expect broken_in_race("ann", in_lobby(), race => { race.drivers[1] = early })
    .contains("before the start")
}

test "every signal follows the road" {
  expect broken_in_race("bo", on_the_road(), race => { race.drivers[1].signal = :move_out }) == ""
  expect broken_in_race("ann", on_the_road(), race => { race.drivers[0].signal = :move_out })
    == "every signal follows the road"
}

test "nobody chooses until the last signal is in" {
  var before = on_the_road()
  _ = before.races.update("R", race => { race.drivers[1].signal = :stay })
  expect broken_by("bo", before, db => seal(edit db, 1, "bo", :stay)).contains("the last signal")
}

test "a race that's under way waits for a person, and never for a robot" {
  rule = "waits for a person"
  var one_to_go = choosing()
  seal(edit one_to_go, 0, "ann", :stay)
  expect broken_by("bo", one_to_go, db => seal(edit db, 1, "bo", :stay)).contains(rule)

  var with_robot = in_lobby()
  _ = with_robot.races.update("R", race => { race.drivers[1].user_id = none })
  unsignaled = broken_by("ann", with_robot, db => {
    start(edit db)
    db.swap_exit(("R", 1), Private(robot_owner, Exit.zoo))
  })

  expect unsignaled.contains(rule)
}

test "two cars are never on the same space" {
  expect broken_in_race("ann", on_the_road(), race => { race.drivers[0].place = :on(:outer(2)) })
    .contains("a car moves only")

  stacked = broken_by("ann", in_lobby(), db => {
    start(edit db)
    _ = db.races.update("R", race => { race.drivers[0].place = :on(:outer(2)) })
  })

  expect stacked.contains("same space")
}

test "a race doesn't open with the truck already called" {
  var race = in_lobby().races.get("R") else never
  race.drivers.truncate(1)
  call_truck(edit race, :red, 1m)
  expect broken_by("ann", State {}, db => db.races.insert(new_code, race))
    .contains("a minute or more into a turn")
}
