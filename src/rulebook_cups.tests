// These tests break each of the rulebook's rules for cups and points, as rulebook.tests does for
// races.
import server/private_rows { Private }
import ../share/cars { Paint }
import ../share/lengths { Length }
import ../share/roundabout { Exit }
import ./cup { Cup, RollCall }
import ./helpers/changes {
  add_robots, broken_by, broken_in_race, call_rule, call_truck, in_lobby, new_code, on_the_road,
}
import ./race { Driver, Race }
import ./scoring { Score }
import ./state { State, empty_state, take_back_exit }

fn pick(edit db: State, length: Length) { db.cups.put("R", Cup { length, races: ["R"] }) }

test "only the host picks a cup, and it's fixed at the start" {
  rule = "only the host picks a cup"
  expect broken_by("ann", in_lobby(), db => pick(edit db, :three)) == ""
  expect broken_by("bo", in_lobby(), db => pick(edit db, :three)).contains(rule)
  expect broken_by("ann", on_the_road(), db => pick(edit db, :three)).contains(rule)
  expect broken_by("ann", empty_state(), db => pick(edit db, :three)).contains(rule)
  head_start = Cup { length: :three, races: ["Q", "R"] }
  expect broken_by("ann", in_lobby(), db => db.cups.put("R", head_start)).contains(rule)

  var before = on_the_road()
  pick(edit before, :three)
  expect broken_by("ann", before, db => pick(edit db, :five)).contains(rule)
  expect broken_by("ann", before, db => db.cups.remove("R")).contains(rule)
}

const cy_driver = Driver { user_id: "cy", name: "Cy", paint: :white }

// Ann, Bo and Cy have all retired from "R", the first of three races. These of them are ready.
fn between_races(ready: List<Text>) -> State {
  var db = on_the_road()
  _ = db.races.update("R", race => {
    race.drivers.push(cy_driver)
    for edit driver in race.drivers { driver.place = :retired }
  })

  roll_call = if ready.is_empty() { none } else { some(RollCall { began: Moment.epoch(), ready }) }
  db.cups.put("R", Cup { length: :three, races: ["R"], roll_call })
  db
}

fn broken_by_roll_call(user_id: Str, before: State, began: Duration, ready: List<Text>) -> Text {
  broken_by(user_id, before, later: 20s, db => {
    _ = db.cups.update("R", cup => {
      cup.roll_call = RollCall { began: Moment.epoch() + began, ready }
    })
  })
}

test "a cup moves on only between its races, and only by its field" {
  rule = "only between its races"
  expect broken_by_roll_call("di", between_races([]), 20s, ["di"]).contains(rule)

  var under_way = on_the_road(), over = between_races([])
  pick(edit under_way, :three)
  expect broken_by_roll_call("bo", under_way, 20s, ["bo"]).contains(rule)
  _ = over.cups.update("R", cup => { cup.races = ["P", "Q", "R"] })
  expect broken_by_roll_call("bo", over, 20s, ["bo"]).contains(rule)
}

test "people say Ready for themselves, for good, and the first of them starts the countdown" {
  (rule, nobody, bo) = ("say Ready for themselves", between_races([]), between_races(["bo"]))
  expect broken_by_roll_call("bo", nobody, 20s, ["bo"]) == ""
  expect broken_by_roll_call("bo", nobody, 0s, ["bo"]).contains(rule)
  expect broken_by_roll_call("bo", nobody, 20s, []).contains(rule)
  expect broken_by_roll_call("ann", nobody, 20s, ["ann", "bo"]).contains(rule)
  expect broken_by_roll_call("cy", bo, 0s, ["bo", "cy"]) == ""
  expect broken_by_roll_call("cy", bo, 20s, ["bo", "cy"]).contains(rule)
  expect broken_by_roll_call("cy", bo, 0s, ["cy"]).contains(rule)
  expect broken_by("bo", bo, db => pick(edit db, :three)).contains(rule)
}

// Starts the cup's second race, with those in these seats of the first.
fn start_second(edit db: State, seats: [Int], later: Duration) {
  first = db.races.get("R") else never
  var race = Race { ..first, drivers: [], first_of_cup: "R" }
  (race.opened, race.stage_began) = (Moment.epoch() + later, Moment.epoch() + later)
  for place, seat in seats {
    race.drivers.push(Driver { ..first.drivers[seat], place: :on(:outer(place + 1)) })
    db.deal(new_code, place, Private(first.drivers[seat].owner(), Exit.zoo))
  }

  db.races.insert(new_code, race)
  db.cups.put("R", Cup { length: :three, races: ["R", new_code] })
}

// Cy, who is the last to be ready, starts the second race and tampers with the tables.
fn broken_in_second(tamper: fn(edit State)) -> Text {
  broken_by("cy", between_races(["ann", "bo"]), later: 20s, db => {
    start_second(edit db, [0, 1, 2], 20s)
    tamper(edit db)
  })
}

fn broken_in_second_race(tamper: fn(edit Race)) -> Text {
  broken_in_second(db => { _ = db.races.update(new_code, race => tamper(edit race)) })
}

test "someone who is sitting out may call the truck and tow, on the same terms as a driver" {
  var sitting_out = between_races(["bo", "cy"])
  start_second(edit sitting_out, [1, 2], 0s)
  (caller, paint, later, is_fair) = each(
    ("ann", Paint.red, 1m, true),
    ("ann", Paint.red, 1m - 1ms, false),
    ("ann", Paint.blue, 1m, false),
    ("bo", Paint.blue, 1m, false),  // The race is waiting for him.
    ("di", Paint.red, 1m, false),
  )

  called = broken_by(caller, sitting_out, later: later, db => {
    _ = db.races.update(new_code, race => call_truck(edit race, paint, later))
  })

  expect if is_fair { called == "" } else { called.contains(call_rule) }

  _ = sitting_out.races.update(new_code, race => call_truck(edit race, :red, 1m))
  towed = broken_by(caller, sitting_out, later: later + 1m, db => {
    _ = db.races.update(new_code, race => { race.drivers[1].place = :towed })
  })

  expect if caller == "ann" and later == 1m {
    towed == ""
  } else {
    towed.contains("or towed but by")
  }
}

test "a cup keeps its races, and gains one new race at a time" {
  expect broken_in_second(_ => {}) == ""
  races: List<Text> = each([new_code], ["R", "R"], ["R", "Q"], ["R", "R", new_code])
  expect broken_in_second(db => db.cups.put("R", Cup { length: :three, races }))
    .contains("keeps its races")
}

test "a Ready doesn't carry over to the race after" {
  stale = RollCall { began: Moment.epoch(), ready: ["cy"] }
  expect broken_in_second(db => {
    _ = db.cups.update("R", cup => { cup.roll_call = stale })
  }).contains("say Ready for themselves")
}

test "a later race has just the field, with their own names and paints, once they're ready" {
  rule = "has those who are ready"
  expect broken_by("cy", between_races(["ann"]), db => start_second(edit db, [0, 1, 2], 0s))
    .contains(rule)
  expect broken_in_second_race(race => { race.drivers[1].name = "Ann" }).contains(rule)
  expect broken_in_second_race(race => { race.drivers[1].paint = :pink }).contains(rule)
  expect broken_in_second_race(race => add_robots(edit race, [:pink])).contains(rule)
  expect broken_in_second_race(race => { race.host_id = "cy" }).contains(rule)
}

test "a later race is its cup's next, and starts as any race does" {
  rule = "starts as any race does"
  expect broken_in_second(db => { db.cups = between_races(["ann", "bo"]).cups }).contains(rule)
  expect broken_in_second(db => take_back_exit(edit db, new_code, 1)).contains(rule)
  expect broken_in_second_race(race => { race.drivers[1].fibs_told = 1 }).contains(rule)
  expect broken_in_second_race(race => { race.drivers[1].signal = :stay }).contains(rule)
  expect broken_in_second_race(race => { race.drivers[2].place = :on(:inner(5)) }).contains(rule)
  expect broken_in_second_race(race => { race.stage_began = Moment.epoch() }).contains(rule)
  expect broken_in_race("ann", in_lobby(), race => { race.first_of_cup = "Q" })
    .contains("neither changes")
}

fn broken_by_start(user_id: Str, ready: List<Text>, seats: [Int], later: Duration) -> Text {
  broken_by(user_id, between_races(ready), later: later, db => start_second(edit db, seats, later))
}

test "only someone who isn't ready is left out, by one who is, and only after the countdown" {
  rule = "leaves nobody out until"
  expect broken_by_start("cy", ["bo", "cy"], [1, 2], 1m) == ""
  expect broken_by_start("cy", ["bo", "cy"], [1, 2], 1m - 1ms).contains(rule)
  expect broken_by_start("cy", ["bo"], [1, 2], 1m).contains(rule)
  expect broken_by_start("cy", ["ann", "bo", "cy"], [1, 2], 1m).contains(rule)
  expect broken_by_start("cy", ["cy"], [2], 1m).contains("not alone")
}

fn broken_by_ending(user_id: Str, before: State, later: Duration) -> Text {
  broken_by(user_id, before, later: later, db => {
    _ = db.cups.update("R", cup => { cup.ended_early = Moment.epoch() + later })
  })
}

test "a cup is ended early only by its one ready car, after the countdown, and stays ended" {
  rule = "ended early only"
  var before = between_races(["bo"])
  expect broken_by_ending("bo", before, 1m) == ""
  expect broken_by_ending("bo", before, 1m - 1ms).contains(rule)
  expect broken_by_ending("ann", before, 1m).contains(rule)
  expect broken_by_ending("bo", between_races(["bo", "cy"]), 1m).contains(rule)

  var with_robot = copy before
  _ = with_robot.races.update("R", race => { race.drivers[2].user_id = none })
  expect broken_by_ending("bo", with_robot, 1m).contains(rule)

  _ = before.cups.update("R", cup => { cup.ended_early = Moment.epoch() })
  expect broken_by_roll_call("cy", before, 0s, ["bo", "cy"]).contains("only between its races")
}

// Ann, who is the last person on the road, retires and saves these points. Bo's car is a robot.
fn broken_by_scores(is_cup: Bool, is_over: Bool, scores: List<Score>?) -> Text {
  var before = on_the_road()
  _ = before.races.update("R", race => {
    race.drivers[1] = Driver { ..race.drivers[1], user_id: none, signal: :stay }
  })

  if is_cup { pick(edit before, :three) }
  broken_by("ann", before, db => {
    if is_over {
      _ = db.races.update("R", race => { race.drivers[0].place = :retired })
    }

    if scores is some(saved) { db.scores.insert("R", saved) }
  })
}

const anns_score = Score { paint: :red, finish: :out, position: 2, is_winner: false, points: 0 }

const bos_score = Score {
  ..anns_score,
  paint: :blue,
  finish: :on_road(7, 0),
  position: 1,
  points: 1,
}

test "a cup's race is scored as it ends, and no other race is" {
  (rule, scores) = ("scores just what", [anns_score, bos_score])
  expect broken_by_scores(true, true, scores) == ""
  expect broken_by_scores(true, true, none).contains("scored as it ends")
  expect broken_by_scores(false, true, none) == ""
  expect broken_by_scores(false, true, scores).contains(rule)

  so_far = [
    Score { ..bos_score, paint: :red, finish: :on_road(9, 0), position: 2, points: 0 },
    bos_score,
  ]
  expect broken_by_scores(true, false, so_far).contains(rule)
}

test "a car scores just what its race gave it" {
  wrong = each(
    Score { ..bos_score, points: 2 },
    Score { ..bos_score, is_winner: true, points: 3 },
    Score { ..bos_score, position: 2 },
    Score { ..bos_score, paint: :red },
    Score { ..bos_score, finish: :on_road(6, 0) },
    Score { ..bos_score, finish: :on_road(7, 1) },
    Score { ..bos_score, finish: :home(0) },
  )

  expect broken_by_scores(true, true, [anns_score, wrong]).contains("scores just what")
  expect broken_by_scores(true, true, [Score { ..anns_score, position: 1 }])
    .contains("scores just what")
}

test "points never change" {
  var before = between_races([])
  before.scores.insert("R", [anns_score])
  expect broken_by("ann", before, db => db.scores.put("R", [bos_score])) == "points never change"
  expect broken_by("ann", before, db => db.scores.remove("R")) == "points never change"
}
