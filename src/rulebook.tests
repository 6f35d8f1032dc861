// These tests break each of the rulebook's rules for a race on purpose. The mutations never do, so
// nothing else would notice if a rule were weakened or removed.
import server/private_rows { Private }
import ../share/cars { Paint, Place }
import ../share/roundabout { Exit, Space }
import ../share/traffic { Outcome, Turn }
import ./helpers/changes {
  broken_by, broken_in_race, call_rule, call_truck, choosing, in_lobby, new_code, on_the_road, seal,
  start,
}
import ./playing { Choice, play_round }
import ./race { Driver }
import ./state { empty_state, take_back_exit }

// ## The lobby and the start

test "nobody takes over as the host" {
  expect broken_in_race(each("ann", "bo"), in_lobby(), race => { race.host_id = "bo" })
    .contains("whoever opened it")
}

test "people enter themselves, and only the host removes others or adds robots" {
  rule = "people enter themselves"
  cy = Driver { user_id: "cy", name: "Cy", paint: :white }
  robot = Driver { user_id: none, name: "Hubcap", paint: :white }
  expect broken_in_race("cy", in_lobby(), race => race.drivers.push(cy)) == ""
  expect broken_in_race("ann", in_lobby(), race => race.drivers.push(cy)).contains(rule)
  expect broken_in_race("ann", in_lobby(), race => race.drivers.push(robot)) == ""
  expect broken_in_race("bo", in_lobby(), race => race.drivers.push(robot)).contains(rule)
  expect broken_in_race("cy", in_lobby(), race => race.drivers.truncate(1)).contains(rule)
  expect broken_in_race(each("ann", "bo"), in_lobby(), race => race.drivers.truncate(1)) == ""
}

test "a new race's code is too long to guess" {
  var race = in_lobby().races.get("R") else never
  race.drivers.truncate(1)
  expect broken_by("ann", empty_state(), db => db.races.insert(new_code.first_bytes(11), race))
    .contains("too long to guess")
}

test "a race opens with nobody in it but its host, and only they call it off" {
  var race = in_lobby().races.get("R") else never
  expect broken_by("ann", empty_state(), db => db.races.insert(new_code, race))
    .contains("but its host")
  race.drivers.truncate(1)
  expect broken_by("ann", empty_state(), db => db.races.insert(new_code, race)) == ""

  expect broken_by("bo", in_lobby(), db => db.races.remove("R")).contains("calls a race off")
  expect broken_by("ann", in_lobby(), db => db.races.remove("R")) == ""
}

test "only the host starts the race, and not alone" {
  rule = "only the host starts"
  expect broken_by("ann", in_lobby(), start) == ""
  expect broken_by("bo", in_lobby(), start).contains(rule)
  alone = broken_in_race("ann", in_lobby(), race => {
    race.drivers.truncate(1)
    race.has_started = true
  })

  expect alone.contains(rule)
}

test "every car starts on the outer lane, with both of its fibs" {
  (place, fibs_told) = each(
    (Place.on(:inner(6)), 0),
    (Place.home(:zoo), 0),
    (Place.towed, 0),
    (Place.on(:outer(2)), 1),
  )
  broken = broken_by("ann", in_lobby(), db => {
    start(edit db)
    _ = db.races.update("R", race => {
      race.drivers[1] = Driver { ..race.drivers[1], place, fibs_told }
    })
  })

  expect broken.contains("every car starts")
}

test "a race that has started keeps its drivers" {
  rule = "keeps its drivers"
  cy = Driver { user_id: "cy", name: "Cy", paint: :white }
  expect broken_in_race("cy", on_the_road(), race => race.drivers.push(cy)).contains(rule)
  expect broken_in_race("ann", on_the_road(), race => { race.has_started = false }).contains(rule)
  expect broken_by("ann", on_the_road(), db => db.races.remove("R")).contains(rule)
}

test "a car keeps its name and its paint" {
  rule = "keeps its name and its paint"
  caller = each("ann", "bo", "a stranger")
  expect broken_in_race(caller, on_the_road(), race => { race.drivers[1].name = "Ann" })
    .contains(rule)
  expect broken_in_race("bo", on_the_road(), race => { race.drivers[1].paint = :pink })
    .contains(rule)
}

// ## Secrets, signals and choices

test "an exit never changes" {
  nearer = Private("bo", Exit.harbor)
  expect broken_by("bo", on_the_road(), db => db.swap_exit(("R", 1), nearer)).contains("an exit")
}

test "the start deals every car an exit, which belongs to its driver" {
  undealt = broken_by("ann", in_lobby(), db => {
    start(edit db)
    take_back_exit(edit db, "R", 1)
  })

  expect undealt.contains("deals every car")

  rule = "an exit belongs to the driver"
  owner = each("ann", robot_owner)
  misdealt = broken_by("ann", in_lobby(), db => {
    start(edit db)
    db.swap_exit(("R", 1), Private(owner, Exit.zoo))
  })

  expect misdealt.contains(rule)

  spare = Private("bo", Exit.zoo)
  expect broken_by("ann", in_lobby(), db => db.deal("R", 1, spare)).contains(rule)
  expect broken_by("ann", on_the_road(), db => db.deal("R", 2, spare)).contains(rule)
  expect broken_by("ann", on_the_road(), db => db.deal("Q", 1, spare)).contains(rule)
}

test "no signal changes once the choosing has begun" {
  signal = each(none, some(Move.move_in))
  expect broken_in_race("ann", choosing(), race => { race.drivers[0].signal = signal })
    .contains("no signal changes")
}

test "nobody signals or chooses for another person" {
  expect broken_in_race("bo", on_the_road(), race => { race.drivers[1].signal = :stay }) == ""
  expect broken_in_race("ann", on_the_road(), race => { race.drivers[1].signal = :stay })
    .contains("for another person")
  expect broken_in_race("ann", choosing(), race => { race.drivers[1].has_chosen = true })
    .contains("for another person")
}

test "a move belongs to the driver in its seat, and nobody seals one for another person" {
  rule = "a move belongs to the driver"
  expect broken_by("bo", choosing(), db => seal(edit db, 1, "bo", :stay)) == ""
  for owner in ["ann", robot_owner] {
    expect broken_by("bo", choosing(), db => seal(edit db, 1, owner, :stay)).contains(rule)
  }

  for owner in ["ann", "bo", robot_owner] {
    planted = Private(owner, Move.stay)
    expect broken_by("ann", choosing(), db => db.seal("R", 1, 1, planted)).contains(rule)
  }
}

test "a move is sealed exactly when its driver chooses" {
  rule = "sealed exactly when"
  unmarked = Private("bo", Move.stay)
  expect broken_by("bo", choosing(), db => db.seal("R", 1, 1, unmarked)).contains(rule)
  expect broken_in_race("bo", choosing(), race => { race.drivers[1].has_chosen = true })
    .contains(rule)
  ahead = broken_by("bo", choosing(), db => {
    for round in [1, 2] { seal(edit db, 1, "bo", :stay, round) }
  })

  expect ahead.contains(rule)
}

test "a driver who has chosen stays so until the round is played" {
  var before = choosing()
  seal(edit before, 1, "bo", :stay)
  expect broken_in_race("bo", before, race => { race.drivers[1].has_chosen = false })
    .contains("stays so")
}

test "the host can't start the race with a signal given for someone" {
  broken = broken_by("ann", in_lobby(), db => {
    start(edit db)
    _ = db.races.update("R", race => { race.drivers[1].signal = :stay })
  })

  expect broken.contains("a round begins")
}

test "no move is sealed that leaves the road, or is a third fib" {
  rule = "no move is sealed that"
  expect broken_by("ann", choosing(), db => seal(edit db, 0, "ann", :move_out)).contains(rule)

  var before = choosing()
  _ = before.races.update("R", race => {
    race.drivers[0].fibs_told = 1
    race.drivers[1].fibs_told = 2
  })

  expect broken_by("ann", before, db => seal(edit db, 0, "ann", :move_in)) == ""
  expect broken_by("bo", before, db => seal(edit db, 1, "bo", :move_in)).contains(rule)
  expect broken_by("bo", before, db => seal(edit db, 1, "bo", :stay)) == ""
}

test "a sealed move never changes" {
  var before = choosing()
  before.seal("R", 1, 0, Private("ann", Move.stay))
  expect broken_by("ann", before, db => db.swap_move(("R", 1, 0), Private("ann", Move.move_in)))
    .contains("a sealed move")
}

// ## Playing a round

test "a round is played only when every driver has sealed a move, and with those moves" {
  var before = choosing()
  before.seal("R", 1, 0, Private("ann", Move.stay))
  both_stay = List.filled(2, some(Choice { move: :stay, takes_own_exit: false }))
  bos_move = each(none, some(Move.stay), some(Move.move_in))
  if bos_move is some(move) { before.seal("R", 1, 1, Private("bo", move)) }
  broken = broken_in_race("ann", before, race => play_round(edit race, both_stay))
  expect if bos_move == :stay { broken == "" } else { broken.contains("a round is played only") }
}

test "a fib is neither charged for nothing, nor given back" {
  var before = on_the_road()
  _ = before.races.update("R", race => { race.drivers[0].fibs_told = 1 })
  count = each(0, 2)
  expect broken_in_race("ann", before, race => { race.drivers[0].fibs_told = count })
    .contains("costs a fib")
}

test "a driver gets home only by their own exit" {
  (dealt, is_judged_home) = (each(Exit.harbor, Exit.zoo), each(true, false))
  var before = both_sealed(:stay, :move_out)
  before.swap_exit(("R", 1), Private("bo", dealt))
  choices = [
    some(Choice { move: :stay, takes_own_exit: false }),
    some(Choice { move: :move_out, takes_own_exit: is_judged_home }),
  ]

  broken = broken_in_race("bo", before, race => play_round(edit race, choices))
  is_right = is_judged_home == (dealt is :harbor)
  expect if is_right { broken == "" } else { broken.contains("their own exit") }
}

fn both_sealed(anns: Move, bos: Move) -> State {
  var db = choosing()
  seal(edit db, 0, "ann", anns)
  seal(edit db, 1, "bo", bos)
  db
}

// Plays the first round with these moves, and then tampers with the race.
fn broken_in_round(anns: Move, bos: Move, tamper: fn(edit Race)) -> Text {
  broken_in_race("ann", both_sealed(anns, bos), race => {
    play_round(edit race, [anns, bos].map(move => some(Choice { move, takes_own_exit: false })))
    tamper(edit race)
  })
}

// Rewrites what the history says of this seat's first turn.
fn retell(edit race: Race, seat: Int, rewrite: fn(edit Turn)) {
  if edit race.history[0][seat] is some(turn) { rewrite(edit turn) }
}

test "the history is never rewritten, and grows by one round at a time" {
  rule = "the history is never"
  expect broken_in_round(:stay, :stay, race => race.history.push(race.history[0])).contains(rule)

  var before = both_sealed(:stay, :stay)
  both_stay = List.filled(2, some(Choice { move: :stay, takes_own_exit: false }))
  _ = before.races.update("R", race => play_round(edit race, both_stay))
  framed =
    broken_in_race("ann", before, race => retell(edit race, 1, turn => { turn.signal = :move_in }))
  expect framed.contains(rule)
}

test "a car moves only when a round is played" {
  rule = "a car moves only"
  place = each(Place.on(:outer(3)), Place.home(:zoo), Place.wrong_exit(:harbor), Place.parked)
  expect broken_in_race("bo", on_the_road(), race => { race.drivers[1].place = place })
    .contains(rule)

  var before = on_the_road()
  _ = before.races.update("R", race => { race.drivers[1].place = :retired })
  expect broken_in_race("bo", before, race => { race.drivers[1].place = place }).contains(rule)
}

test "a car moves just as the history tells" {
  rule = "just as the history tells"
  expect broken_in_round(:stay, :stay, _ => {}) == ""
  for space in [Space.outer(2), Space.outer(4), Space.inner(2)] {
    expect broken_in_round(:move_in, :stay, race => { race.drivers[1].place = :on(space) })
      .contains(rule)
  }

  // These two have clashed.
  expect broken_in_round(:move_in, :move_in, race => { race.drivers[1].place = :on(:inner(1)) })
    .contains(rule)

  expect broken_in_round(:stay, :stay, race => retell(edit race, 1, turn => {
    turn.signal = :move_in
  })).contains(rule)

  expect broken_in_round(:stay, :move_in, race => retell(edit race, 1, turn => {
    turn.from = :outer(1)
  })).contains(rule)
}

test "a car stalls exactly when it clashes or is blocked" {
  rule = "a car stalls exactly"
  expect broken_in_round(:move_in, :move_in, _ => {}) == ""
  barged = broken_in_round(:move_in, :move_in, race => {
    retell(edit race, 0, turn => { turn.outcome = :moved })
    race.drivers[0].place = :on(:inner(1))
  })

  expect barged.contains(rule)

  excuse = each(Outcome.clashed, Outcome.blocked)
  held_back = broken_in_round(:stay, :stay, race => {
    retell(edit race, 0, turn => { turn.outcome = excuse })
    race.drivers[0].place = :on(:outer(1))
  })

  expect held_back.contains(rule)
}

test "whoever plays a round gets no head start on the next" {
  expect broken_in_round(:stay, :stay, race => { race.drivers[0].signal = :stay })
    .contains("a round begins")
}

test "a result never changes" {
  var before = on_the_road()
  _ = before.races.update("R", race => { race.drivers[1].place = :home(:zoo) })
  expect broken_in_race("ann", before, race => { race.drivers[0].place = :home(:beach) })
    .contains("a result never")
}

// ## Retiring and towing

test "nobody is retired by someone else, or towed before two minutes are up" {
  gone = each(Place.retired, Place.towed)
  expect broken_in_race("ann", on_the_road(), race => { race.drivers[1].place = gone })
    .contains("nobody is retired")
}

// Ann and Bo have signaled. Cy and Di haven't, and Ed signaled and then retired.
fn held_up() -> State {
  var db = choosing()
  _ = db.races.update("R", race => {
    race.drivers += [
      Driver { user_id: "cy", name: "Cy", paint: :white, place: :on(:outer(3)) },
      Driver { user_id: "di", name: "Di", paint: :green, place: :on(:outer(4)) },
      Driver { user_id: "ed", name: "Ed", paint: :pink, place: :retired, signal: :stay },
    ]
  })

  db
}

// Ann called the tow truck this long after the drivers were asked.
fn with_call(take db: State, later: Duration = 1m) -> State {
  _ = db.races.update("R", race => call_truck(edit race, :red, later))
  db
}

fn broken_by_tow(user_id: Str, before: State, seat: Int, later: Duration) -> Text {
  broken_in_race(user_id, before, later, race => { race.drivers[seat].place = :towed })
}

test "a driver is towed only by one whom they've held up for two minutes" {
  (rule, before) = ("or towed but by", with_call(held_up()))
  expect broken_by_tow("bo", before, 2, 2m) == ""
  expect broken_by_tow("bo", before, 2, 2m - 1ms).contains(rule)
  expect broken_by_tow("bo", before, 0, 2m).contains(rule)
  expect broken_by_tow("ed", before, 2, 2m) == ""
  for caller in ["di", "a stranger", ""] {
    expect broken_by_tow(caller, before, 2, 2m).contains(rule)
  }
}

test "a driver is towed only from one minute after the truck was called, until three" {
  (rule, before) = ("after a warning", with_call(held_up(), 10m))
  expect broken_by_tow("bo", held_up(), 2, 11m).contains(rule)
  for later in [11m - 1ms, 13m] { expect broken_by_tow("bo", before, 2, later).contains(rule) }
  for later in [11m, 13m - 1ms] { expect broken_by_tow("bo", before, 2, later) == "" }
}

fn broken_by_call(user_id: Str, before: State, caller: Paint, later: Duration) -> Text {
  broken_in_race(user_id, before, later, race => call_truck(edit race, caller, later))
}

test "the truck is called after a minute, by one who is kept waiting, in their own name" {
  expect broken_by_call("bo", held_up(), :blue, 1m) == ""
  expect broken_by_call("ed", held_up(), :pink, 1m) == ""
  expect broken_by_call("bo", held_up(), :blue, 1m - 1ms).contains(call_rule)
  expect broken_by_call("bo", held_up(), :red, 1m).contains(call_rule)
  expect broken_by_call("di", held_up(), :green, 1m).contains(call_rule)
  expect broken_by_call("a stranger", held_up(), :purple, 1m).contains(call_rule)
}

test "a call isn't backdated, or withdrawn, or replaced until it has lapsed" {
  before = with_call(held_up())
  expect broken_in_race("bo", held_up(), 2m, race => call_truck(edit race, :blue, 1m))
    .contains(call_rule)
  expect broken_in_race(each("ann", "cy"), before, 90s, race => { race.tow_call = none })
    .contains(call_rule)
  expect broken_by_call("bo", before, :blue, 4m - 1ms).contains(call_rule)
  expect broken_by_call("bo", before, :blue, 4m) == ""
}

type Ending = last_signal | round | race

test "a call ends with the last signal, the round or the race" {
  var one_to_go = on_the_road()
  _ = one_to_go.races.update("R", race => { race.drivers[0].signal = :stay })
  (ending, is_kept) = (each(Ending.last_signal, Ending.round, Ending.race), each(true, false))
  before = match ending {
    :last_signal => one_to_go
    :round => both_sealed(:stay, :stay)
    :race => with_place(one_to_go, 0, :retired)
  }

  broken = broken_in_race("bo", with_call(before), 90s, race => {
    match ending {
      :last_signal => race.drivers[1].signal = :stay
      :round => {
        play_round(edit race, List.filled(2, some(Choice { move: :stay, takes_own_exit: false })))
      }
      :race => race.drivers[1].place = :retired
    }

    race.stage_began += 90s
    if not is_kept { race.tow_call = none }
  })

  expect if is_kept { broken.contains(call_rule) } else { broken == "" }
}

fn with_place(take db: State, seat: Int, place: Place) -> State {
  _ = db.races.update("R", race => { race.drivers[seat].place = place })
  db
}

test "once the signals are in, only a driver who has chosen can tow, and only one who hasn't" {
  var before = with_call(held_up())
  _ = before.races.update("R", race => {
    for edit driver in race.drivers { driver.signal = :stay }
  })

  seal(edit before, 0, "ann", :stay)
  seal(edit before, 1, "bo", :stay)
  expect broken_by_tow("bo", before, 2, 2m) == ""
  expect broken_by_tow("bo", before, 0, 2m).contains("or towed but by")
  expect broken_by_tow("di", before, 2, 2m).contains("or towed but by")
}

test "the two minutes begin exactly when the drivers are asked to signal or to choose" {
  (is_last_signal, restarts_clock) = (each(true, false), each(true, false))
  var before = on_the_road()
  if is_last_signal {
    _ = before.races.update("R", race => { race.drivers[0].signal = :stay })
  }

  broken = broken_in_race("bo", before, 1m, race => {
    race.drivers[1].signal = :stay
    if restarts_clock { race.stage_began += 1m }
  })

  expect if restarts_clock == is_last_signal {
    broken == ""
  } else {
    broken.contains("minutes begin")
  }
}

test "the time spent in the lobby doesn't count toward a tow" {
  expect broken_by("ann", in_lobby(), later: 1m, start).contains("minutes begin")
}
