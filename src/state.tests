// These tests break each rule in `State.rules` on purpose. The mutations never do, so nothing else
// would notice if a rule were weakened or removed.
import ../share/cars { Paint, Place }
import ../share/lengths { Length }
import ../share/roundabout { Move, Space }
import ../share/traffic { Outcome, Turn }
import ./cup { RollCall }
import ./playing { Choice, play_round }
import ./race { Driver, TowCall, robot_owner }

// Returns the name of the rule that stops `user_id` from making this edit, or "" if none does.
fn broken_by(
  user_id: Str,
  before: State,
  role: Int = 0,
  later: Duration = 0s,
  make_edit: fn(edit State),
) -> Text {
  var after = copy before, tx = saved_state.fake_tx(user_id, Moment.epoch() + later, role)
  make_edit(edit after)
  saved_state.run_rules(before, after, edit tx)
  if tx.broken_rule is some(rule) { "{rule.text()}" } else { "" }
}

// The same, for an edit of the race "R".
fn broken_in_race(
  user_id: Str,
  before: State,
  later: Duration = 0s,
  make_edit: fn(edit Race),
) -> Text {
  broken_by(user_id, before, later: later, db => {
    _ = db.races.update("R", race => make_edit(edit race))
  })
}

// Ann is the host of the race "R", and Bo has joined it.
fn in_lobby() -> State {
  var db = State {}
  ann = Driver { user_id: "ann", name: "Ann", paint: :red }
  bo = Driver { user_id: "bo", name: "Bo", paint: :blue }
  opened = Moment.epoch()
  db.races.insert("R", Race { host_id: "ann", opened, drivers: [ann, bo], waiting_since: opened })
  db
}

// Ann starts right behind Bo, who is beside the Harbor but wants the Zoo.
fn start(edit db: State) {
  _ = db.races.update("R", race => {
    race.has_started = true
    race.drivers[0].place = :on(:outer(1))
    race.drivers[1].place = :on(:outer(2))
  })

  db.exits.insert(("R", 0), Private("ann", Exit.beach))
  db.exits.insert(("R", 1), Private("bo", Exit.zoo))
}

fn on_the_road() -> State {
  var db = in_lobby()
  start(edit db)
  db
}

// Both have signaled that they'll stay in lane.
fn choosing() -> State {
  var db = on_the_road()
  _ = db.races.update("R", race => {
    for edit driver in race.drivers { driver.signal = :stay }
  })

  db
}

// Marks the driver in this seat as having chosen, and seals their move under `owner`.
fn seal(edit db: State, seat: Int, owner: Str, move: Move, round: Int = 1) {
  _ = db.races.update("R", race => { race.drivers[seat].has_chosen = true })
  db.moves.insert(("R", round, seat), Private(owner, move))
}

test "only staff can set someone else's name" {
  expect broken_by("ann", State {}, db => db.names.put("ann", "Ann")) == ""
  expect broken_by("bo", State {}, db => db.names.put("ann", "Ann")).contains("only staff")
  expect broken_by("bo", State {}, Role.staff.rank(), db => db.names.put("ann", "Ann")) == ""
}

test "nobody takes over as the host" {
  expect broken_in_race(each("ann", "bo"), in_lobby(), race => { race.host_id = "bo" })
    .contains("whoever opened it")
}

test "people enter themselves, and only the host removes others or adds robots" {
  rule = "people enter themselves"
  cy = Driver { user_id: "cy", name: "Cy", paint: :white }
  robot = Driver { user_id: none, name: "Hubcap", paint: :white }
  expect broken_in_race("cy", in_lobby(), race => race.drivers.push(cy)) == ""
  expect broken_in_race("ann", in_lobby(), race => race.drivers.push(cy)).contains(rule)
  expect broken_in_race("ann", in_lobby(), race => race.drivers.push(robot)) == ""
  expect broken_in_race("bo", in_lobby(), race => race.drivers.push(robot)).contains(rule)
  expect broken_in_race("cy", in_lobby(), race => race.drivers.truncate(1)).contains(rule)
  expect broken_in_race(each("ann", "bo"), in_lobby(), race => race.drivers.truncate(1)) == ""
}

const new_code = "BCDFGHJKMNPQ"

test "a new race's code is too long to guess" {
  var race = in_lobby().races.get("R") else never
  race.drivers.truncate(1)
  expect broken_by("ann", State {}, db => db.races.insert(new_code.first_bytes(11), race))
    .contains("too long to guess")
}

test "each new race counts toward its host's limit for the day" {
  rule = "limit for the day"
  var before = State {}, race = in_lobby().races.get("R") else never
  race.drivers.truncate(1)
  (count, later) = (each(499, 500), each(24h - 1ms, 24h))
  for i in 0..count { before.races.insert("{i}", race) }

  backdated = broken_by("ann", before, later: later, db => db.races.insert(new_code, race))
  expect backdated.contains(rule)

  race.opened += later
  broken = broken_by("ann", before, later: later, db => db.races.insert(new_code, race))
  expect if count == 500 and later < 24h { broken.contains(rule) } else { broken == "" }
}

test "a race opens with nobody in it but its host, and only they call it off" {
  var race = in_lobby().races.get("R") else never
  expect broken_by("ann", State {}, db => db.races.insert(new_code, race)).contains("but its host")
  race.drivers.truncate(1)
  expect broken_by("ann", State {}, db => db.races.insert(new_code, race)) == ""

  expect broken_by("bo", in_lobby(), db => db.races.remove("R")).contains("calls a race off")
  expect broken_by("ann", in_lobby(), db => db.races.remove("R")) == ""
}

fn add_robots(edit race: Race, paints: [Paint]) {
  for paint in paints {
    race.drivers.push(Driver { user_id: none, name: "Robot", paint })
  }
}

test "a race has at most six cars" {
  others: List<Paint> = [:white, :green, :purple, :pink]
  expect broken_in_race("ann", in_lobby(), race => add_robots(edit race, others)) == ""
  expect broken_in_race("ann", in_lobby(), race => add_robots(edit race, others + [:pink]))
    .contains("at most six")
}

test "the host is a driver" {
  expect broken_in_race("ann", in_lobby(), race => { _ = race.drivers.remove(0) })
    == "the host is a driver"
}

test "no two cars have the same driver or the same paint" {
  rule = "no two cars have"
  second_car = Driver { user_id: "bo", name: "Bo", paint: :white }
  expect broken_in_race("bo", in_lobby(), race => race.drivers.push(second_car)).contains(rule)
  expect broken_in_race("ann", in_lobby(), race => add_robots(edit race, [:blue])).contains(rule)
}

test "nobody moves, signals, chooses or fibs before the start" {
  bo = Driver { user_id: "bo", name: "Bo", paint: :blue }
  early = each(
    Driver { ..bo, place: :on(:inner(5)) },
    Driver { ..bo, signal: :stay },
    Driver { ..bo, has_chosen: true },
    Driver { ..bo, fibs_told: 1 },
  )

  expect broken_in_race("ann", in_lobby(), race => { race.drivers[1] = early })
    .contains("before the start")
}

test "only the host starts the race, and not alone" {
  rule = "only the host starts"
  expect broken_by("ann", in_lobby(), start) == ""
  expect broken_by("bo", in_lobby(), start).contains(rule)
  alone = broken_in_race("ann", in_lobby(), race => {
    race.drivers.truncate(1)
    race.has_started = true
  })

  expect alone.contains(rule)
}

test "every car starts on the outer lane, with both of its fibs" {
  (place, fibs_told) = each(
    (Place.on(:inner(6)), 0),
    (Place.home(:zoo), 0),
    (Place.towed, 0),
    (Place.on(:outer(2)), 1),
  )
  broken = broken_by("ann", in_lobby(), db => {
    start(edit db)
    _ = db.races.update("R", race => {
      race.drivers[1] = Driver { ..race.drivers[1], place, fibs_told }
    })
  })

  expect broken.contains("every car starts")
}

test "a race that has started keeps its drivers" {
  rule = "keeps its drivers"
  cy = Driver { user_id: "cy", name: "Cy", paint: :white }
  expect broken_in_race("cy", on_the_road(), race => race.drivers.push(cy)).contains(rule)
  expect broken_in_race("ann", on_the_road(), race => { race.has_started = false }).contains(rule)
  expect broken_by("ann", on_the_road(), db => db.races.remove("R")).contains(rule)
}

test "a car keeps its name and its paint" {
  rule = "keeps its name and its paint"
  caller = each("ann", "bo", "a stranger")
  expect broken_in_race(caller, on_the_road(), race => { race.drivers[1].name = "Ann" })
    .contains(rule)
  expect broken_in_race("bo", on_the_road(), race => { race.drivers[1].paint = :pink })
    .contains(rule)
}

test "every signal follows the road" {
  expect broken_in_race("bo", on_the_road(), race => { race.drivers[1].signal = :move_out }) == ""
  expect broken_in_race("ann", on_the_road(), race => { race.drivers[0].signal = :move_out })
    == "every signal follows the road"
}

test "an exit never changes" {
  nearer = Private("bo", Exit.harbor)
  expect broken_by("bo", on_the_road(), db => db.exits.put(("R", 1), nearer)).contains("an exit")
}

test "the start deals every car an exit, which belongs to its driver" {
  undealt = broken_by("ann", in_lobby(), db => {
    start(edit db)
    db.exits.remove(("R", 1))
  })

  expect undealt.contains("deals every car")

  rule = "an exit belongs to the driver"
  owner = each("ann", robot_owner)
  misdealt = broken_by("ann", in_lobby(), db => {
    start(edit db)
    db.exits.put(("R", 1), Private(owner, Exit.zoo))
  })

  expect misdealt.contains(rule)

  spare = Private("bo", Exit.zoo)
  expect broken_by("ann", in_lobby(), db => db.exits.insert(("R", 1), spare)).contains(rule)
  expect broken_by("ann", on_the_road(), db => db.exits.insert(("R", 2), spare)).contains(rule)
  expect broken_by("ann", on_the_road(), db => db.exits.insert(("Q", 1), spare)).contains(rule)
}

test "no signal changes once the choosing has begun" {
  signal = each(none, some(Move.move_in))
  expect broken_in_race("ann", choosing(), race => { race.drivers[0].signal = signal })
    .contains("no signal changes")
}

test "nobody signals or chooses for another person" {
  expect broken_in_race("bo", on_the_road(), race => { race.drivers[1].signal = :stay }) == ""
  expect broken_in_race("ann", on_the_road(), race => { race.drivers[1].signal = :stay })
    .contains("for another person")
  expect broken_in_race("ann", choosing(), race => { race.drivers[1].has_chosen = true })
    .contains("for another person")
}

test "a move belongs to the driver in its seat, and nobody seals one for another person" {
  rule = "a move belongs to the driver"
  expect broken_by("bo", choosing(), db => seal(edit db, 1, "bo", :stay)) == ""
  for owner in ["ann", robot_owner] {
    expect broken_by("bo", choosing(), db => seal(edit db, 1, owner, :stay)).contains(rule)
  }

  for owner in ["ann", "bo", robot_owner] {
    planted = Private(owner, Move.stay)
    expect broken_by("ann", choosing(), db => db.moves.insert(("R", 1, 1), planted)).contains(rule)
  }
}

test "a move is sealed exactly when its driver chooses" {
  rule = "sealed exactly when"
  unmarked = Private("bo", Move.stay)
  expect broken_by("bo", choosing(), db => db.moves.insert(("R", 1, 1), unmarked)).contains(rule)
  expect broken_in_race("bo", choosing(), race => { race.drivers[1].has_chosen = true })
    .contains(rule)
  ahead = broken_by("bo", choosing(), db => {
    for round in [1, 2] { seal(edit db, 1, "bo", :stay, round) }
  })

  expect ahead.contains(rule)
}

test "nobody chooses until the last signal is in" {
  var before = on_the_road()
  _ = before.races.update("R", race => { race.drivers[1].signal = :stay })
  expect broken_by("bo", before, db => seal(edit db, 1, "bo", :stay)).contains("the last signal")
}

test "a driver who has chosen stays so until the round is played" {
  var before = choosing()
  seal(edit before, 1, "bo", :stay)
  expect broken_in_race("bo", before, race => { race.drivers[1].has_chosen = false })
    .contains("stays so")
}

test "the host can't start the race with a signal given for someone" {
  broken = broken_by("ann", in_lobby(), db => {
    start(edit db)
    _ = db.races.update("R", race => { race.drivers[1].signal = :stay })
  })

  expect broken.contains("a round begins")
}

test "no move is sealed that leaves the road, or is a third fib" {
  rule = "no move is sealed that"
  expect broken_by("ann", choosing(), db => seal(edit db, 0, "ann", :move_out)).contains(rule)

  var before = choosing()
  _ = before.races.update("R", race => {
    race.drivers[0].fibs_told = 1
    race.drivers[1].fibs_told = 2
  })

  expect broken_by("ann", before, db => seal(edit db, 0, "ann", :move_in)) == ""
  expect broken_by("bo", before, db => seal(edit db, 1, "bo", :move_in)).contains(rule)
  expect broken_by("bo", before, db => seal(edit db, 1, "bo", :stay)) == ""
}

test "a sealed move never changes" {
  var before = choosing()
  before.moves.insert(("R", 1, 0), Private("ann", Move.stay))
  expect broken_by("ann", before, db => db.moves.put(("R", 1, 0), Private("ann", Move.move_in)))
    .contains("a sealed move")
}

test "a round is played only when every driver has sealed a move, and with those moves" {
  var before = choosing()
  before.moves.insert(("R", 1, 0), Private("ann", Move.stay))
  both_stay = List.filled(2, some(Choice { move: :stay, takes_own_exit: false }))
  bos_move = each(none, some(Move.stay), some(Move.move_in))
  if bos_move is some(move) { before.moves.insert(("R", 1, 1), Private("bo", move)) }
  broken = broken_in_race("ann", before, race => play_round(edit race, both_stay))
  expect if bos_move == :stay { broken == "" } else { broken.contains("a round is played only") }
}

test "a fib is neither charged for nothing, nor given back" {
  var before = on_the_road()
  _ = before.races.update("R", race => { race.drivers[0].fibs_told = 1 })
  count = each(0, 2)
  expect broken_in_race("ann", before, race => { race.drivers[0].fibs_told = count })
    .contains("costs a fib")
}

test "two cars are never on the same space" {
  expect broken_in_race("ann", on_the_road(), race => { race.drivers[0].place = :on(:outer(2)) })
    .contains("a car moves only")

  stacked = broken_by("ann", in_lobby(), db => {
    start(edit db)
    _ = db.races.update("R", race => { race.drivers[0].place = :on(:outer(2)) })
  })

  expect stacked.contains("same space")
}

test "a driver gets home only by their own exit" {
  (dealt, is_judged_home) = (each(Exit.harbor, Exit.zoo), each(true, false))
  var before = both_sealed(:stay, :move_out)
  before.exits.put(("R", 1), Private("bo", dealt))
  choices = [
    some(Choice { move: :stay, takes_own_exit: false }),
    some(Choice { move: :move_out, takes_own_exit: is_judged_home }),
  ]

  broken = broken_in_race("bo", before, race => play_round(edit race, choices))
  is_right = is_judged_home == (dealt is :harbor)
  expect if is_right { broken == "" } else { broken.contains("their own exit") }
}

fn both_sealed(anns: Move, bos: Move) -> State {
  var db = choosing()
  seal(edit db, 0, "ann", anns)
  seal(edit db, 1, "bo", bos)
  db
}

// Plays the first round with these moves, and then tampers with the race.
fn broken_in_round(anns: Move, bos: Move, tamper: fn(edit Race)) -> Text {
  broken_in_race("ann", both_sealed(anns, bos), race => {
    play_round(edit race, [anns, bos].map(move => some(Choice { move, takes_own_exit: false })))
    tamper(edit race)
  })
}

// Rewrites what the history says of this seat's first turn.
fn retell(edit race: Race, seat: Int, rewrite: fn(edit Turn)) {
  if edit race.history[0][seat] is some(turn) { rewrite(edit turn) }
}

test "the history is never rewritten, and grows by one round at a time" {
  rule = "the history is never"
  expect broken_in_round(:stay, :stay, race => race.history.push(race.history[0])).contains(rule)

  var before = both_sealed(:stay, :stay)
  both_stay = List.filled(2, some(Choice { move: :stay, takes_own_exit: false }))
  _ = before.races.update("R", race => play_round(edit race, both_stay))
  framed =
    broken_in_race("ann", before, race => retell(edit race, 1, turn => { turn.signal = :move_in }))
  expect framed.contains(rule)
}

test "a car moves only when a round is played" {
  rule = "a car moves only"
  place = each(Place.on(:outer(3)), Place.home(:zoo), Place.wrong_exit(:harbor), Place.parked)
  expect broken_in_race("bo", on_the_road(), race => { race.drivers[1].place = place })
    .contains(rule)

  var before = on_the_road()
  _ = before.races.update("R", race => { race.drivers[1].place = :retired })
  expect broken_in_race("bo", before, race => { race.drivers[1].place = place }).contains(rule)
}

test "a car moves just as the history tells" {
  rule = "just as the history tells"
  expect broken_in_round(:stay, :stay, _ => {}) == ""
  for space in [Space.outer(2), Space.outer(4), Space.inner(2)] {
    expect broken_in_round(:move_in, :stay, race => { race.drivers[1].place = :on(space) })
      .contains(rule)
  }

  // These two have clashed.
  expect broken_in_round(:move_in, :move_in, race => { race.drivers[1].place = :on(:inner(1)) })
    .contains(rule)

  expect broken_in_round(:stay, :stay, race => retell(edit race, 1, turn => {
    turn.signal = :move_in
  })).contains(rule)

  expect broken_in_round(:stay, :move_in, race => retell(edit race, 1, turn => {
    turn.from = :outer(1)
  })).contains(rule)
}

test "a car stalls exactly when it clashes or is blocked" {
  rule = "a car stalls exactly"
  expect broken_in_round(:move_in, :move_in, _ => {}) == ""
  barged = broken_in_round(:move_in, :move_in, race => {
    retell(edit race, 0, turn => { turn.outcome = :moved })
    race.drivers[0].place = :on(:inner(1))
  })

  expect barged.contains(rule)

  excuse = each(Outcome.clashed, Outcome.blocked)
  held_back = broken_in_round(:stay, :stay, race => {
    retell(edit race, 0, turn => { turn.outcome = excuse })
    race.drivers[0].place = :on(:outer(1))
  })

  expect held_back.contains(rule)
}

test "whoever plays a round gets no head start on the next" {
  expect broken_in_round(:stay, :stay, race => { race.drivers[0].signal = :stay })
    .contains("a round begins")
}

test "a result never changes" {
  var before = on_the_road()
  _ = before.races.update("R", race => { race.drivers[1].place = :home(:zoo) })
  expect broken_in_race("ann", before, race => { race.drivers[0].place = :home(:beach) })
    .contains("a result never")
}

test "nobody is retired by someone else, or towed before two minutes are up" {
  gone = each(Place.retired, Place.towed)
  expect broken_in_race("ann", on_the_road(), race => { race.drivers[1].place = gone })
    .contains("nobody is retired")
}

// Ann and Bo have signaled. Cy and Di haven't, and Ed signaled and then retired.
fn held_up() -> State {
  var db = choosing()
  _ = db.races.update("R", race => {
    race.drivers += [
      Driver { user_id: "cy", name: "Cy", paint: :white, place: :on(:outer(3)) },
      Driver { user_id: "di", name: "Di", paint: :green, place: :on(:outer(4)) },
      Driver { user_id: "ed", name: "Ed", paint: :pink, place: :retired, signal: :stay },
    ]
  })

  db
}

// Ann called the tow truck this long after the drivers were asked.
fn with_call(take db: State, later: Duration = 1m) -> State {
  _ = db.races.update("R", race => call_truck(edit race, :red, later))
  db
}

fn call_truck(edit race: Race, caller: Paint, later: Duration) {
  race.tow_call = TowCall { caller, made: Moment.epoch() + later }
}

fn broken_by_tow(user_id: Str, before: State, seat: Int, later: Duration) -> Text {
  broken_in_race(user_id, before, later, race => { race.drivers[seat].place = :towed })
}

test "a driver is towed only by one whom they've held up for two minutes" {
  (rule, before) = ("or towed but by", with_call(held_up()))
  expect broken_by_tow("bo", before, 2, 2m) == ""
  expect broken_by_tow("bo", before, 2, 2m - 1ms).contains(rule)
  expect broken_by_tow("bo", before, 0, 2m).contains(rule)
  expect broken_by_tow("ed", before, 2, 2m) == ""
  for caller in ["di", "a stranger", ""] {
    expect broken_by_tow(caller, before, 2, 2m).contains(rule)
  }
}

test "a driver is towed only from one minute after the truck was called, until three" {
  (rule, before) = ("after a warning", with_call(held_up(), 10m))
  expect broken_by_tow("bo", held_up(), 2, 11m).contains(rule)
  for later in [11m - 1ms, 13m] { expect broken_by_tow("bo", before, 2, later).contains(rule) }
  for later in [11m, 13m - 1ms] { expect broken_by_tow("bo", before, 2, later) == "" }
}

const call_rule = "the tow truck is called by"

fn broken_by_call(user_id: Str, before: State, caller: Paint, later: Duration) -> Text {
  broken_in_race(user_id, before, later, race => call_truck(edit race, caller, later))
}

test "the truck is called after a minute, by one who is kept waiting, in their own name" {
  expect broken_by_call("bo", held_up(), :blue, 1m) == ""
  expect broken_by_call("ed", held_up(), :pink, 1m) == ""
  expect broken_by_call("bo", held_up(), :blue, 1m - 1ms).contains(call_rule)
  expect broken_by_call("bo", held_up(), :red, 1m).contains(call_rule)
  expect broken_by_call("di", held_up(), :green, 1m).contains(call_rule)
  expect broken_by_call("a stranger", held_up(), :purple, 1m).contains(call_rule)
}

test "a call isn't backdated, or withdrawn, or replaced until it has lapsed" {
  before = with_call(held_up())
  expect broken_in_race("bo", held_up(), 2m, race => call_truck(edit race, :blue, 1m))
    .contains(call_rule)
  expect broken_in_race(each("ann", "cy"), before, 90s, race => { race.tow_call = none })
    .contains(call_rule)
  expect broken_by_call("bo", before, :blue, 4m - 1ms).contains(call_rule)
  expect broken_by_call("bo", before, :blue, 4m) == ""
}

type Ending = last_signal | round | race

test "a call ends with the last signal, the round or the race" {
  var one_to_go = on_the_road()
  _ = one_to_go.races.update("R", race => { race.drivers[0].signal = :stay })
  (ending, is_kept) = (each(Ending.last_signal, Ending.round, Ending.race), each(true, false))
  before = match ending {
    :last_signal => one_to_go
    :round => both_sealed(:stay, :stay)
    :race => with_place(one_to_go, 0, :retired)
  }

  broken = broken_in_race("bo", with_call(before), 90s, race => {
    match ending {
      :last_signal => race.drivers[1].signal = :stay
      :round => {
        play_round(edit race, List.filled(2, some(Choice { move: :stay, takes_own_exit: false })))
      }
      :race => race.drivers[1].place = :retired
    }

    race.waiting_since += 90s
    if not is_kept { race.tow_call = none }
  })

  expect if is_kept { broken.contains(call_rule) } else { broken == "" }
}

fn with_place(take db: State, seat: Int, place: Place) -> State {
  _ = db.races.update("R", race => { race.drivers[seat].place = place })
  db
}

test "a race doesn't open with the truck already called" {
  var race = in_lobby().races.get("R") else never
  race.drivers.truncate(1)
  call_truck(edit race, :red, 1m)
  expect broken_by("ann", State {}, db => db.races.insert(new_code, race))
    .contains("a minute or more into a turn")
}

test "once the signals are in, only a driver who has chosen can tow, and only one who hasn't" {
  var before = with_call(held_up())
  _ = before.races.update("R", race => {
    for edit driver in race.drivers { driver.signal = :stay }
  })

  seal(edit before, 0, "ann", :stay)
  seal(edit before, 1, "bo", :stay)
  expect broken_by_tow("bo", before, 2, 2m) == ""
  expect broken_by_tow("bo", before, 0, 2m).contains("or towed but by")
  expect broken_by_tow("di", before, 2, 2m).contains("or towed but by")
}

test "the two minutes begin exactly when the drivers are asked to signal or to choose" {
  (is_last_signal, restarts_clock) = (each(true, false), each(true, false))
  var before = on_the_road()
  if is_last_signal {
    _ = before.races.update("R", race => { race.drivers[0].signal = :stay })
  }

  broken = broken_in_race("bo", before, 1m, race => {
    race.drivers[1].signal = :stay
    if restarts_clock { race.waiting_since += 1m }
  })

  expect if restarts_clock == is_last_signal {
    broken == ""
  } else {
    broken.contains("minutes begin")
  }
}

test "the time spent in the lobby doesn't count toward a tow" {
  expect broken_by("ann", in_lobby(), later: 1m, start).contains("minutes begin")
}

test "a race that's under way waits for a person, and never for a robot" {
  rule = "waits for a person"
  var one_to_go = choosing()
  seal(edit one_to_go, 0, "ann", :stay)
  expect broken_by("bo", one_to_go, db => seal(edit db, 1, "bo", :stay)).contains(rule)

  var with_robot = in_lobby()
  _ = with_robot.races.update("R", race => { race.drivers[1].user_id = none })
  unsignaled = broken_by("ann", with_robot, db => {
    start(edit db)
    db.exits.put(("R", 1), Private(robot_owner, Exit.zoo))
  })

  expect unsignaled.contains(rule)
}

// ## Cups

fn pick(edit db: State, length: Length) { db.cups.put("R", Cup { length, races: ["R"] }) }

test "only the host picks a cup, and it's fixed at the start" {
  rule = "only the host picks a cup"
  expect broken_by("ann", in_lobby(), db => pick(edit db, :three)) == ""
  expect broken_by("bo", in_lobby(), db => pick(edit db, :three)).contains(rule)
  expect broken_by("ann", on_the_road(), db => pick(edit db, :three)).contains(rule)
  expect broken_by("ann", State {}, db => pick(edit db, :three)).contains(rule)
  head_start = Cup { length: :three, races: ["Q", "R"] }
  expect broken_by("ann", in_lobby(), db => db.cups.put("R", head_start)).contains(rule)

  var before = on_the_road()
  pick(edit before, :three)
  expect broken_by("ann", before, db => pick(edit db, :five)).contains(rule)
  expect broken_by("ann", before, db => db.cups.remove("R")).contains(rule)
}

const cy_driver = Driver { user_id: "cy", name: "Cy", paint: :white }

// Ann, Bo and Cy have all retired from "R", the first of three races. These of them are ready.
fn between_races(ready: List<Text>) -> State {
  var db = on_the_road()
  _ = db.races.update("R", race => {
    race.drivers.push(cy_driver)
    for edit driver in race.drivers { driver.place = :retired }
  })

  roll_call = if ready.is_empty() { none } else { some(RollCall { began: Moment.epoch(), ready }) }
  db.cups.put("R", Cup { length: :three, races: ["R"], roll_call })
  db
}

fn broken_by_roll_call(user_id: Str, before: State, began: Duration, ready: List<Text>) -> Text {
  broken_by(user_id, before, later: 20s, db => {
    _ = db.cups.update("R", cup => {
      cup.roll_call = RollCall { began: Moment.epoch() + began, ready }
    })
  })
}

test "a cup moves on only between its races, and only by its field" {
  rule = "only between its races"
  expect broken_by_roll_call("di", between_races([]), 20s, ["di"]).contains(rule)

  var under_way = on_the_road(), over = between_races([])
  pick(edit under_way, :three)
  expect broken_by_roll_call("bo", under_way, 20s, ["bo"]).contains(rule)
  _ = over.cups.update("R", cup => { cup.races = ["P", "Q", "R"] })
  expect broken_by_roll_call("bo", over, 20s, ["bo"]).contains(rule)
}

test "people say Ready for themselves, for good, and the first of them starts the countdown" {
  (rule, nobody, bo) = ("say Ready for themselves", between_races([]), between_races(["bo"]))
  expect broken_by_roll_call("bo", nobody, 20s, ["bo"]) == ""
  expect broken_by_roll_call("bo", nobody, 0s, ["bo"]).contains(rule)
  expect broken_by_roll_call("bo", nobody, 20s, []).contains(rule)
  expect broken_by_roll_call("ann", nobody, 20s, ["ann", "bo"]).contains(rule)
  expect broken_by_roll_call("cy", bo, 0s, ["bo", "cy"]) == ""
  expect broken_by_roll_call("cy", bo, 20s, ["bo", "cy"]).contains(rule)
  expect broken_by_roll_call("cy", bo, 0s, ["cy"]).contains(rule)
  expect broken_by("bo", bo, db => pick(edit db, :three)).contains(rule)
}

// Starts the cup's second race, with those in these seats of the first.
fn start_second(edit db: State, seats: [Int], later: Duration) {
  first = db.races.get("R") else never
  var race = Race { ..first, drivers: [], first_of_cup: "R" }
  (race.opened, race.waiting_since) = (Moment.epoch() + later, Moment.epoch() + later)
  for place, seat in seats {
    race.drivers.push(Driver { ..first.drivers[seat], place: :on(:outer(place + 1)) })
    db.exits.insert((new_code, place), Private(first.drivers[seat].owner(), Exit.zoo))
  }

  db.races.insert(new_code, race)
  db.cups.put("R", Cup { length: :three, races: ["R", new_code] })
}

// Cy, who is the last to be ready, starts the second race and tampers with the tables.
fn broken_in_second(tamper: fn(edit State)) -> Text {
  broken_by("cy", between_races(["ann", "bo"]), later: 20s, db => {
    start_second(edit db, [0, 1, 2], 20s)
    tamper(edit db)
  })
}

fn broken_in_second_race(tamper: fn(edit Race)) -> Text {
  broken_in_second(db => { _ = db.races.update(new_code, race => tamper(edit race)) })
}

test "someone who is sitting out may call the truck and tow, on the same terms as a driver" {
  var sitting_out = between_races(["bo", "cy"])
  start_second(edit sitting_out, [1, 2], 0s)
  (caller, paint, later, is_fair) = each(
    ("ann", Paint.red, 1m, true),
    ("ann", Paint.red, 1m - 1ms, false),
    ("ann", Paint.blue, 1m, false),
    ("bo", Paint.blue, 1m, false),  // The race is waiting for him.
    ("di", Paint.red, 1m, false),
  )

  called = broken_by(caller, sitting_out, later: later, db => {
    _ = db.races.update(new_code, race => call_truck(edit race, paint, later))
  })

  expect if is_fair { called == "" } else { called.contains(call_rule) }

  _ = sitting_out.races.update(new_code, race => call_truck(edit race, :red, 1m))
  towed = broken_by(caller, sitting_out, later: later + 1m, db => {
    _ = db.races.update(new_code, race => { race.drivers[1].place = :towed })
  })

  expect if caller == "ann" and later == 1m {
    towed == ""
  } else {
    towed.contains("or towed but by")
  }
}

test "a cup keeps its races, and gains one new race at a time" {
  expect broken_in_second(_ => {}) == ""
  races: List<Text> = each([new_code], ["R", "R"], ["R", "Q"], ["R", "R", new_code])
  expect broken_in_second(db => db.cups.put("R", Cup { length: :three, races }))
    .contains("keeps its races")
}

test "a Ready doesn't carry over to the race after" {
  stale = RollCall { began: Moment.epoch(), ready: ["cy"] }
  expect broken_in_second(db => {
    _ = db.cups.update("R", cup => { cup.roll_call = stale })
  }).contains("say Ready for themselves")
}

test "a later race has just the field, with their own names and paints, once they're ready" {
  rule = "has those who are ready"
  expect broken_by("cy", between_races(["ann"]), db => start_second(edit db, [0, 1, 2], 0s))
    .contains(rule)
  expect broken_in_second_race(race => { race.drivers[1].name = "Ann" }).contains(rule)
  expect broken_in_second_race(race => { race.drivers[1].paint = :pink }).contains(rule)
  expect broken_in_second_race(race => add_robots(edit race, [:pink])).contains(rule)
  expect broken_in_second_race(race => { race.host_id = "cy" }).contains(rule)
}

test "a later race is its cup's next, and starts as any race does" {
  rule = "starts as any race does"
  expect broken_in_second(db => { db.cups = between_races(["ann", "bo"]).cups }).contains(rule)
  expect broken_in_second(db => db.exits.remove((new_code, 1))).contains(rule)
  expect broken_in_second_race(race => { race.drivers[1].fibs_told = 1 }).contains(rule)
  expect broken_in_second_race(race => { race.drivers[1].signal = :stay }).contains(rule)
  expect broken_in_second_race(race => { race.drivers[2].place = :on(:inner(5)) }).contains(rule)
  expect broken_in_second_race(race => { race.waiting_since = Moment.epoch() }).contains(rule)
  expect broken_in_race("ann", in_lobby(), race => { race.first_of_cup = "Q" })
    .contains("neither changes")
}

fn broken_by_start(user_id: Str, ready: List<Text>, seats: [Int], later: Duration) -> Text {
  broken_by(user_id, between_races(ready), later: later, db => start_second(edit db, seats, later))
}

test "only someone who isn't ready is left out, by one who is, and only after the countdown" {
  rule = "leaves nobody out until"
  expect broken_by_start("cy", ["bo", "cy"], [1, 2], 1m) == ""
  expect broken_by_start("cy", ["bo", "cy"], [1, 2], 1m - 1ms).contains(rule)
  expect broken_by_start("cy", ["bo"], [1, 2], 1m).contains(rule)
  expect broken_by_start("cy", ["ann", "bo", "cy"], [1, 2], 1m).contains(rule)
  expect broken_by_start("cy", ["cy"], [2], 1m).contains("not alone")
}

fn broken_by_ending(user_id: Str, before: State, later: Duration) -> Text {
  broken_by(user_id, before, later: later, db => {
    _ = db.cups.update("R", cup => { cup.ended_early = Moment.epoch() + later })
  })
}

test "a cup is ended early only by its one ready car, after the countdown, and stays ended" {
  rule = "ended early only"
  var before = between_races(["bo"])
  expect broken_by_ending("bo", before, 1m) == ""
  expect broken_by_ending("bo", before, 1m - 1ms).contains(rule)
  expect broken_by_ending("ann", before, 1m).contains(rule)
  expect broken_by_ending("bo", between_races(["bo", "cy"]), 1m).contains(rule)

  var with_robot = copy before
  _ = with_robot.races.update("R", race => { race.drivers[2].user_id = none })
  expect broken_by_ending("bo", with_robot, 1m).contains(rule)

  _ = before.cups.update("R", cup => { cup.ended_early = Moment.epoch() })
  expect broken_by_roll_call("cy", before, 0s, ["bo", "cy"]).contains("only between its races")
}

// Ann, who is the last person on the road, retires and saves these points. Bo's car is a robot.
fn broken_by_scores(is_cup: Bool, is_over: Bool, scores: List<Score>?) -> Text {
  var before = on_the_road()
  _ = before.races.update("R", race => {
    race.drivers[1] = Driver { ..race.drivers[1], user_id: none, signal: :stay }
  })

  if is_cup { pick(edit before, :three) }
  broken_by("ann", before, db => {
    if is_over {
      _ = db.races.update("R", race => { race.drivers[0].place = :retired })
    }

    if scores is some(saved) { db.scores.insert("R", saved) }
  })
}

const anns_score = Score { paint: :red, finish: :out, position: 2, is_winner: false, points: 0 }

const bos_score = Score {
  ..anns_score,
  paint: :blue,
  finish: :on_road(7, 0),
  position: 1,
  points: 1,
}

test "a cup's race is scored as it ends, and no other race is" {
  (rule, scores) = ("scores just what", [anns_score, bos_score])
  expect broken_by_scores(true, true, scores) == ""
  expect broken_by_scores(true, true, none).contains("scored as it ends")
  expect broken_by_scores(false, true, none) == ""
  expect broken_by_scores(false, true, scores).contains(rule)

  so_far = [
    Score { ..bos_score, paint: :red, finish: :on_road(9, 0), position: 2, points: 0 },
    bos_score,
  ]
  expect broken_by_scores(true, false, so_far).contains(rule)
}

test "a car scores just what its race gave it" {
  wrong = each(
    Score { ..bos_score, points: 2 },
    Score { ..bos_score, is_winner: true, points: 3 },
    Score { ..bos_score, position: 2 },
    Score { ..bos_score, paint: :red },
    Score { ..bos_score, finish: :on_road(6, 0) },
    Score { ..bos_score, finish: :on_road(7, 1) },
    Score { ..bos_score, finish: :home(0) },
  )

  expect broken_by_scores(true, true, [anns_score, wrong]).contains("scores just what")
  expect broken_by_scores(true, true, [Score { ..anns_score, position: 1 }])
    .contains("scores just what")
}

test "points never change" {
  var before = between_races([])
  before.scores.insert("R", [anns_score])
  expect broken_by("ann", before, db => db.scores.put("R", [bos_score])) == "points never change"
  expect broken_by("ann", before, db => db.scores.remove("R")) == "points never change"
}
