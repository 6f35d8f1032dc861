// Makes tables and changes to them by hand, to ask which rule a change breaks.
import server/private_rows { Private }
import server/saved_state
import ../../share/cars { Paint }
import ../../share/roundabout { Exit, Move }
import ../race { Driver, Race, TowCall }
import ../state { State, empty_state }

// Returns the name of the rule that stops `user_id` from making this edit, or "" if none does.
pub fn broken_by(
  user_id: Str,
  before: State,
  role: Int = 0,
  later: Duration = 0s,
  make_edit: fn(edit State),
) -> Text {
  var after = copy before, tx = saved_state.fake_tx(user_id, Moment.epoch() + later, role)
  make_edit(edit after)
  saved_state.run_rules(before, after, edit tx)
  if tx.broken_rule is some(rule) { "{rule.text()}" } else { "" }
}

// The same, for an edit of the race "R".
pub fn broken_in_race(
  user_id: Str,
  before: State,
  later: Duration = 0s,
  make_edit: fn(edit Race),
) -> Text {
  broken_by(user_id, before, later: later, db => {
    _ = db.races.update("R", race => make_edit(edit race))
  })
}

pub const new_code = "BCDFGHJKMNPQ"

// Ann is the host of the race "R", and Bo has joined it.
pub fn in_lobby() -> State {
  var db = empty_state()
  ann = Driver { user_id: "ann", name: "Ann", paint: :red }
  bo = Driver { user_id: "bo", name: "Bo", paint: :blue }
  opened = Moment.epoch()
  db.races.insert("R", Race { host_id: "ann", opened, drivers: [ann, bo], stage_began: opened })
  db
}

// Ann starts right behind Bo, who is beside the Harbor but wants the Zoo.
pub fn start(edit db: State) {
  _ = db.races.update("R", race => {
    race.has_started = true
    race.drivers[0].place = :on(:outer(1))
    race.drivers[1].place = :on(:outer(2))
  })

  db.deal("R", 0, Private("ann", Exit.beach))
  db.deal("R", 1, Private("bo", Exit.zoo))
}

pub fn on_the_road() -> State {
  var db = in_lobby()
  start(edit db)
  db
}

// Both have signaled that they'll stay in lane.
pub fn choosing() -> State {
  var db = on_the_road()
  _ = db.races.update("R", race => {
    for edit driver in race.drivers { driver.signal = :stay }
  })

  db
}

// Marks the driver in this seat as having chosen, and seals their move under `owner`.
pub fn seal(edit db: State, seat: Int, owner: Str, move: Move, round: Int = 1) {
  _ = db.races.update("R", race => { race.drivers[seat].has_chosen = true })
  db.seal("R", round, seat, Private(owner, move))
}

pub fn add_robots(edit race: Race, paints: [Paint]) {
  for paint in paints {
    race.drivers.push(Driver { user_id: none, name: "Robot", paint })
  }
}

pub fn call_truck(edit race: Race, caller: Paint, later: Duration) {
  race.tow_call = TowCall { caller, made: Moment.epoch() + later }
}

pub const call_rule = "the tow truck is called by"
