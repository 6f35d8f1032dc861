// What happens between a cup's races. Each call names the race that has just ended, so that one
// from a screen that's behind isn't taken to be about a later one.
part proofs/next_race

import calls
import server/backend { Now, User }
import ../share/cars { Paint, min_cars }
import ./access
import ./acts
import ./countdown { seconds_until }
import ./cup { Cup, RollCall, CupWithRaces }
import ./cup_view
import ./fair_cup
import ./lobby
import ./race { Driver, Race }
import ./referee
import ./sound_race
import ./starting
import ./state { State }

const time_to_answer = 1m  // from the first "Ready", until the rest can be left out

// Saying it again changes nothing. The last person to say it starts the next race.
export mutation ready(user: User, edit db: State, now: Now, code: Text) {
  claim if succeeds { acts.is_fair_change(old db, db, user.id, now) }

  var cup = access.between_races(db, user, code)
  var roll_call = cup.row.roll_call else RollCall { began: now, ready: [] }
  if roll_call.ready.has(user.id) { return }
  roll_call.ready.push(user.id)
  cup.row.roll_call = roll_call
  if cup.missing().is_empty() {
    start_next(user, edit db, cup, now)
  } else {
    db.cups.put(cup.code, cup.row)
  }
}

// Returns why this user may not go on without those who are missing, or none if they may.
fn refusal(cup: CupWithRaces, user: User, now: Moment) -> Str? {
  roll_call = cup.row.roll_call else return "Say that you’re ready first."
  if not roll_call.ready.has(user.id) { return "Say that you’re ready first." }
  if now < roll_call.began + time_to_answer { return "Everyone gets a minute to be ready." }
  none
}

export mutation start_without_rest(user: User, edit db: State, now: Now, code: Text) {
  claim if succeeds { acts.is_fair_change(old db, db, user.id, now) }

  cup = access.between_races(db, user, code)
  if refusal(cup, user, now) is some(reason) { fail calls.invalid(reason) }
  start_next(user, edit db, cup, now)
}

export mutation end_cup(user: User, edit db: State, now: Now, code: Text) {
  cup = access.between_races(db, user, code)
  if refusal(cup, user, now) is some(reason) { fail calls.invalid(reason) }
  if cup.starters().size >= min_cars {
    fail calls.invalid("Another car is ready, so the cup goes on.")
  }

  db.cups.put(cup.code, Cup { ..cup.row, ended_early: now })
}

// What the user can do about the next race, right now.
pub type Offer = nothing | ready | start_without_rest | end_cup

// `seconds_left` is none until someone is ready.
pub data Waiting { missing: List<Paint>, seconds_left: Int?, offer: Offer }

// Returns none unless a cup is waiting to go on from this race.
export query waiting(user: User, db: State, now: Now, code: Text) -> Waiting? {
  // Between races, each person in the field is offered a way on, whatever the others do: "Ready",
  // and then, after the countdown, the next race or the end of the cup.
  claim if succeeds and db.is_valid() and cup_after(db, code) is some((key, cup)) {
    is_open = fair_cup.is_open_to(db, key, cup, user.id)
    (result?.offer == :ready) == (is_open and not fair_cup.has_said_ready(cup, user.id))
      and (result?.offer is some(:start_without_rest | :end_cup))
        == (is_open and fair_cup.has_waited(cup, user.id, now))
  }

  cup = try access.cup_with_races(db, code)
  if not cup.is_between_races() or code != cup.row.latest_code() { return none }
  Waiting {
    missing: cup.missing().map(driver => driver.paint),
    seconds_left: cup.row.roll_call.map(roll_call => {
      seconds_until(roll_call.began + time_to_answer, now)
    }),
    offer: offer(cup, user, now),
  }
}

// The cup whose latest race this is, with the code that it's saved under.
spec fn cup_after(db: State, code: Str) -> (Text, Cup)? {
  key = (try db.races.row(code)).first_of_cup else Text(code)
  cup = try db.cups.row(key)
  if cup.races.last() == code { (key, cup) } else { none }
}

fn offer(cup: CupWithRaces, user: User, now: Moment) -> Offer {
  seat = cup.first.seat_of(user.id) else return :nothing
  if not cup.is_ready(cup.first.drivers[seat]) { return :ready }
  if refusal(cup, user, now) is not none { return :nothing }
  if cup.starters().size >= min_cars { :start_without_rest } else { :end_cup }
}

// `cup` may have the caller's own "Ready", which hasn't been saved.
fn start_next(user: User, edit db: State, cup: CupWithRaces, now: Moment) {
  proved require db.cups.row(cup.code) is some(saved) and may_start(db, saved, cup, user.id, now)
  claim if succeeds { acts.is_fair_change(old db, db, user.id, now) }

  drivers = entrants(cup)
  if drivers.size < min_cars { fail calls.invalid("A race takes at least {min_cars} cars.") }

  tallies = cup_view.table_of(db, cup)
  places = grid_places(drivers.map(driver => {
    tallies.first_where(tally => tally.paint == driver.paint)?.total
      else panic("the table has the whole field")
  }))

  code = lobby.unused_code(db)
  race = Race {
    host_id: cup.first.host_id,
    opened: now,
    drivers,
    stage_began: now,
    first_of_cup: cup.code,
  }

  db.cups.put(cup.code, Cup { ..cup.row, races: cup.row.races + [code], roll_call: none })
  open_and_start(user, edit db, code, race, places, now)
  proof later_race_keeps_the_rules(old db, db, cup, code, race, user.id, now)
}

// A fresh car for each who is ready.
fn entrants(cup: CupWithRaces) -> List<Driver> {
  claim are_entrants(result, cup)
  claim if sound_race.is_sound(cup.first) { result.size <= 6 and all_differ(result) }

  cup.starters().map(driver => driver.in_fresh_car())
}

fn open_and_start(user: User, edit db: State, code: Str, parked: Race, places: [Int], now: Moment) {
  proved require db.races.row(code) is none and not parked.has_started and parked.stage_began == now
  proved require if db.is_valid() { sound_race.is_sound(parked) }
  proved require any driver in parked.drivers { not driver.is_robot() }
  proved require every seat, place in places {
    every other in 0..places.size { other == seat or places[other] != place }
  }

  claim if succeeds { has_started_race(old db, db, code, parked, now) }

  db.races.insert(code, parked)
  var race = parked
  starting.line_up(edit db, code, edit race, places)
  referee.carry_on(user, edit db, code, race, now)
  prove if old db.is_valid() {
    db.races.row(code) is some(saved) and sound_race.is_under_way(saved)
  }
}

// Each seat's place on the grid, with the most points at the back and level cars in random order.
fn grid_places(totals: [Int]) -> List<Int> {
  claim result.size == totals.size
  claim every seat, place in result {
    0 <= place < totals.size and every other in 0..totals.size {
      (other == seat or result[other] != place)
        and if totals[seat] > totals[other] { place < result[other] }
    }
  }

  var queue = List<Int>()
  for seat in 0..totals.size { queue.insert(Random.below(seat + 1), seat) }
  queue.sort_by(seat => -totals[seat])
  List.filled_by(totals.size, seat => queue.find(seat) else panic("every seat is in the queue"))
}
