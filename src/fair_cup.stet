// How a cup may change. rulebook.stet holds every change to these, and none of them calls the code
// that it checks.
import ./cup { Cup, RollCall }
import ./race { Driver, Race }
import ./state { State }

// `lobby` is the cup's first race, as it was before the change unless it's new.
pub fn length_is_fair(code: Str, was: Cup?, now: Cup?, lobby: Race?, user_id: Str) -> Bool {
  if was?.length == now?.length { return true }
  if lobby?.has_started != false or lobby?.host_id != user_id { return false }
  picked = now else return true
  picked.length is not :single and picked == Cup { length: picked.length, races: [code] }
}

// The field of a cup's later race. It's empty for any other, since nobody can be sitting that out.
pub fn field_of(db: State, race: Race) -> List<Driver> {
  key = race.first_of_cup else return []
  db.races.get(key)?.drivers else []
}

// Whether the cup is between two races, and this user is in its field.
pub fn is_open_to(db: State, code: Str, cup: Cup, user_id: Str) -> Bool {
  (some(first), some(latest_code)) = (db.races.get(code), cup.races.last()) else return false
  first.has_started
    and first.drivers.any(driver => driver.user_id == user_id)
    and db.races.get(latest_code)?.stage() == :finished
    and cup.races.size < cup.length.races
    and cup.ended_early is none
}

// A roll call is for one race. Nobody answers it for another, takes an answer back, or backdates
// it.
pub fn roll_call_is_fair(was: Cup, now: Cup, user_id: Str, time: Moment) -> Bool {
  if now.races != was.races { return now.roll_call is none }
  if now.roll_call == was.roll_call { return true }
  after = now.roll_call else return false
  before = was.roll_call else RollCall { began: time, ready: [] }
  after.began == before.began
    and before.ready.all(id => after.ready.has(id))
    and after.ready.has(user_id)
    and after.ready.all(id => id == user_id or before.ready.has(id))
}

// No race is dropped from the table. Nor is one in it twice, since a race that has started is kept.
pub fn races_only_grow(before: State, after: State, code: Str, was: Cup, now: Cup) -> Bool {
  if now.races == was.races { return true }
  next = now.races.last() else return false
  now.races.size == was.races.size + 1
    and every at, earlier in was.races { now.races[at] == earlier }
    and not before.races.has(next)
    and after.races.get(next)?.first_of_cup == code
}

pub fn entries_are_fair(
  before: State,
  after: State,
  code: Str,
  was: Cup,
  now: Cup,
  user_id: Str,
  time: Moment,
) -> Bool {
  if now.races == was.races { return true }
  next_code = now.races.last() else return false
  (some(first), some(next)) = (before.races.get(code), after.races.get(next_code)) else return false
  next.host_id == first.host_id
    and next.drivers.all(driver => first.drivers.any(car => {
      is_same_car(car, driver) and is_ready(was, car, user_id)
    }))
    and first.drivers.all(car => {
      next.drivers.any(driver => is_same_car(car, driver)) or may_leave_out(was, car, user_id, time)
    })
}

pub fn ending_is_fair(
  db: State,
  code: Str,
  was: Cup,
  now: Cup,
  user_id: Str,
  time: Moment,
) -> Bool {
  if now.ended_early == was.ended_early { return true }
  first = db.races.get(code) else return false
  now == Cup { ..was, ended_early: time }
    and has_waited(was, user_id, time)
    and first.drivers.all(car => car.user_id == user_id or may_leave_out(was, car, user_id, time))
}

fn may_leave_out(cup: Cup, car: Driver, caller: Str, time: Moment) -> Bool {
  not is_ready(cup, car, caller) and has_waited(cup, caller, time)
}

// Whether this user is ready, and the countdown is over.
pub fn has_waited(cup: Cup, user_id: Str, time: Moment) -> Bool {
  has_said_ready(cup, user_id) and cup.roll_call is some(roll_call) and time >= roll_call.began + 1m
}

pub fn is_same_car(one: Driver, other: Driver) -> Bool {
  one.user_id == other.user_id and one.name == other.name and one.paint == other.paint
}

// The caller's own "Ready" may be just what starts the race.
pub fn is_ready(cup: Cup, driver: Driver, caller: Str) -> Bool {
  id = driver.user_id else return true
  id == caller or has_said_ready(cup, id)
}

pub fn has_said_ready(cup: Cup, user_id: Str) -> Bool {
  cup.roll_call is some(roll_call) and roll_call.ready.any(id => id == user_id)
}

// A later race has no lobby, so the rules for leaving one never see it. This stands in for them.
pub fn later_race_is_fair(
  before: State,
  after: State,
  code: Str,
  race: Race,
  time: Moment,
) -> Bool {
  key = race.first_of_cup else return true
  (some(was), some(now)) = (before.cups.get(key), after.cups.get(key)) else return false
  now.races != was.races
    and now.races.last() == code
    and starts_afresh(race, time)
    and every seat in 0..race.drivers.size { after.exit_rows().has((code, seat)) }
}

pub fn starts_afresh(race: Race, time: Moment) -> Bool {
  race.has_started
    and race.history.is_empty()
    and race.stage_began == time
    and race.tow_call is none
    and race.drivers.all(driver => {
      driver.place is :on(:outer(_))
        and driver.fibs_told == 0
        and not driver.has_chosen
        and (driver.is_robot() or driver.signal is none)
    })
}
