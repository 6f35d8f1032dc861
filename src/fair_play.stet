// How a race may change. rulebook.stet holds every change to these. Each is given the race as it
// was and as it's about to be saved, and none of them calls the code that it checks.
import ../share/cars { Paint }
import ../share/roundabout { Move }
import ./race { Driver, Race }
import ./sound_race { all_have_signaled, is_awaited, is_under_way }

// fair_cup.stet says who is in a cup's later races, and who may start one.
pub fn opens_with_host_alone(old_race: Race?, new_race: Race?) -> Bool {
  (none, some(now)) = (old_race, new_race) else return true
  now.drivers.size == 1 or now.first_of_cup is not none
}

pub fn call_off_is_allowed(old_race: Race?, new_race: Race?, user_id: Str) -> Bool {
  (some(was), none) = (old_race, new_race) else return true
  was.host_id == user_id
}

// Anyone may add or remove themselves. Only the host may add a robot, or remove someone else.
pub fn entries_are_allowed(was: Race, now: Race, user_id: Str) -> Bool {
  is_host = user_id == was.host_id
  now.drivers.all(driver => {
    driver.user_id == user_id
      or (is_host and driver.is_robot())
      or was.drivers.any(other => other.user_id == driver.user_id and other.paint == driver.paint)
  })
    and was.drivers.all(driver => {
      driver.user_id == user_id
        or is_host
        or now.drivers.any(other => other.user_id == driver.user_id and other.paint == driver.paint)
    })
}

pub fn start_is_allowed(old_race: Race?, new_race: Race?, user_id: Str) -> Bool {
  if old_race?.has_started == true or new_race?.has_started != true { return true }
  is_later_race = old_race is none and new_race?.first_of_cup is not none
  (is_later_race or old_race?.host_id == user_id) and (new_race?.drivers.size else 0) >= 2
}

pub fn keeps_its_drivers(old_race: Race?, new_race: Race?) -> Bool {
  was = old_race else return true
  if not was.has_started { return true }
  now = new_race else return false
  now.has_started and all_drivers(was, now, (before, after) => after.user_id == before.user_id)
}

// The other drivers know a car by these, and a tow picks one by its paint.
pub fn cars_keep_their_looks(was: Race, now: Race) -> Bool {
  if not was.has_started { return true }
  all_drivers(
    was,
    now,
    (before, after) => after.name == before.name and after.paint == before.paint,
  )
}

// Tests each driver as they were and as they are now.
fn all_drivers(was: Race, now: Race, is_fair: fn(Driver, Driver) -> Bool) -> Bool {
  now.drivers.size == was.drivers.size
    and every seat, before in was.drivers { is_fair(before, now.drivers[seat]) }
}

pub fn signals_stay_locked(was: Race, now: Race) -> Bool {
  if not was.has_started or not all_have_signaled(was) or now.round() > was.round() { return true }
  all_drivers(was, now, (before, after) => after.signal == before.signal)
}

pub fn choices_stand(was: Race, now: Race) -> Bool {
  if not was.has_started or now.round() > was.round() { return true }
  all_drivers(was, now, (before, after) => after.has_chosen or not before.has_chosen)
}

// Only the robots get a head start on a round, and only with their signals.
pub fn round_begins_afresh(was: Race, now: Race) -> Bool {
  if now.has_started == was.has_started and now.round() == was.round() { return true }
  now.drivers.all(driver => not driver.has_chosen and (driver.is_robot() or driver.signal is none))
}

// A new round clears everyone's signal. The server drives the robots.
pub fn drives_only_own_car(was: Race, now: Race, user_id: Str) -> Bool {
  if not was.has_started { return true }
  is_new_round = now.round() > was.round()
  all_drivers(was, now, (before, after) => {
    if before.is_robot() or before.user_id == user_id { return true }
    if is_new_round { return after.signal is none and not after.has_chosen }
    after.signal == before.signal and after.has_chosen == before.has_chosen
  })
}

pub fn removals_are_fair(
  was: Race,
  now: Race,
  field: [Driver],
  user_id: Str,
  time: Moment,
) -> Bool {
  if not was.has_started { return true }
  may_tow = is_kept_waiting(was, field, user_id, time) and has_given_warning(was, time)
  all_drivers(was, now, (before, after) => match after.place {
    :retired => before.place is :retired or before.user_id == user_id
    :towed => before.place is :towed or (may_tow and is_awaited(was, before))
    else => true
  })
}

// Whether this user may call the tow truck, which they may even if they're out of the race, or are
// sitting it out. `field` comes from `fair_cup.field_of`.
pub fn is_kept_waiting(race: Race, field: [Driver], user_id: Str, time: Moment) -> Bool {
  time >= race.stage_began + 1m
    and (race.drivers.any(car => car.user_id == user_id)
      or field.any(car => car.user_id == user_id))
    and not race.drivers.any(driver => driver.user_id == user_id and is_awaited(race, driver))
}

// The two minutes follow from the other rules, but they're what a driver is promised.
pub fn has_given_warning(race: Race, time: Moment) -> Bool {
  race.tow_call is some(call)
    and call.made + 1m <= time < call.made + 3m
    and time >= race.stage_began + 2m
}

pub fn has_standing_call(race: Race, time: Moment) -> Bool {
  race.tow_call is some(call) and time < call.made + 3m
}

// A warning is for one turn. Nobody backdates it, makes it in another's name, or puts it off.
pub fn tow_call_is_fair(was: Race, now: Race, field: [Driver], user_id: Str, time: Moment) -> Bool {
  if not is_under_way(now) or is_asked_anew(was, now) { return now.tow_call is none }
  if now.tow_call == was.tow_call { return true }
  call = now.tow_call else return false
  call.made == time
    and (has_car(was.drivers, user_id, call.caller) or has_car(field, user_id, call.caller))
    and is_kept_waiting(was, field, user_id, time)
    and not has_standing_call(was, time)
}

fn has_car(cars: [Driver], user_id: Str, paint: Paint) -> Bool {
  cars.any(car => car.paint == paint and car.user_id == user_id)
}

// Otherwise, a driver could get less than their two minutes, or put off a tow for ever.
pub fn clock_is_fair(was: Race, now: Race, time: Moment) -> Bool {
  if not is_under_way(now) { return true }
  now.stage_began == if is_asked_anew(was, now) { time } else { was.stage_began }
}

fn is_asked_anew(was: Race, now: Race) -> Bool {
  not was.has_started
    or now.round() != was.round()
    or all_have_signaled(now) != all_have_signaled(was)
}

pub fn fibs_add_up(was: Race, now: Race) -> Bool {
  if not was.has_started { return true }
  for seat, before in was.drivers {
    has_fibbed = move_played(now, was.round(), seat) is some(move) and before.signal != move
    expected = if has_fibbed { before.fibs_told + 1 } else { before.fibs_told }
    if now.drivers.get(seat)?.fibs_told != expected { return false }
  }

  true
}

fn move_played(race: Race, round: Int, seat: Int) -> Move? {
  turns = try race.history.get(round - 1)
  (try turns.get(seat))?.move
}

pub fn result_stands(was: Race, now: Race) -> Bool {
  was.stage() is not :finished or (now.drivers == was.drivers and now.history == was.history)
}
