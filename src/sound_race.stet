// What's true of every saved race. `State.invariants` holds each one to these.
import ./race { Driver, Race }

pub fn has_at_most_six_cars(race: Race) -> Bool { race.drivers.size <= 6 }

// A cup's host may sit out its later races.
pub fn host_drives(race: Race) -> Bool {
  race.first_of_cup is not none or race.drivers.any(driver => driver.user_id == race.host_id)
}

// A call finds its seat by the user or by the paint, so a second match would be out of reach.
pub fn drivers_differ(race: Race) -> Bool {
  every a, one in race.drivers {
    every b, other in race.drivers {
      a == b or (one.paint != other.paint and (one.is_robot() or one.user_id != other.user_id))
    }
  }
}

pub fn nobody_jumps_the_start(race: Race) -> Bool {
  if race.has_started { return true }
  race.history.is_empty() and race.drivers.all(driver => {
    driver.place is :parked
      and driver.signal is none
      and not driver.has_chosen
      and driver.fibs_told == 0
  })
}

// Otherwise a driver with no fibs left would have no move that they could seal.
pub fn signals_follow_the_road(race: Race) -> Bool {
  race.drivers.all(driver => match (driver.place, driver.signal) {
    (:on(space), some(move)) => space.allows(move)
    else => true
  })
}

pub fn nobody_chooses_early(race: Race) -> Bool {
  all_have_signaled(race) or race.drivers.all(driver => not driver.has_chosen)
}

// A race that waited for nobody would be stuck, and a robot that went after a person could cheat.
pub fn waits_only_for_people(race: Race) -> Bool {
  if not is_under_way(race) { return true }
  race.drivers.any(driver => is_awaited(race, driver))
    and race.drivers.all(driver => not driver.is_robot() or not is_awaited(race, driver))
}

pub fn truck_is_not_called_early(race: Race) -> Bool {
  call = race.tow_call else return true
  is_under_way(race) and call.made >= race.stage_began + 1m
}

pub fn is_under_way(race: Race) -> Bool { race.stage() is :signaling | :choosing }

pub fn all_have_signaled(race: Race) -> Bool {
  race.drivers.all(driver => not driver.is_racing() or driver.signal is not none)
}

pub fn is_awaited(race: Race, driver: Driver) -> Bool {
  if not driver.is_racing() { return false }
  if all_have_signaled(race) { not driver.has_chosen } else { driver.signal is none }
}

pub fn cars_are_apart(race: Race) -> Bool {
  every a, one in race.drivers {
    every b, other in race.drivers { a == b or not one.is_racing() or one.place != other.place }
  }
}

pub spec fn is_sound(race: Race) -> Bool {
  has_at_most_six_cars(race)
    and host_drives(race)
    and drivers_differ(race)
    and nobody_jumps_the_start(race)
    and signals_follow_the_road(race)
    and nobody_chooses_early(race)
    and waits_only_for_people(race)
    and cars_are_apart(race)
    and truck_is_not_called_early(race)
}
