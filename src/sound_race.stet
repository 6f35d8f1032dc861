// What's true of every saved race. `State.invariants` holds each one to these, and none of them
// calls the code that it checks.
import ./race { Race }

pub fn has_at_most_six_cars(race: Race) -> Bool { race.drivers.size <= 6 }

pub fn host_drives(race: Race) -> Bool {
  race.drivers.any(driver => driver.user_id == race.host_id)
}

// A call finds its seat by the user or by the paint, so a second match would be out of reach.
pub fn drivers_differ(race: Race) -> Bool {
  every a, one in race.drivers {
    every b, other in race.drivers {
      a == b or (one.paint != other.paint and (one.is_robot() or one.user_id != other.user_id))
    }
  }
}

pub fn nobody_jumps_the_start(race: Race) -> Bool {
  if race.has_started { return true }
  race.history.is_empty() and race.drivers.all(driver => {
    driver.place is :parked
      and driver.signal is none
      and not driver.has_chosen
      and driver.fibs_told == 0
  })
}

pub fn nobody_chooses_early(race: Race) -> Bool {
  race.drivers.all(driver => not driver.has_chosen)
    or race.drivers.all(driver => not driver.is_racing() or driver.signal is not none)
}
