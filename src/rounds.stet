// The steps of a round, as changes to a race.
import calls
import ../share/cars { max_fibs }
import ../share/roundabout { Move }
import ./race { Driver, Race }

// A driver can change their signal until the last one is in.
pub fn signal(edit race: Race, seat: Int, move: Move) {
  require 0 <= seat < race.drivers.size
  claim succeeds == (old race.stage() is :signaling and old race.drivers[seat].can_steer(move))
  claim if succeeds {
    race == with_driver(old race, seat, Driver { ..old race.drivers[seat], signal: move })
  }

  if race.stage() is not :signaling {
    fail calls.invalid("Everyone has signaled, so the signals are locked.")
  }

  check_road(race.drivers[seat], move)
  race.drivers[seat].signal = move
}

// Notes that a driver has chosen. The move itself isn't kept in the race, which anyone may see.
pub fn choose(edit race: Race, seat: Int, move: Move) {
  require 0 <= seat < race.drivers.size
  spec chooser = old race.drivers[seat]
  claim succeeds
    == (old race.stage() is :choosing
      and not chooser.has_chosen
      and chooser.can_steer(move)
      and (chooser.signal == move or chooser.fibs_told < 2))

  // This doesn't mention the move, so the race is left the same whichever one was chosen.
  claim if succeeds {
    race == with_driver(old race, seat, Driver { ..chooser, has_chosen: true })
  }

  driver = race.drivers[seat]
  if race.stage() is not :choosing { fail calls.invalid("Wait until everyone has signaled.") }
  if driver.has_chosen {
    fail calls.invalid("You’ve already sealed your move for this round.")
  }

  check_road(driver, move)
  if driver.signal != move and driver.fibs_told == max_fibs {
    fail calls.invalid("You’ve spent both of your fibs, so you have to do as you signaled.")
  }

  race.drivers[seat].has_chosen = true
}

fn check_road(driver: Driver, move: Move) {
  if not driver.can_steer(move) { fail calls.invalid("There’s no road that way.") }
}

spec fn with_driver(race: Race, seat: Int, driver: Driver) -> Race {
  var changed = race
  changed.drivers[seat] = driver
  changed
}
