// The steps of a round, as changes to a race.
import calls
import ../share/roundabout { Move }
import ./race { Driver, Race }

// A driver can change their signal until the last one is in.
pub fn signal(edit race: Race, seat: Int, move: Move) {
  require 0 <= seat < race.drivers.size
  claim succeeds == (old race.stage() is :signaling and old race.drivers[seat].can_steer(move))
  claim if succeeds { race.drivers[seat].signal == move }

  if race.stage() is not :signaling {
    fail calls.invalid("Everyone has signaled, so the signals are locked.")
  }

  check_road(race.drivers[seat], move)
  race.drivers[seat].signal = move
}

fn check_road(driver: Driver, move: Move) {
  if not driver.can_steer(move) { fail calls.invalid("There’s no road that way.") }
}
