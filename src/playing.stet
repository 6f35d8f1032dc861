// Playing a round, once its moves have been unsealed.
import ../share/cars { Place }
import ../share/roundabout { Move }
import ../share/traffic { Outcome, Plan, Turn }
import ./race { Driver, Race }

pub data Choice { move: Move, takes_own_exit: Bool }

// `choices` has an item for each seat, which is none for a car that's out of the race.
pub fn play_round(edit race: Race, choices: [Choice?]) {
  require choices.size == race.drivers.size

  seats = race.drivers.size
  plans = List.filled_by(seats, seat => plan(race.drivers[seat], choices[seat]))
  outcomes = traffic.outcomes(plans)
  turns = List.filled_by(seats, seat => turn(race.drivers[seat], choices[seat], outcomes[seat]))
  race.drivers =
    List.filled_by(seats, seat => driven(race.drivers[seat], choices[seat], outcomes[seat]))
  race.history.push(turns)
}

fn plan(driver: Driver, choice: Choice?) -> Plan? {
  traffic.plan(try driver.place.space(), try choice?.move)
}

fn turn(driver: Driver, choice: Choice?, outcome: Outcome) -> Turn? {
  Turn {
    from: try driver.place.space(),
    signal: try driver.signal,
    move: try choice?.move,
    outcome,
  }
}

// The driver as they are after this round, ready for the next.
fn driven(driver: Driver, choice: Choice?, outcome: Outcome) -> Driver {
  var next = Driver { ..driver, signal: none, has_chosen: false }
  made = choice else return next
  if driver.signal != made.move { next.fibs_told += 1 }
  if outcome is :moved { next.place = arrival(driver, made) }
  next
}

fn arrival(driver: Driver, choice: Choice) -> Place {
  match plan(driver, choice)?.to else panic("a move that leaves the road is never sealed") {
    :space(space) => :on(space)
    :exit(exit) => if choice.takes_own_exit { :home(exit) } else { :wrong_exit(exit) }
  }
}
