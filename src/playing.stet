// Playing a round, once its moves have been unsealed.
import ../share/cars { Place }
import ../share/roundabout { Move }
import ../share/traffic { Outcome, Plan, Turn }
import ./fair_moves
import ./race { Driver, Race }
import ./sound_race { all_have_signaled, cars_are_apart }

pub data Choice { move: Move, takes_own_exit: Bool }

// `choices` has an item for each seat, which is none for a car that's out of the race.
pub fn play_round(edit race: Race, choices: [Choice?]) {
  require choices.size == race.drivers.size
  claim is_played(old race, choices, race)

  seats = race.drivers.size
  plans = List.filled_by(seats, seat => plan(race.drivers[seat], choices[seat]))
  outcomes = traffic.outcomes(plans)
  turns = List.filled_by(seats, seat => turn(race.drivers[seat], choices[seat], outcomes[seat]))
  race.drivers =
    List.filled_by(seats, seat => driven(race.drivers[seat], choices[seat], outcomes[seat]))
  race.history.push(turns)
}

// All that playing a round does to a race.
pub spec fn is_played(was: Race, choices: [Choice?], now: Race) -> Bool {
  (before, after) = (was.drivers, now.drivers)
  told = now.history.last() else return false
  now == Race { ..was, drivers: after, history: now.history }
    and now.history.size == was.history.size + 1
    and every round, earlier in was.history { now.history[round] == earlier }
    and before.size == choices.size == told.size == after.size
    and every seat in 0..before.size {
      pays_for_fib(before[seat], choices[seat], after[seat])
        and stalls_or_advances(before[seat], choices[seat], after[seat])
        and is_true_account(before[seat], choices[seat], told[seat], after[seat])
        and is_ready_for_next(before[seat], after[seat])
    }
    // However they drive, no two cars end up on one space.
    and (if cars_are_apart(was) and all_have_choices(before, choices) { cars_are_apart(now) })
    // A car stalls exactly when it aims for the same space as another, or for a stalled car's.
    and if all_have_signaled(was) {
      every seat in 0..told.size { fair_moves.is_right_outcome(told, seat) }
    }
}

spec fn is_ready_for_next(before: Driver, after: Driver) -> Bool {
  after == Driver {
    ..before,
    place: after.place,
    fibs_told: after.fibs_told,
    signal: none,
    has_chosen: false,
  }
}

spec fn pays_for_fib(before: Driver, choice: Choice?, after: Driver) -> Bool {
  is_fib = choice is some(made) and before.signal != made.move
  after.fibs_told == before.fibs_told + (if is_fib { 1 } else { 0 })
}

spec fn stalls_or_advances(before: Driver, choice: Choice?, after: Driver) -> Bool {
  if after.place == before.place { return true }
  (:on(from), some(made)) = (before.place, choice) else return false
  match after.place {
    :on(space) => from.target(made.move) == some(:space(space))
    :home(exit) => from.target(made.move) == some(:exit(exit)) and made.takes_own_exit
    :wrong_exit(exit) => from.target(made.move) == some(:exit(exit)) and not made.takes_own_exit
    else => false
  }
}

// The history tells what the car did, and the car stays put only if that says that it stalled.
spec fn is_true_account(before: Driver, choice: Choice?, told: Turn?, after: Driver) -> Bool {
  played = told else return choice is none or not before.is_racing() or before.signal is none
  before.place == :on(played.from)
    and before.signal == played.signal
    and choice?.move == played.move
    and (played.outcome is :moved) == (after.place != before.place)
}

spec fn all_have_choices(drivers: [Driver], choices: [Choice?]) -> Bool {
  every seat in 0..drivers.size { choices[seat] is not none or not drivers[seat].is_racing() }
}

fn plan(driver: Driver, choice: Choice?) -> Plan? {
  traffic.plan(try driver.place.space(), try choice?.move)
}

fn turn(driver: Driver, choice: Choice?, outcome: Outcome) -> Turn? {
  Turn {
    from: try driver.place.space(),
    signal: try driver.signal,
    move: try choice?.move,
    outcome,
  }
}

// The driver as they are after this round, ready for the next.
fn driven(driver: Driver, choice: Choice?, outcome: Outcome) -> Driver {
  var next = Driver { ..driver, signal: none, has_chosen: false }
  made = choice else return next
  if driver.signal != made.move { next.fibs_told += 1 }
  if outcome is :moved { next.place = arrival(driver, made) }
  next
}

fn arrival(driver: Driver, choice: Choice) -> Place {
  match plan(driver, choice)?.to else panic("a move that leaves the road is never sealed") {
    :space(space) => :on(space)
    :exit(exit) => if choice.takes_own_exit { :home(exit) } else { :wrong_exit(exit) }
  }
}
