// How the cars may move, and what the history has to say about it. `State.rules` holds every change
// to these. They don't call the code that plays a round, so that they can't share its mistakes.
import ../share/cars { Place }
import ../share/roundabout { Target }
import ../share/traffic { Turn }
import ./race { Driver, Race }

pub fn cars_start_level(was: Race, now: Race) -> Bool {
  if was.has_started or not now.has_started { return true }
  now.drivers.all(driver => driver.place is :on(:outer(_)) and driver.fibs_told == 0)
}

pub fn history_only_grows(was: Race, now: Race) -> Bool {
  most = if was.has_started { was.history.size + 1 } else { was.history.size }
  was.history.size <= now.history.size <= most
    and every round, turns in was.history { now.history[round] == turns }
}

pub fn cars_follow_history(was: Race, now: Race) -> Bool {
  if not was.has_started { return true }
  played = now.history.get(was.history.size)
  if now.drivers.size != was.drivers.size { return false }
  if played is some(turns) and turns.size != was.drivers.size { return false }
  every seat, before in was.drivers {
    if played is some(turns) and turns[seat] is some(turn) {
      takes_turn(before, turn, now.drivers[seat].place)
    } else {
      stays_or_leaves(before.place, now.drivers[seat].place)
    }
  }
}

fn stays_or_leaves(from: Place, to: Place) -> Bool {
  to == from or (from is :on(_) and to is :retired | :towed)
}

fn takes_turn(driver: Driver, turn: Turn, end: Place) -> Bool {
  if driver.place != :on(turn.from) or driver.signal != turn.signal { return false }
  if turn.outcome is not :moved { return end == driver.place }
  match end {
    :on(space) => aim(turn) == some(:space(space))
    :home(exit) | :wrong_exit(exit) => aim(turn) == some(:exit(exit))
    :parked | :retired | :towed => false
  }
}

pub fn stalls_are_right(was: Race, now: Race) -> Bool {
  turns = now.history.get(was.history.size) else return true
  every seat in 0..turns.size { is_right_outcome(turns, seat) }
}

pub fn is_right_outcome(turns: [Turn?], seat: Int) -> Bool {
  some(some(mine)) = turns.get(seat) else return true
  has_rival = any other, turn in turns {
    other != seat and turn is some(theirs) and aim(theirs) == aim(mine)
  }

  is_behind_stall = turns.any(turn => {
    turn is some(theirs) and theirs.outcome is not :moved and aim(mine) == some(:space(theirs.from))
  })

  match mine.outcome {
    :clashed => has_rival
    :blocked => is_behind_stall and not has_rival
    :moved => not is_behind_stall and not has_rival
  }
}

fn aim(turn: Turn) -> Target? { turn.from.target(turn.move) }
