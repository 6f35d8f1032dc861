// The rules that compare a race with its drivers' secrets. Only `State.rules` and claims may use
// those that open one.
import server/private_rows { Private }
import ../share/roundabout { Exit, Move }
import ./race { Driver, Race, robot_owner }
import ./state { State }

// The proofs in secrecy.stet go by a row's owner, so they rest on this.
pub fn belongs_to_seat(db: State, code: Str, seat: Int, owner: Str) -> Bool {
  race = db.races.get(code) else return false
  driver = race.drivers.get(seat) else return false

  // Before the start, a seat can still pass to someone else.
  race.has_started and owner == (driver.user_id else robot_owner)
}

pub fn deals_every_car(db: State, code: Str, was: Race, now: Race) -> Bool {
  if was.has_started or not now.has_started { return true }
  every seat in 0..now.drivers.size { db.exit_rows().has((code, seat)) }
}

// Whether this change is the one in which the seat's driver chooses their move for that round.
pub fn is_sealed_in_turn(before: State, after: State, code: Str, round: Int, seat: Int) -> Bool {
  (some(was), some(now)) = (before.races.get(code), after.races.get(code)) else return false
  driver = was.drivers.get(seat) else return false
  round == was.round()
    and driver.is_racing()
    and not driver.has_chosen
    and (now.round() > round or now.drivers.get(seat)?.has_chosen == true)
}

pub fn choices_are_sealed(db: State, code: Str, was: Race, now: Race) -> Bool {
  if not was.has_started { return true }
  every seat, driver in now.drivers {
    not driver.has_chosen
      or was.drivers.get(seat)?.has_chosen == true
      or db.move_rows().has((code, now.round(), seat))
  }
}

// A round couldn't be played with a move that leaves the road, or with a third fib.
pub fn can_be_played(before: State, code: Str, seat: Int, sealed: Private<Move>) -> Bool {
  race = before.races.get(code) else return false
  race.drivers.get(seat) is some(driver) and can_play(driver, sealed)
}

pub fn can_play(driver: Driver, sealed: Private<Move>) -> Bool {
  move = sealed.read(private_rows.read_as(sealed.owner)) else return false
  driver.can_steer(move) and (driver.signal == move or driver.fibs_told < 2)
}

pub fn plays_sealed_moves(db: State, code: Str, was: Race, now: Race) -> Bool {
  if now.history.size == was.history.size { return true }
  turns = now.history.last() else return false
  every seat, driver in was.drivers {
    // The last driver's leaving may be just what lets the round be played.
    not driver.is_racing()
      or now.drivers.get(seat)?.place is some(:retired | :towed)
      or (turns.get(seat) is some(some(turn))
        and holds(db.move_rows().get((code, was.round(), seat)), turn.move))
  }
}

pub fn exits_are_judged_right(db: State, code: Str, was: Race, now: Race) -> Bool {
  every seat, driver in now.drivers {
    was.drivers.get(seat)?.place == driver.place or match driver.place {
      :home(taken) => holds(db.exit_rows().get((code, seat)), taken)
      :wrong_exit(taken) => not holds(db.exit_rows().get((code, seat)), taken)
      else => true
    }
  }
}

pub fn holds<T: Equal>(row: Private<T>?, value: T) -> Bool {
  row is some(stored)
    and stored.read(private_rows.read_as(stored.owner)) is some(secret)
    and secret == value
}
