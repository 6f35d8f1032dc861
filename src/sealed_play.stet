// The rules that compare a race with its drivers' secrets. Only `State.rules` may call these.
import server/private_rows { Private }
import ./race { Race }
import ./state { State }

pub fn plays_sealed_moves(db: State, code: Str, old_race: Race?, new_race: Race?) -> Bool {
  (some(was), some(now)) = (old_race, new_race) else return true
  if now.history.size == was.history.size { return true }
  turns = now.history.last() else return false
  for seat, driver in was.drivers {
    // The last driver's leaving may be just what lets the round be played.
    has_left = now.drivers.get(seat)?.place is some(:retired | :towed)
    if has_left or not driver.is_racing() { continue }
    some(some(turn)) = turns.get(seat) else return false
    if not holds(db.moves.get((code, was.round(), seat)), turn.move) { return false }
  }

  true
}

pub fn exits_are_judged_right(db: State, code: Str, new_race: Race?) -> Bool {
  now = new_race else return true
  for seat, driver in now.drivers {
    dealt = db.exits.get((code, seat))
    if driver.place is :home(taken) and not holds(dealt, taken) { return false }
    if driver.place is :wrong_exit(taken) and holds(dealt, taken) { return false }
  }

  true
}

fn holds<T: Equal>(row: Private<T>?, value: T) -> Bool {
  row is some(stored)
    and stored.read(private_rows.read_as(stored.owner)) is some(secret)
    and secret == value
}
