// The rules that compare a race with its drivers' secrets. Only `State.rules` may call these.
import server/private_rows { Private }
import ./race { Race }
import ./state { State }

pub fn plays_sealed_moves(db: State, code: Str, old_race: Race?, new_race: Race?) -> Bool {
  (some(was), some(now)) = (old_race, new_race) else return true
  if now.history.size == was.history.size { return true }
  turns = now.history.last() else return false
  for seat, driver in was.drivers {
    if not driver.is_racing() { continue }
    some(some(turn)) = turns.get(seat) else return false
    if not holds(db.moves.get((code, was.round(), seat)), turn.move) { return false }
  }

  true
}

fn holds<T: Equal>(row: Private<T>?, value: T) -> Bool {
  row is some(stored)
    and stored.read(private_rows.read_as(stored.owner)) is some(secret)
    and secret == value
}
