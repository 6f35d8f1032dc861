// The robots' turns. They signal as soon as a round begins, and choose as soon as the last signal
// is in, which is before any person can.
import server/private_rows { Private }
import ./access
import ./race { Race }
import ./rounds
import ./state { State }
import ./tactics { Roll }

pub fn take_turns(edit db: State, code: Str, edit race: Race) {
  for seat in 0..race.drivers.size {
    if not race.drivers[seat].is_robot() or not race.is_waiting_for(race.drivers[seat]) { continue }
    exit = access.robots_exit(db, code, seat) else panic("every car is dealt an exit")
    if race.stage() is :signaling {
      rounds.signal(edit race, seat, tactics.pick_signal(race, seat, exit, roll()))
    } else {
      move = tactics.pick_move(race, seat, exit, roll())
      rounds.choose(edit race, seat, move)
      db.moves.insert((code, race.round(), seat), Private(race.drivers[seat].owner(), move))
    }
  }
}

fn roll() -> Roll { Random.below(6) + 1 }
