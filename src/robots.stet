// The robots' turns. They signal as soon as a round begins, and choose as soon as the last signal
// is in, which is before any person can.
import server/private_rows { Private }
import ./access
import ./race { Driver, Race, robot_owner }
import ./rounds
import ./sealed_play
import ./state { State }
import ./tactics { Roll }

pub fn take_turns(edit db: State, code: Str, edit race: Race) {
  spec was = old race
  claim race == Race { ..was, drivers: race.drivers } and race.drivers.size == was.drivers.size
  claim every seat in 0..was.drivers.size {
    race.drivers[seat].user_id == was.drivers[seat].user_id
  }

  claim keeps_old_moves(old db, db)
  claim if succeeds and robots_arent_last(was) {
    have_taken_turns(was, race) and has_sealed(old db, db, code, was, was.drivers.size)
  }

  for seat in 0..race.drivers.size {
    invariant race == Race { ..was, drivers: race.drivers }
      and race.drivers.size == was.drivers.size
    invariant every done in 0..seat { race.drivers[done].user_id == was.drivers[done].user_id }
    invariant keeps_old_moves(old db, db)
    invariant every other in seat..was.drivers.size { race.drivers[other] == was.drivers[other] }
    invariant if robots_arent_last(was) {
      every done in 0..seat { has_taken_turn(was, was.drivers[done], race.drivers[done]) }
    }

    invariant if robots_arent_last(was) { race.stage() == was.stage() }
    invariant if robots_arent_last(was) { has_sealed(old db, db, code, was, seat) }

    if not race.drivers[seat].is_robot() or not race.is_waiting_for(race.drivers[seat]) { continue }
    exit = access.robots_exit(db, code, seat) else panic("every car is dealt an exit")
    if race.stage() is :signaling {
      rounds.signal(edit race, seat, tactics.pick_signal(race, seat, exit, roll()))
    } else {
      move = tactics.pick_move(race, seat, exit, roll())
      rounds.choose(edit race, seat, move)
      db.seal(code, race.round(), seat, Private(race.drivers[seat].owner(), move))
    }
  }
}

fn roll() -> Roll { Random.below(6) + 1 }

// If a robot gave the last signal, the stage would change partway through their turns.
pub spec fn robots_arent_last(race: Race) -> Bool {
  race.stage() is not :signaling
    or any driver in race.drivers { not driver.is_robot() and race.is_waiting_for(driver) }
}

pub spec fn have_taken_turns(was: Race, now: Race) -> Bool {
  now == Race { ..was, drivers: now.drivers }
    and now.drivers.size == was.drivers.size
    and now.stage() == was.stage()
    and every seat in 0..was.drivers.size {
      has_taken_turn(was, was.drivers[seat], now.drivers[seat])
    }
}

spec fn has_taken_turn(race: Race, before: Driver, after: Driver) -> Bool {
  if not before.is_robot() or not race.is_waiting_for(before) { return after == before }
  if race.stage() is :choosing { return after == Driver { ..before, has_chosen: true } }
  after.signal is some(move)
    and before.can_steer(move)
    and after == Driver { ..before, signal: move }
}

// There's a new move for each robot that had to choose, in the seats before `end`, and no other.
pub spec fn has_sealed(before: State, after: State, code: Str, race: Race, end: Int) -> Bool {
  every key: (Text, Int, Int) {
    if key.0 == code
        and key.1 == race.history.size + 1
        and 0 <= key.2 < end
        and race.stage() is :choosing
        and race.drivers.get(key.2) is some(driver)
        and driver.is_robot()
        and race.is_waiting_for(driver) {
      after.move_rows().row(key) is some(sealed)
        and sealed.owner == robot_owner
        and sealed_play.can_play(driver, sealed)
    } else {
      identical(after.move_rows().row(key), before.move_rows().row(key))
    }
  }
}

pub spec fn keeps_old_moves(before: State, after: State) -> Bool {
  every key: (Text, Int, Int) {
    before.move_rows().row(key) is none
      or identical(after.move_rows().row(key), before.move_rows().row(key))
  }
}
