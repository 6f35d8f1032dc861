// Starting a race.
import calls
import server/backend { Now, User }
import server/private_rows { Private }
import ../share/cars { min_cars }
import ../share/grid
import ./access
import ./acts
import ./race { Race }
import ./referee
import ./state { State }

// Lines the cars up, with a random one at the back, and deals each its secret exit.
export mutation start(user: User, edit db: State, now: Now, code: Text) {
  claim if succeeds { acts.is_fair_change(old db, db, user.id, now) }

  var race = access.hosted_lobby(db, user, code)
  car_count = race.drivers.size
  if car_count < min_cars {
    fail calls.invalid("A race takes at least {min_cars} cars. Invite a friend, or add a robot.")
  }

  shift = Random.below(car_count)
  line_up(edit db, code, edit race, List.filled_by(car_count, seat => (seat + shift) % car_count))
  referee.carry_on(user, edit db, code, race, now)
}

// Puts each seat's car in its place on the grid, and deals it an exit. The referee saves the race.
pub fn line_up(edit db: State, code: Str, edit race: Race, places: [Int]) {
  require places.size == race.drivers.size

  spec parked = old race
  claim race == Race { ..parked, has_started: true, drivers: race.drivers }
  claim race.drivers.size == places.size and every seat in 0..places.size {
    acts.is_lined_up(parked.drivers[seat], race.drivers[seat])
      and race.drivers[seat].place is :on(:outer(number))
      and number == places[seat] + 1
  }

  claim has_dealt(old db, db, code, parked, places.size)

  for seat in 0..places.size {
    invariant race == Race { ..parked, drivers: race.drivers } and race.drivers.size == places.size
    invariant every other in seat..places.size { race.drivers[other] == parked.drivers[other] }
    invariant every done in 0..seat {
      acts.is_lined_up(parked.drivers[done], race.drivers[done])
        and race.drivers[done].place is :on(:outer(number))
        and number == places[done] + 1
    }

    invariant has_dealt(old db, db, code, parked, seat)

    space = grid.starting_space(places[seat])
    race.drivers[seat].place = :on(:outer(space))

    // Each exit is drawn by itself, so that a driver's own says nothing about the others'.
    exits = grid.possible_exits(space)
    dealt = Private(race.drivers[seat].owner(), exits[Random.below(exits.size)])
    db.deal(code, seat, dealt)
  }

  race.has_started = true
}

// Each seat before `end` has a new exit that's its driver's, and no other exit has changed.
pub spec fn has_dealt(before: State, after: State, code: Str, race: Race, end: Int) -> Bool {
  every key: (Text, Int) {
    if key.0 == code and key.1 < end and race.drivers.get(key.1) is some(driver) {
      before.exit_rows().row(key) is none and after.exit_rows().row(key)?.owner == driver.owner()
    } else {
      identical(after.exit_rows().row(key), before.exit_rows().row(key))
    }
  }
}
