// Starting a race.
import calls
import server/backend { Now, User }
import server/private_rows { Private }
import ../share/cars { min_cars }
import ../share/grid
import ./access
import ./referee
import ./state { State }

// Lines the cars up, with a random one at the back, and deals each its secret exit.
export mutation start(user: User, edit db: State, now: Now, code: Text) {
  var race = access.hosted_lobby(db, user, code)
  car_count = race.drivers.size
  if car_count < min_cars {
    fail calls.invalid("A race takes at least {min_cars} cars. Invite a friend, or add a robot.")
  }

  shift = Random.below(car_count)
  for seat in 0..car_count {
    space = grid.starting_space((seat + shift) % car_count)
    race.drivers[seat].place = :on(:outer(space))

    // Each exit is drawn by itself, so that a driver's own says nothing about the others'.
    exits = grid.possible_exits(space)
    dealt = Private(race.drivers[seat].owner(), exits[Random.below(exits.size)])
    db.exits.insert((code, seat), dealt)
  }

  race.has_started = true
  referee.carry_on(edit db, code, race, now)
}
