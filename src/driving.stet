// What a driver does in a race. Each call names its round, so that one from a screen that's behind
// isn't taken to be about the next.
import server/backend { Now, User }
import server/private_rows { Private }
import ../share/roundabout { Move }
import ./access
import ./acts
import ./race { Driver, Race }
import ./referee
import ./rounds
import ./sealed_play
import ./state { State }

export mutation signal(user: User, edit db: State, now: Now, code: Text, round: Int, move: Move) {
  claim if succeeds { acts.is_fair_change(old db, db, user.id, now) }

  // What's shown is the signal that was asked for, on the caller's own car.
  claim if succeeds and old db.is_valid() {
    (db.races.row(code), old db.races.row(code)?.seat_of(user.id)) is (some(saved), some(mine))
      and saved.drivers.get(mine)?.signal == move
  }

  var race = access.race(db, code)
  seat = access.seat_in_round(race, user, round)
  rounds.signal(edit race, seat, move)
  referee.carry_on(user, edit db, code, race, now)
}

export mutation choose(user: User, edit db: State, now: Now, code: Text, round: Int, move: Move) {
  claim if succeeds { acts.is_fair_change(old db, db, user.id, now) }

  // What's sealed is the move that was asked for, in the caller's own seat.
  spec my_seat = old db.races.row(code)?.seat_of(user.id)
  claim if succeeds {
    my_seat is some(mine) and sealed_play.holds(db.move_rows().row((code, round, mine)), move)
  }

  // Until the round is played, all that the saved race shows is that they've chosen.
  claim if succeeds and old db.is_valid() {
    (old db.races.row(code), db.races.row(code), my_seat) is (some(was), some(saved), some(mine))
      and (saved.round() > round or shows_only_choice(was, saved, mine))
  }

  var race = access.race(db, code)
  seat = access.seat_in_round(race, user, round)
  rounds.choose(edit race, seat, move)
  db.seal(code, round, seat, Private(user.id, move))
  prove db.move_rows().row((code, round, seat)) is some(sealed)
    and sealed.owner == user.id
    and sealed_play.can_be_played(old db, code, seat, sealed)
  referee.carry_on(user, edit db, code, race, now)
}

spec fn shows_only_choice(was: Race, saved: Race, chooser: Int) -> Bool {
  saved == Race { ..was, drivers: saved.drivers }
    and saved.drivers.size == was.drivers.size
    and every seat, driver in was.drivers {
      saved.drivers[seat] == Driver { ..driver, has_chosen: driver.has_chosen or seat == chooser }
    }
}
