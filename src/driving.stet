// What a driver does in a race. Each call names its round, so that one from a screen that's behind
// isn't taken to be about the next.
import server/backend { Now, User }
import server/private_rows { Private }
import ../share/roundabout { Move }
import ./access
import ./referee
import ./rounds
import ./state { State }

export mutation signal(user: User, edit db: State, now: Now, code: Text, round: Int, move: Move) {
  var race = access.race(db, code)
  seat = access.seat_in_round(race, user, round)
  rounds.signal(edit race, seat, move)
  referee.carry_on(edit db, code, race, now)
}

export mutation choose(user: User, edit db: State, now: Now, code: Text, round: Int, move: Move) {
  var race = access.race(db, code)
  seat = access.seat_in_round(race, user, round)
  rounds.choose(edit race, seat, move)
  db.moves.insert((code, round, seat), Private(user.id, move))
  referee.carry_on(edit db, code, race, now)
}
