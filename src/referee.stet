// Moves a race on, after a driver has done something.
import ./access
import ./playing
import ./race { Race }
import ./robots
import ./state { State }

// Has the robots take their turns, plays the round if nobody is left to choose, and saves the race.
pub fn carry_on(edit db: State, code: Str, take race: Race, now: Moment) {
  earlier = access.race(db, code)
  robots.take_turns(edit db, code, edit race)
  db.races.put(code, race)  // `unseal` goes only by what's saved.
  if access.unseal(db, code) is some(choices) {
    playing.play_round(edit race, choices)
    robots.take_turns(edit db, code, edit race)
  }

  if race.stage() != earlier.stage() { race.waiting_since = now }
  db.races.put(code, race)
}
