// Moves a race on, after a driver has done something.
import ./access
import ./playing
import ./race { Race }
import ./state { State }

// Saves the race, and plays its round if nobody is left to choose.
pub fn carry_on(edit db: State, code: Str, take race: Race, now: Moment) {
  earlier = access.race(db, code)
  db.races.put(code, race)
  if access.unseal(db, code) is some(choices) { playing.play_round(edit race, choices) }
  if race.stage() != earlier.stage() { race.waiting_since = now }
  db.races.put(code, race)
}
