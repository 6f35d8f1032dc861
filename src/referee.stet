// Moves a race on, after a driver has done something.
import ./access
import ./playing
import ./race { Race }
import ./state { State }

// Saves the race, and plays its round if nobody is left to choose.
pub fn carry_on(edit db: State, code: Str, take race: Race) {
  db.races.put(code, race)
  choices = access.unseal(db, code) else return
  playing.play_round(edit race, choices)
  db.races.put(code, race)
}
