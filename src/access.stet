// Who may see and do what. Queries and mutations get their rows from these functions, and don't
// test the user themselves.
import calls
import server/backend { User }
import ./race { Race }
import ./state { State }

// The races that the user has a car in, each with its code.
pub fn races_of(db: State, user: User) -> List<(Text, Race)> {
  db.races.all_with_key(it => it.driver, user.id).to_list()
}

// The code is the invitation, so any user who has it may watch.
pub fn race(db: State, code: Str) -> Race {
  db.races.get(code)
    else fail calls.not_found("There’s no race with that code. It may have been called off.")
}

pub fn hosted_race(db: State, user: User, code: Str) -> Race {
  found = race(db, code)
  if found.host_id != user.id { fail calls.forbidden("Only the host can do that.") }
  found
}
