// Who may see and do what. Queries and mutations get their rows from these functions, and don't
// test the user themselves.
import server/backend { User }
import ./race { Race }
import ./state { State }

// The races that the user has a car in, each with its code.
pub fn races_of(db: State, user: User) -> List<(Text, Race)> {
  db.races.all_with_key(it => it.driver, user.id).to_list()
}
