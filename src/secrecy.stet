// Proofs that a race's screen gives no secret away. Each changes someone else's secret, and shows
// that the user is sent just what they were before. Nothing calls them.
import server/backend { User }
import server/private_rows { Private }
import ../share/roundabout { Exit, Move }
import ./state { State }
import ./watching { RaceView }

fn shown(user: User, db: State, code: Str) -> RaceView? {
  watching.show(user, db, code) catch _ { return none }
}

pub fn hides_sealed_move(
  edit db: State,
  user: User,
  code: Str,
  key: (Text, Int, Int),
  other: Move,
) -> Bool fails nothing {
  claim result

  owner = db.moves.get(key)?.owner else return true
  if owner == user.id { return true }
  before = shown(user, db, code)
  db.moves.put(key, Private(owner, other))
  shown(user, db, code) == before
}

pub fn hides_exit(edit db: State, user: User, code: Str, key: (Text, Int), other: Exit) -> Bool
    fails nothing {
  claim result

  owner = db.exits.get(key)?.owner else return true
  if owner == user.id or db.races.get(code)?.stage() == :finished { return true }
  before = shown(user, db, code)
  db.exits.put(key, Private(owner, other))
  shown(user, db, code) == before
}
