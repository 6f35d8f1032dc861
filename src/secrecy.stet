// Proofs that no query about races gives a secret away. Each changes someone else's secret, and
// shows that the user gets just the reply or the refusal that they did before. Nothing calls them.
import server/backend { Now, User }
import server/private_rows { Private }
import ../share/roundabout { Exit, Move }
import ./garage { ListedRace, Standing }
import ./next_race { Waiting }
import ./state { State }
import ./towing { Truck }
import ./watching { RaceView }

// Every query that reads a race, with its arguments. Add a case for each new one.
pub type Query =
  | show(code: Text)
  | find(code: Text)
  | truck(now: Now, code: Text)
  | waiting(now: Now, code: Text)
  | my_races
  | standings

type Reply =
  | race(RaceView)
  | code(Text)
  | truck(Truck)
  | waiting(Waiting?)
  | races(List<ListedRace>)
  | standings(List<Standing>)

type Outcome<E> = replied(Reply) | refused(E)

fn outcome<E>(ask: fn() -> Reply fails E) -> Outcome<E> {
  :replied(ask() catch refusal { return :refused(refusal) })
}

fn reply(user: User, db: State, asked: Query) -> Reply {
  match asked {
    :show(code) => :race(watching.show(user, db, code))
    :find(code) => :code(watching.find(user, db, code))
    :truck(now, code) => :truck(towing.truck(user, db, now, code))
    :waiting(now, code) => :waiting(next_race.waiting(user, db, now, code))
    :my_races => :races(garage.my_races(user, db))
    :standings => :standings(garage.standings(user, db))
  }
}

pub fn hides_sealed_move(
  edit db: State,
  user: User,
  asked: Query,
  key: (Text, Int, Int),
  other: Move,
) -> ProofOnly<Bool> fails nothing {
  claim result

  owner = db.move_rows().get(key)?.owner else return proof_only(true)
  if owner == user.id { return proof_only(true) }
  before = outcome(() => reply(user, db, asked))
  db.swap_move(key, Private(owner, other))
  after = outcome(() => reply(user, db, asked))
  proof_only(identical(before, after))
}

// It's the exit's own race that has to be over, whichever one is asked about.
pub fn hides_exit(
  edit db: State,
  user: User,
  asked: Query,
  key: (Text, Int),
  other: Exit,
) -> ProofOnly<Bool> fails nothing {
  claim result

  owner = db.exit_rows().get(key)?.owner else return proof_only(true)
  if owner == user.id or db.races.get(key.0)?.stage() == :finished { return proof_only(true) }
  before = outcome(() => reply(user, db, asked))
  db.swap_exit(key, Private(owner, other))
  after = outcome(() => reply(user, db, asked))
  proof_only(identical(before, after))
}
