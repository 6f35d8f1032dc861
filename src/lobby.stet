// Getting a race together.
import server/backend { Tx, User }
import ./account
import ./race { Driver, Race }
import ./state { State }

// These are hard to mistake for one another, and without vowels they spell no words.
const code_letters = "BCDFGHJKMNPQRSTVWXZ23456789"
const code_length = 6

fn random_code() -> Text {
  var code = ""
  for _ in 0..code_length { code.push(code_letters[Random.below(code_letters.size)]) }
  code
}

// Opens a race with the user as its host and first driver, and returns its code.
export mutation host(user: User, edit db: State, edit tx: Tx) -> Text {
  var code = random_code()
  while db.races.has(code) { code = random_code() }

  driver = Driver { user_id: user.id, name: account.name_of(db, user.id), paint: :red }
  db.races.insert(code, Race { host_id: user.id, opened: tx.now, drivers: [driver] })
  code
}
