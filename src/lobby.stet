// Getting a race together.
import calls { Seen }
import server/backend { Now, User }
import ../share/cars { Paint }
import ../share/lengths { Length }
import ./access
import ./account
import ./cup { Cup }
import ./race { Driver, Race }
import ./state { State, max_races_a_day }

// These are hard to mistake for one another, and without vowels they spell no words.
const code_letters = "BCDFGHJKMNPQRSTVWXZ23456789"
const code_length = 12

fn random_code() -> Text {
  claim result.size == code_length

  var code = ""
  for _ in 0..code_length { code.push(code_letters[Random.below(code_letters.size)]) }
  code
}

pub fn unused_code(db: State) -> Text {
  claim result.size == code_length and db.races.row(result) is none

  var code = random_code()
  while db.races.has(code) {
    invariant code.size == code_length

    code = random_code()
  }

  code
}

// Opens a race with the user as its host and first driver, and returns its code.
export mutation host(user: User, edit db: State, now: Now) -> Text { open_race(user, edit db, now) }

fn open_race(user: User, edit db: State, now: Moment) -> Text {
  if db.races_opened_in_last_day(user.id, now) >= max_races_a_day {
    fail calls.invalid(
      "You’ve hosted {max_races_a_day} races in a day. Let a friend host this one."
    )
  }

  code = unused_code(db)
  driver = Driver { user_id: user.id, name: account.name_of(db, user.id), paint: :red }
  db.races.insert(code, Race { host_id: user.id, opened: now, drivers: [driver], stage_began: now })

  code
}

export mutation set_length(user: User, edit db: State, code: Text, length: Length) {
  _ = access.hosted_lobby(db, user, code)
  save_length(edit db, code, length)
}

fn save_length(edit db: State, code: Str, length: Length) {
  if length is :single {
    db.cups.remove(code)
  } else if db.cups.get(code)?.length != length {
    db.cups.put(code, Cup { length, races: [code] })
  }
}

// Joining a race that you're already in does nothing.
export mutation join(user: User, edit db: State, code: Text) { enter(user, edit db, code) }

fn enter(user: User, edit db: State, code: Str) {
  var race = access.lobby(db, code)
  if race.seat_of(user.id) is not none { return }
  paint = race.free_paint()
  race.drivers.push(Driver { user_id: user.id, name: account.name_of(db, user.id), paint })
  db.races.put(code, race)
}

// The first driver to ask hosts the next race, and the others join it. Returns its code.
export mutation race_again(user: User, edit db: State, now: Now, code: Text) -> Text {
  (last_code, race) = access.finished_race(db, user, code)
  if access.open_rematch(db, race) is some(next) {
    enter(user, edit db, next)
    return next
  }

  next = open_race(user, edit db, now)
  save_length(edit db, next, access.length_of(db, code))
  db.races.put(last_code, Race { ..race, rematch: next })
  next
}

export mutation leave(user: User, edit db: State, code: Text) {
  var race = access.lobby(db, code)
  seat = race.seat_of(user.id) else return
  give_up_seat(edit race, seat)
  db.races.put(code, race)
}

export mutation add_robot(user: User, edit db: State, code: Text) {
  var race = access.hosted_lobby(db, user, code)
  paint = race.free_paint()
  race.drivers.push(Driver { user_id: none, name: robot_name(paint), paint })
  db.races.put(code, race)
}

table robot_name(paint: Paint) -> Str {
  :red    => "Sparky"
  :blue   => "Gasket"
  :white  => "Hubcap"
  :green  => "Dipstick"
  :purple => "Clutch"
  :pink   => "Bumper"
}

// A car as the host saw it. Its paint isn't enough, since that may have gone to someone else.
pub data Entrant { paint: Paint, name: Text }

export mutation remove(user: User, edit db: State, code: Text, seen: Seen<Entrant>) {
  var race = access.hosted_lobby(db, user, code)
  paint = seen.value.paint
  seat = race.drivers.find_where(driver => driver.paint == paint) else return
  seen.check_unchanged(Entrant { paint, name: race.drivers[seat].name })
  give_up_seat(edit race, seat)
  db.races.put(code, race)
}

fn give_up_seat(edit race: Race, seat: Int) {
  if race.drivers[seat].user_id == race.host_id {
    fail calls.invalid("The host can’t leave, but can call the race off.")
  }

  _ = race.drivers.remove(seat)
}

export mutation call_off(user: User, edit db: State, code: Text) {
  _ = access.hosted_lobby(db, user, code)
  db.races.remove(code)
  db.cups.remove(code)
}
