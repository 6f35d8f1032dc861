// Who may see and do what. Queries and mutations get their rows from these functions, and don't
// test the user themselves.
import calls
import server/backend { User }
import server/private_rows { Private }
import ../share/lengths { Length }
import ../share/roundabout { Exit, Move }
import ./cup { CupWithRaces }
import ./playing { Choice }
import ./race { Driver, Race, robot_owner }
import ./sealed_play { holds }
import ./state { State }

// The races that the user has a car in, each with its code.
pub fn races_of(db: State, user: User) -> List<(Text, Race)> {
  db.races.all_with_key(it => it.driver, user.id).to_list()
}

// The code is the invitation, so any user who has it may watch.
pub fn race(db: State, code: Str) -> Race {
  db.races.get(code)
    else fail calls.not_found("There’s no race with that code. It may have been called off.")
}

// The code of the first race in this one's cup. A single race is its own first.
fn first_code(db: State, code: Str) -> Text { race(db, code).first_of_cup else Text(code) }

pub fn is_in_cup(db: State, code: Str) -> Bool { db.cups.has(first_code(db, code)) }

pub fn length_of(db: State, code: Str) -> Length { length_from(db, first_code(db, code)) }

// This and `cup_with_races_from` take a first race's code, which saves looking that race up.
pub fn length_from(db: State, key: Str) -> Length { db.cups.get(key)?.length else :single }

// The cup that this race belongs to, once that has started.
pub fn cup_with_races(db: State, code: Str) -> CupWithRaces? {
  cup_with_races_from(db, first_code(db, code))
}

pub fn cup_with_races_from(db: State, key: Str) -> CupWithRaces? {
  cup = try db.cups.get(key)
  first = race(db, key)
  if not first.has_started { return none }
  CupWithRaces { code: key, row: cup, first, latest: race(db, cup.latest_code()) }
}

// A cup that the user is in, and that's waiting to go on from this race.
pub fn between_races(db: State, user: User, code: Str) -> CupWithRaces {
  found = cup_with_races(db, code) else fail calls.invalid("There’s no cup under way here.")
  check_in_field(found, user)
  if found.is_over() { fail calls.invalid("The cup is over.") }
  if code != found.row.latest_code() { fail calls.invalid("The next race has already started.") }
  if found.latest.stage() is not :finished { fail calls.invalid("This race isn’t over yet.") }
  found
}

fn check_in_field(found: CupWithRaces, user: User) {
  if found.first.seat_of(user.id) is none { fail calls.forbidden("You aren’t in this cup.") }
}

// A race that hasn't started.
pub fn lobby(db: State, code: Str) -> Race {
  found = race(db, code)
  if found.has_started { fail calls.invalid("That race has already started.") }
  found
}

pub fn hosted_lobby(db: State, user: User, code: Str) -> Race {
  if race(db, code).host_id != user.id { fail calls.forbidden("Only the host can do that.") }
  lobby(db, code)
}

// A single race that the user drove in, or the last of a cup that they were in, once that's over.
// It comes with its own code.
pub fn finished_race(db: State, user: User, code: Str) -> (Text, Race) {
  if cup_with_races(db, code) is some(played) {
    check_in_field(played, user)
    if not played.is_over() { fail calls.invalid("The cup isn’t over yet.") }
    return (played.row.latest_code(), played.latest)
  }

  found = race(db, code)
  if found.seat_of(user.id) is none { fail calls.forbidden("You didn’t drive in this race.") }
  if found.stage() is not :finished { fail calls.invalid("This race isn’t over yet.") }
  (code, found)
}

// The code of the race that follows this one, for as long as it's taking entries.
pub fn open_rematch(db: State, finished: Race) -> Text? {
  code = try finished.rematch
  if db.races.get(code)?.has_started == false { code } else { none }
}

const not_driving = "You aren’t driving in this race."

// The user's seat, if they're still racing and `round` is the one that's being played.
pub fn seat_in_round(found: Race, user: User, round: Int) -> Int {
  seat = found.seat_of(user.id) else fail calls.forbidden(not_driving)
  check_under_way(found)
  if not found.drivers[seat].is_racing() { fail calls.invalid("You’re out of this race.") }
  check_round(found, round)
  seat
}

// The user's car, even if it's out of the race. If they're sitting the race out, it's parked.
pub fn own_car(db: State, user: User, found: Race) -> Driver? {
  if found.seat_of(user.id) is some(seat) { return found.drivers[seat] }
  first = try db.races.get(try found.first_of_cup)
  first.drivers[try first.seat_of(user.id)].in_fresh_car()
}

// The same, if `round` is the one that's being played.
pub fn car_in_round(db: State, user: User, found: Race, round: Int) -> Driver {
  car = own_car(db, user, found) else fail calls.forbidden(not_driving)
  check_under_way(found)
  check_round(found, round)
  car
}

fn check_under_way(found: Race) {
  if found.stage() is :lobby { fail calls.invalid("The race hasn’t started yet.") }
  if found.stage() is :finished { fail calls.invalid("The race is over.") }
}

fn check_round(found: Race, round: Int) {
  if round != found.round() {
    fail calls.invalid("That was for another round. This is round {found.round()}.")
  }
}

// ## Secrets
// Only these functions can look inside a private row. main.stet lists them.

pub fn own_exit(db: State, user: User, code: Str, seat: Int) -> Exit? {
  own(user, try db.exit_rows().get((code, seat)))
}

pub fn own_move(db: State, user: User, code: Str, round: Int, seat: Int) -> Move? {
  own(user, try db.move_rows().get((code, round, seat)))
}

pub fn own<T: Copy>(user: User, stored: Private<T>) -> T? {
  claim (result is not none) == (stored.owner == user.id)

  copy try stored.read(private_rows.read_as(user.id))
}

// Returns none for a person's seat.
pub fn robots_exit(db: State, code: Str, seat: Int) -> Exit? {
  claim if result is not none { db.exit_rows().row((code, seat))?.owner == robot_owner }

  stored = try db.exit_rows().get((code, seat))
  copy try stored.read(private_rows.read_as(robot_owner))
}

pub fn exit_after_finish(db: State, code: Str, seat: Int) -> Exit? {
  claim (result is not none) == (db.races.row(code) is some(saved) and saved.stage() is :finished)

  found = try db.races.get(code)
  if found.stage() is :finished { opened(db.exit_rows().get((code, seat))) } else { none }
}

// Opens this round's moves, by seat. It returns none while anyone has yet to choose.
pub fn unseal(db: State, code: Str) -> List<Choice?>? {
  claim (result is not none)
    == (db.races.row(code) is some(saved)
      and saved.stage() is :choosing
      and every driver in saved.drivers { driver.has_chosen or not driver.is_racing() })

  claim if (result, db.races.row(code)) is (some(choices), some(saved)) {
    choices.size == saved.drivers.size
      and every seat in 0..choices.size { is_what_was_sealed(db, code, saved, seat, choices[seat]) }
  }

  found = try db.races.get(code)
  if found.stage() is not :choosing { return none }
  if found.drivers.any(driver => driver.is_racing() and not driver.has_chosen) { return none }
  List.filled_by(found.drivers.size, seat => opened_choice(db, code, found, seat))
}

pub spec fn is_what_was_sealed(
  db: State,
  code: Str,
  saved: Race,
  seat: Int,
  choice: Choice?,
) -> Bool {
  some(:on(space)) = saved.drivers.get(seat)?.place else return choice is none
  made = choice else return false
  holds(db.move_rows().row((code, saved.round(), seat)), made.move)
    and made.takes_own_exit
      == (space.target(made.move) is some(:exit(taken))
        and holds(db.exit_rows().row((code, seat)), taken))
}

// The driver's exit stays secret. This only says whether they're taking it.
fn opened_choice(db: State, code: Str, found: Race, seat: Int) -> Choice? {
  space = try found.drivers[seat].place.space()
  move = opened(db.move_rows().get((code, found.round(), seat)))
  exit = opened(db.exit_rows().get((code, seat)))
  Choice { move, takes_own_exit: space.target(move) == some(:exit(exit)) }
}

fn opened<T: Copy>(row: Private<T>?) -> T {
  stored = row else panic("a secret is saved before it's needed")
  copy (stored.read(private_rows.read_as(stored.owner)) else never)
}
