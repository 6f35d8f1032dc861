// Taking a car out of a race, so that one driver who has gone can't hold up the rest for ever.
import calls
import server/backend { Now, User }
import ../share/cars { Paint }
import ./access
import ./acts
import ./fair_play
import ./race { Race }
import ./referee
import ./sound_race
import ./state { State }

const patience = 2m

export mutation retire(user: User, edit db: State, now: Now, code: Text) {
  claim if succeeds { acts.is_fair_change(old db, db, user.id, now) }

  var race = access.race(db, code)
  seat = access.seat_in_round(race, user, race.round())
  race.drivers[seat].place = :retired
  referee.carry_on(user, edit db, code, race, now)
}

// Returns why the driver in this seat may not call the tow truck, or none if they may.
fn tow_refusal(race: Race, seat: Int, now: Moment) -> Str? {
  if race.is_waiting_for(race.drivers[seat]) { return "Take your own turn first." }
  if now < race.waiting_since + patience { return "Every driver gets two minutes to decide." }
  none
}

export query may_tow(user: User, db: State, now: Now, code: Text) -> Bool {
  // It says yes exactly when the rulebook would let this user tow someone.
  claim if succeeds and db.is_valid() {
    result
      == (db.races.row(code) is some(saved)
        and sound_race.is_under_way(saved)
        and fair_play.is_kept_waiting(saved, user.id, now))
  }

  race = access.race(db, code)
  seat = race.seat_of(user.id) else return false
  race.stage() is :signaling | :choosing
    and race.drivers[seat].is_racing()
    and tow_refusal(race, seat, now) is none
}

export mutation tow(user: User, edit db: State, now: Now, code: Text, round: Int, paint: Paint) {
  claim if succeeds { acts.is_fair_change(old db, db, user.id, now) }

  // The car that was named is towed, and no other.
  claim if succeeds and old db.is_valid() {
    (old db.races.row(code), db.races.row(code)) is (some(was), some(saved))
      and every at, driver in was.drivers {
        (saved.drivers.get(at)?.place == :towed)
          == (driver.place is :towed or driver.paint == paint)
      }
  }

  var race = access.race(db, code)
  seat = access.seat_in_round(race, user, round)
  slow = race.drivers.find_where(driver => driver.paint == paint and race.is_waiting_for(driver))
    else fail calls.invalid("The race isn’t waiting for that driver any more.")

  if tow_refusal(race, seat, now) is some(reason) { fail calls.invalid(reason) }
  prove if db.is_valid() {
    every at, driver in race.drivers { (driver.paint == paint) == (at == slow) }
  }

  race.drivers[slow].place = :towed
  referee.carry_on(user, edit db, code, race, now)
}
