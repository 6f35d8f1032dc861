// Taking a car out of a race, so that one driver who has gone can't hold up the rest for ever.
import calls
import server/backend { Now, User }
import ../share/cars { Paint }
import ./access
import ./acts
import ./countdown { seconds_until }
import ./fair_cup
import ./fair_play
import ./race { Driver, Race, TowCall }
import ./referee
import ./sound_race
import ./state { State }

const time_to_decide = 1m  // from being asked, until the truck can be called
const time_to_arrive = 1m  // from the call, until it can tow
const time_to_lapse = 3m   // from the call, until it has to be made again

export mutation retire(user: User, edit db: State, now: Now, code: Text) {
  claim if succeeds { acts.is_fair_change(old db, db, user.id, now) }

  var race = access.race(db, code)
  seat = access.seat_in_round(race, user, race.round())
  race.drivers[seat].place = :retired
  referee.carry_on(user, edit db, code, race, now)
}

fn standing_call(race: Race, now: Moment) -> TowCall? {
  call = try race.tow_call
  if now < call.made + time_to_lapse { call } else { none }
}

// Returns why this car's driver may not call the tow truck, or none if they may.
fn call_refusal(race: Race, car: Driver, now: Moment) -> Str? {
  if race.is_waiting_for(car) { return "Take your own turn first." }
  if now < race.stage_began + time_to_decide { return "Every driver gets a minute to decide." }
  none
}

// The same for having it tow someone.
fn tow_refusal(race: Race, car: Driver, now: Moment) -> Str? {
  if call_refusal(race, car, now) is some(reason) { return reason }
  call = standing_call(race, now) else return "Call the tow truck first."
  if now < call.made + time_to_arrive { return "The tow truck takes a minute to arrive." }
  none
}

pub data Countdown { caller: Paint, seconds_left: Int }

// `countdown` is none unless a call stands.
pub data Truck { countdown: Countdown?, may_call: Bool, may_tow: Bool }

export query truck(user: User, db: State, now: Now, code: Text) -> Truck {
  // Everyone is told of a call that stands, and is offered just what the rulebook would allow.
  claim if succeeds and db.is_valid() {
    db.races.row(code) is some(saved)
      and is_true_of(result, saved, fair_cup.field_of(db, saved), user.id, now)
  }

  race = access.race(db, code)
  countdown = standing_call(race, now).map(call => Countdown {
    caller: call.caller,
    seconds_left: seconds_until(call.made + time_to_arrive, now),
  })

  if race.stage() is :signaling | :choosing and access.own_car(db, user, race) is some(car) {
    may_call = countdown is none and call_refusal(race, car, now) is none
    return Truck { countdown, may_call, may_tow: tow_refusal(race, car, now) is none }
  }

  Truck { countdown, may_call: false, may_tow: false }
}

spec fn is_true_of(shown: Truck, race: Race, field: [Driver], user_id: Str, time: Moment) -> Bool {
  is_kept_waiting =
    sound_race.is_under_way(race) and fair_play.is_kept_waiting(race, field, user_id, time)
  is_called = fair_play.has_standing_call(race, time)
  shown.may_call == (is_kept_waiting and not is_called)
    and shown.may_tow == (is_kept_waiting and fair_play.has_given_warning(race, time))
    and (shown.countdown is not none) == is_called
    and if shown.countdown is some(countdown) {
      race.tow_call?.caller == countdown.caller
        and (countdown.seconds_left == 0) == fair_play.has_given_warning(race, time)
    }
}

export mutation call_truck(user: User, edit db: State, now: Now, code: Text, round: Int) {
  // Nobody in a race or its cup is left with nothing to do but wait for it.
  claim if old db.is_valid() and old db.races.row(code) is some(was) {
    succeeds
      == (sound_race.is_under_way(was)
        and round == was.round()
        and fair_play.is_kept_waiting(was, fair_cup.field_of(old db, was), user.id, now))
  }

  // It moves no car, and changes no signal and no secret.
  claim identical(db.exit_rows(), old db.exit_rows())
    and identical(db.move_rows(), old db.move_rows())
  claim db.races.differs_only_at(old db.races, code)
  claim if succeeds {
    (old db.races.row(code), db.races.row(code)) is (some(was), some(saved))
      and saved == Race { ..was, tow_call: saved.tow_call }
      and fair_play.has_standing_call(saved, now)
  }

  var race = access.race(db, code)
  car = access.car_in_round(db, user, race, round)
  if call_refusal(race, car, now) is some(reason) { fail calls.invalid(reason) }
  if standing_call(race, now) is not none { return }
  race.tow_call = TowCall { caller: car.paint, made: now }
  db.races.put(code, race)
}

export mutation tow(user: User, edit db: State, now: Now, code: Text, round: Int, paint: Paint) {
  claim if succeeds { acts.is_fair_change(old db, db, user.id, now) }

  // The car that was named is towed, and no other.
  claim if succeeds and old db.is_valid() {
    (old db.races.row(code), db.races.row(code)) is (some(was), some(saved))
      and every at, driver in was.drivers {
        (saved.drivers.get(at)?.place == :towed)
          == (driver.place is :towed or driver.paint == paint)
      }
  }

  var race = access.race(db, code)
  car = access.car_in_round(db, user, race, round)
  slow = race.drivers.find_where(driver => driver.paint == paint and race.is_waiting_for(driver))
    else fail calls.invalid("The race isn’t waiting for that driver any more.")

  if tow_refusal(race, car, now) is some(reason) { fail calls.invalid(reason) }
  prove if db.is_valid() {
    every at, driver in race.drivers { (driver.paint == paint) == (at == slow) }
  }

  race.drivers[slow].place = :towed
  referee.carry_on(user, edit db, code, race, now)
}
