// Why starting a cup's next race keeps the rulebook's rules.
part of next_race

import ../robots
import ../rulebook

// `cup` is the saved cup, and the caller may start its next race with those who are ready in it.
spec fn may_start(db: State, saved: Cup, cup: CupWithRaces, user_id: Str, now: Moment) -> Bool {
  cup.row == Cup { ..saved, roll_call: cup.row.roll_call }
    and db.races.row(cup.code) == cup.first
    and fair_cup.is_open_to(db, cup.code, saved, user_id)
    and every car in cup.first.drivers {
      cup.is_ready(car) == fair_cup.is_ready(saved, car, user_id)
        and (cup.is_ready(car) or fair_cup.has_waited(saved, user_id, now))
    }
}

spec fn are_entrants(drivers: [Driver], cup: CupWithRaces) -> Bool {
  (every driver in drivers {
    driver == Driver { user_id: driver.user_id, name: driver.name, paint: driver.paint }
      and any car in cup.first.drivers { fair_cup.is_same_car(car, driver) and cup.is_ready(car) }
  })
    and every car in cup.first.drivers {
      not cup.is_ready(car) or any driver in drivers { fair_cup.is_same_car(car, driver) }
    }
}

spec fn all_differ(drivers: [Driver]) -> Bool {
  every a, one in drivers {
    every b, other in drivers {
      a == b or (one.paint != other.paint and (one.is_robot() or one.user_id != other.user_id))
    }
  }
}

// The only new race is `parked`, which is now under way, and the only new secrets are its exits.
spec fn has_started_race(
  before: State,
  after: State,
  code: Str,
  parked: Race,
  now: Moment,
) -> Bool {
  saved = after.races.row(code) else return false
  before.races.row(code) is none
    and after.races.differs_only_at(before.races, code)
    and saved.host_id == parked.host_id
    and saved.first_of_cup == parked.first_of_cup
    and saved.drivers.size == parked.drivers.size
    and starting.has_dealt(before, after, code, parked, parked.drivers.size)
    and robots.keeps_old_moves(before, after)
    and referee.is_scored(before, after, code)
    and if before.is_valid() {
      sound_race.is_sound(saved)
        and fair_cup.starts_afresh(saved, now)
        and (every seat, car in parked.drivers { fair_cup.is_same_car(car, saved.drivers[seat]) })
        and robots.keeps_old_moves(after, before)
    }
}

proof fn later_race_keeps_the_rules(
  before: State,
  after: State,
  cup: CupWithRaces,
  code: Str,
  parked: Race,
  user_id: Str,
  now: Moment,
) {
  require before.cups.row(cup.code) is some(saved) and may_start(before, saved, cup, user_id, now)
  require code.size >= 12
  require parked.host_id == cup.first.host_id and parked.first_of_cup == cup.code
  require parked.drivers.size >= 2 and are_entrants(parked.drivers, cup)
  require has_started_race(before, after, code, parked, now)
  require after.cups.differs_only_at(before.cups, cup.code)
  require after.cups.row(cup.code) is some(row)
    and row == Cup { ..cup.row, races: row.races, roll_call: none }
    and row.races == cup.row.races + [code]
  claim acts.is_fair_change(before, after, user_id, now)

  prove rulebook.broken_lock(before, after, user_id) is none

  if before.is_valid() {
    prove after.is_valid()
    prove rulebook.broken_for_drivers(before, after, user_id, now) is none
    prove rulebook.broken_for_rounds(before, after) is none
    prove rulebook.broken_for_secrets(before, after, user_id) is none
    prove rulebook.broken_for_cups(before, after, user_id, now) is none
  }
}
