// What a user is shown of one race.
import calls
import server/backend { User }
import ../share/cars { FibCount, Paint, Place, max_fibs }
import ../share/lengths { Length }
import ../share/roundabout { Exit, Move }
import ../share/stages { Stage }
import ../share/traffic { Turn }
import ./access
import ./cup_view { CupView }
import ./race { Driver, Race }
import ./state { State }

// `exit` is none unless this user may know it.
pub data Car {
  key paint: Paint,
  name: Text,        // to show, with the paint if another car shares it
  plain_name: Text,  // to know the driver by, which doesn't change when a namesake comes or goes
  is_robot: Bool,
  is_host: Bool,
  is_mine: Bool,
  is_winner: Bool,
  place: Place,
  signal: Move?,
  has_chosen: Bool,
  fibs_left: FibCount,
  exit: Exit?,
}

pub data RaceView {
  code: Text,
  host_name: Text,
  length: Length,
  stage: Stage,
  round: Int,
  cars: List<Car>,
  history: List<List<Turn?>>,  // by round, and then in the order of `cars`
  my_sealed_move: Move?,
  has_rematch: Bool,
  cup: CupView?,  // none in the lobby, and for a single race
}

// Returns the code as it's properly written.
export query find(_user: User, db: State, code: Text) -> Text {
  tidied = code.replace(" ", "").upper_ascii()
  if not db.races.has(tidied) {
    fail calls.invalid("There’s no race with that code.", field: "code")
  }

  tidied
}

export query show(user: User, db: State, code: Text) -> RaceView {
  race = access.race(db, code)
  cup = access.cup_with_races(db, code)

  // A cup's first race has its whole field, so a host or a namesake who is sitting out is there.
  first = cup?.first else race
  names = first.shown_names()
  cars = List.filled_by(race.drivers.size, seat => {
    driver = race.drivers[seat]
    name = names[first.seat_with(driver.paint)]
    shown_car(user, race, driver, name, known_exit(user, db, code, seat))
  })

  RaceView {
    code,
    host_name: names[first.host_seat()],
    length: access.length_of(db, code),
    stage: race.stage(),
    round: race.round(),
    cars,
    history: race.history,
    my_sealed_move: sealed_move(user, db, code, race),
    has_rematch: access.open_rematch(db, race) is not none,
    cup: cup.map(found => cup_view.shown_cup(user, db, code, found)),
  }
}

fn sealed_move(user: User, db: State, code: Str, race: Race) -> Move? {
  access.own_move(db, user, code, race.round(), try race.seat_of(user.id))
}

fn known_exit(user: User, db: State, code: Str, seat: Int) -> Exit? {
  access.own_exit(db, user, code, seat) else access.exit_after_finish(db, code, seat)
}

fn shown_car(user: User, race: Race, driver: Driver, name: Str, exit: Exit?) -> Car {
  Car {
    paint: driver.paint,
    name,
    plain_name: driver.name,
    is_robot: driver.is_robot(),
    is_host: driver.user_id == race.host_id,
    is_mine: driver.user_id == user.id,
    is_winner: race.is_winner(driver),
    place: driver.place,
    signal: driver.signal,
    has_chosen: driver.has_chosen,
    fibs_left: max_fibs - driver.fibs_told,
    exit,
  }
}
