// What a user is shown of one race.
import server/backend { User }
import ../share/cars { Paint }
import ./access
import ./race { Driver, Race }
import ./state { State }

pub data Car { key paint: Paint, name: Text, is_robot: Bool, is_host: Bool, is_mine: Bool }

pub data RaceView { code: Text, host_name: Text, cars: List<Car> }

export query show(user: User, db: State, code: Text) -> RaceView {
  race = access.race(db, code)
  cars = race.drivers.map(driver => shown_car(user, race, driver))
  RaceView { code, host_name: race.host_name(), cars }
}

fn shown_car(user: User, race: Race, driver: Driver) -> Car {
  Car {
    paint: driver.paint,
    name: driver.name,
    is_robot: driver.is_robot(),
    is_host: driver.user_id == race.host_id,
    is_mine: driver.user_id == user.id,
  }
}
