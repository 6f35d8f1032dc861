// A race as it's saved. Anyone who has its code may know all of this.
import calls
import ../share/cars { Paint, Place, max_cars }

// `user_id` is none for a robot.
pub data Driver { user_id: Text?, name: Text, paint: Paint, place: Place = :parked }

pub fn Driver.is_robot(self) -> Bool { @user_id is none }

// Whom this driver's secrets belong to.
pub fn Driver.owner(self) -> Text { @user_id else "robot" }

// A driver's position in `drivers` is called their seat.
pub data Race {
  host_id: Text,
  opened: Moment,
  drivers: List<Driver>,
  has_started: Bool = false,
  waiting_since: Moment,  // when the drivers were last asked to signal or to choose
}

pub fn Race.seat_of(self, user_id: Str) -> Int? {
  @drivers.find_where(driver => driver.user_id == user_id)
}

pub fn Race.host_name(self) -> Text {
  @drivers.first_where(driver => driver.user_id == @host_id)?.name
    else panic("the host can't leave")
}

// The paint for the next car that's entered.
pub fn Race.free_paint(self) -> Paint {
  Paint.all.first_where(paint => @drivers.all(driver => driver.paint != paint))
    else fail calls.invalid("This race is full. It has room for {max_cars} cars.")
}
