// A cup as it's saved, under the code of its first race. Anyone who has a code may know all of
// this.
import ../share/lengths { Length }
import ./race { Driver, Race }

// Who has said "Ready" for the next race, by user id. It begins when the first of them does.
pub data RollCall { began: Moment, ready: List<Text> }

// A single race has none.
pub data Cup {
  length: Length,
  races: List<Text>,  // the codes of those so far, from the first
  roll_call: RollCall? = none,
  ended_early: Moment? = none,  // when it was ended for want of a second car
}

pub fn Cup.latest_code(self) -> Text { @races.last() else panic("a cup lists its first race") }

// A cup that has started: the code that it's saved under, its row, and two of its races, looked up.
// The drivers of its first race are its field.
pub data CupWithRaces { code: Text, row: Cup, first: Race, latest: Race }

pub fn CupWithRaces.ended(self) -> Moment? {
  if @row.races.size >= @row.length.races { @latest.ended() } else { @row.ended_early }
}

pub fn CupWithRaces.is_over(self) -> Bool { @ended() is not none }

pub fn CupWithRaces.is_between_races(self) -> Bool {
  @latest.stage() is :finished and not @is_over()
}

pub fn CupWithRaces.is_ready(self, driver: Driver) -> Bool {
  id = driver.user_id else return true
  @row.roll_call is some(roll_call) and roll_call.ready.has(id)
}

pub fn CupWithRaces.starters(self) -> List<Driver> {
  @first.drivers.filter(driver => @is_ready(driver))
}

pub fn CupWithRaces.missing(self) -> List<Driver> {
  @first.drivers.filter(driver => not @is_ready(driver))
}
