// A race as it's saved. Anyone who has its code may know all of this.
import calls
import unicode
import server/store
import ../share/cars { FibCount, Paint, Place, max_cars }
import ../share/roundabout { Move }
import ../share/stages { Stage, max_rounds }
import ../share/traffic { Turn }

pub data Driver {
  user_id: Text?,  // none for a robot
  name: Text,
  paint: Paint,
  place: Place = :parked,
  signal: Move? = none,
  has_chosen: Bool = false,

  // A fib is counted when it's played. Counting it when it's sealed would give it away.
  fibs_told: FibCount = 0,
}

pub fn Driver.is_robot(self) -> Bool { @user_id is none }
pub fn Driver.is_racing(self) -> Bool { @place is :on(_) }

pub fn Driver.can_steer(self, move: Move) -> Bool { @place is :on(space) and space.allows(move) }

// One of a cup's field, as they come to another of its races: parked, and with both fibs.
pub fn Driver.in_fresh_car(self) -> Driver {
  Driver { user_id: @user_id, name: @name, paint: @paint }
}

// No account has this id.
pub const robot_owner = "robot"

// Whom this driver's secrets belong to.
pub fn Driver.owner(self) -> Text { @user_id else robot_owner }

// A call for the tow truck, which warns everyone whom the race is waiting for.
pub data TowCall { caller: Paint, made: Moment }

// A driver's position in `drivers` is called their seat.
pub data Race {
  host_id: Text,
  opened: Moment,
  drivers: List<Driver>,
  has_started: Bool = false,
  history: List<List<Turn?>> = [],  // by round, and then by seat
  stage_began: Moment,              // for a race that's over, when it ended
  rematch: Text? = none,            // the code of the race that follows this one
  tow_call: TowCall? = none,        // the latest of the current stage, which may have lapsed

  // In a cup's later races, the code of its first. Their host is the cup's, who may be sitting out.
  first_of_cup: Text? = none,
}

// Saved races have this field under its old name.
pub Race is store.Row { stage_began as "waiting_since" }

pub fn Race.round(self) -> Int { @history.size + 1 }

// A cup's later races are started as they're opened, and have no lobby.
pub fn Race.is_later_race(self) -> Bool { @first_of_cup is not none }

// The stage isn't saved, so it can't disagree with the drivers.
pub fn Race.stage(self) -> Stage {
  // Other claims speak of stages, so only these would notice a mistake here.
  claim if result is :choosing {
    every driver in @drivers {
      if driver.is_racing() { driver.signal is not none }
    }
  }

  claim if result is :signaling {
    any driver in @drivers { driver.is_racing() and driver.signal is none }
  }

  claim if @has_started and any driver in @drivers { driver.place is :home(_) } {
    result is :finished
  }

  // A race goes on until someone is home, no person is left on the road, or it's gridlock.
  claim (result is :lobby) == not @has_started
  claim (result is :finished)
    == (@has_started
      and (@history.size >= 30
        or any driver in @drivers { driver.place is :home(_) }
        or every driver in @drivers { driver.user_id is none or driver.place is not :on(_) }))

  if not @has_started { return :lobby }
  if @is_over() { return :finished }
  if @drivers.any(driver => driver.is_racing() and driver.signal is none) { return :signaling }
  :choosing
}

pub fn Race.ended(self) -> Moment? {
  if @stage() is :finished { @stage_began } else { none }
}

pub fn Race.is_waiting_for(self, driver: Driver) -> Bool {
  match @stage() {
    :signaling => driver.is_racing() and driver.signal is none
    :choosing => driver.is_racing() and not driver.has_chosen
    :lobby | :finished => false
  }
}

// Robots don't race on by themselves.
fn Race.is_over(self) -> Bool {
  @drivers.any(driver => driver.place is :home(_))
    or @drivers.all(driver => driver.is_robot() or not driver.is_racing())
    or @history.size >= max_rounds
}

// If several get home in the same round, those who told the fewest fibs win.
pub fn Race.is_winner(self, driver: Driver) -> Bool {
  claim result
    == (driver.place is :home(_) and not any other in @drivers {
      other.place is :home(_) and other.fibs_told < driver.fibs_told
    })

  driver.place is :home(_)
    and @drivers.all(other => other.place is not :home(_) or other.fibs_told >= driver.fibs_told)
}

// Nobody is called a winner while the race goes on, and a photo finish never leaves it without one.
pub proof fn a_race_is_won_once_someone_is_home(race: Race) {
  require race.has_started

  spec is_won = any driver in race.drivers { race.is_winner(driver) }
  claim if is_won { race.stage() is :finished }
  claim is_won == any driver in race.drivers { driver.place is :home(_) }
}

pub fn Race.seat_of(self, user_id: Str) -> Int? {
  claim if result is some(seat) { @drivers.get(seat)?.user_id == user_id }
  claim (result is none) == every driver in @drivers { driver.user_id != user_id }

  @drivers.find_where(driver => driver.user_id == user_id)
}

// This is only for a single race or a cup's first, since the host may sit out a later one.
pub fn Race.host_seat(self) -> Int {
  require not @is_later_race()

  @seat_of(@host_id) else panic("the host drives in a first race")
}

pub fn Race.seat_with(self, paint: Paint) -> Int {
  @drivers.find_where(driver => driver.paint == paint) else panic("a car keeps its paint")
}

// What the race's screen calls each car, by seat. A name that's shared is followed by the paint.
pub fn Race.shown_names(self) -> List<Text> {
  keys = @drivers.map(driver => unicode.name_key(driver.name))
  List.filled_by(@drivers.size, seat => {
    driver = @drivers[seat]
    is_shared = keys.count(key => key == keys[seat]) > 1
    if is_shared { "{driver.name} ({driver.paint.name})" } else { driver.name }
  })
}

// The paint for the next car that's entered.
pub fn Race.free_paint(self) -> Paint {
  claim succeeds == (@drivers.size < 6)
  claim if succeeds {
    every driver in @drivers { driver.paint != result }
  }

  if @drivers.size >= max_cars {
    fail calls.invalid("This race is full. It has room for {max_cars} cars.")
  }

  Paint.all.first_where(paint => @drivers.all(driver => driver.paint != paint))
    else panic("there's a paint for every car")
}
