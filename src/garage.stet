// What the first screen shows of a user's own races.
import fields
import server/backend { User }
import ../share/cars { Paint }
import ../share/lengths { Length }
import ../share/stages { Stage }
import ./access
import ./cup { CupWithRaces }
import ./cup_view
import ./race { Race }
import ./state { State }

// A cup is listed once. Its `code`, `stage` and `round` are then those of its latest race, and its
// `winners` are its champions.
pub data ListedRace {
  key code: Text,
  host_name: Text,
  time: Moment,  // when it ended, or until then, when it was opened
  length: Length,
  number: Int = 1,  // which of a cup's races is the latest
  is_over: Bool,
  stage: Stage,
  round: Int,
  car_count: Int,
  my_paint: Paint,
  is_my_turn: Bool,
  winners: List<Text>,
}

const results_listed = 6

// Every race that isn't over, and then the latest results. The newest of each come first.
export query my_races(user: User, db: State) -> List<ListedRace> {
  newest_first = access.races_of(db, user)
    .filter(((_, race)) => not race.is_later_race())  // A cup's whole field is in its first race.
    .map(((code, first)) => listed(user, db, code, first))
    .sorted_by(race => race.time)
    .reversed()

  var results = newest_first.filter(race => race.is_over)
  results.truncate(results_listed)
  newest_first.filter(race => not race.is_over) + results
}

// Unless it began a cup that has started, `first` is the latest race too.
fn listed(user: User, db: State, code: Str, first: Race) -> ListedRace {
  cup = access.cup_with_races_from(db, code)
  latest = cup?.latest else first
  me = first.drivers[first.seat_of(user.id) else panic("the index has only their races")]
  (ended, winners) = match cup {
    some(found) => (found.ended(), cup_view.champions(db, found))
    none => (first.ended(), first.drivers.filter(driver => first.is_winner(driver)))
  }

  is_my_turn = if cup is some(found) and found.is_between_races() {
    not found.is_ready(me)
  } else {
    latest.seat_of(user.id) is some(seat) and latest.is_waiting_for(latest.drivers[seat])
  }

  ListedRace {
    code: cup?.row.latest_code() else Text(code),
    host_name: first.drivers[first.host_seat()].name,
    time: ended else first.opened,
    length: cup?.row.length else access.length_from(db, code),  // A lobby may be set to a cup.
    number: cup?.row.races.size else 1,
    is_over: ended is not none,
    stage: latest.stage(),
    round: latest.round(),
    car_count: first.drivers.size,
    my_paint: me.paint,
    is_my_turn,
    winners: winners.map(driver => driver.name),
  }
}

// `number` only tells apart two people who have the same name.
pub data Standing {
  number: Int,
  name: Text,
  races: Int = 0,
  wins: Int = 0,
  cups: Int = 0,
  fibs: Int = 0,
}

pub Standing is fields.Fields

// How each person has done in the finished races that the user drove in, and the finished cups
// that they were in.
export query standings(user: User, db: State) -> List<Standing> {
  var by_user = Map<Text, Standing>()
  races = access.races_of(db, user)
  for (_, race) in races {
    if race.stage() is not :finished { continue }
    for driver in race.drivers {
      id = driver.user_id else continue
      newcomer = Standing { number: by_user.size, name: driver.name }
      edit standing = by_user.get_or_insert(id, newcomer)
      standing.races += 1
      standing.fibs += driver.fibs_told
      if race.is_winner(driver) { standing.wins += 1 }
    }
  }

  for id in races.flat_map(((code, _)) => champions_ids(db, code)) {
    edit standing = by_user.get(id) else panic("a champion drove in the cup's first race")
    standing.cups += 1
  }

  by_user.values()
}

// The people who won the cup that began with this race.
fn champions_ids(db: State, code: Str) -> List<Text> {
  cup = access.cup_with_races_from(db, code) else return []
  cup_view.champions(db, cup).filter_map(driver => driver.user_id)
}
