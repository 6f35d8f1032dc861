// What the first screen shows of a user's own races.
import fields
import server/backend { User }
import ../share/cars { Paint }
import ../share/stages { Stage }
import ./access
import ./race { Race }
import ./state { State }

pub data ListedRace {
  key code: Text,
  host_name: Text,
  time: Moment,  // when it ended, or until then, when it was opened
  stage: Stage,
  round: Int,
  car_count: Int,
  my_paint: Paint,
  is_my_turn: Bool,
  winners: List<Text>,
}

const results_listed = 6

// Every race that isn't over, and then the latest results. The newest of each come first.
export query my_races(user: User, db: State) -> List<ListedRace> {
  newest_first = access.races_of(db, user)
    .map(((code, race)) => listed(user, code, race))
    .sorted_by(race => race.time)
    .reversed()

  var results = newest_first.filter(race => race.stage is :finished)
  results.truncate(results_listed)
  newest_first.filter(race => race.stage is not :finished) + results
}

fn listed(user: User, code: Str, race: Race) -> ListedRace {
  me = race.drivers[race.seat_of(user.id) else panic("the index has only their races")]
  ListedRace {
    code,
    host_name: race.drivers[race.host_seat()].name,
    time: race.ended() else race.opened,
    stage: race.stage(),
    round: race.round(),
    car_count: race.drivers.size,
    my_paint: me.paint,
    is_my_turn: race.is_waiting_for(me),
    winners: race.drivers.filter(driver => race.is_winner(driver)).map(driver => driver.name),
  }
}

// `number` only tells apart two people who have the same name.
pub data Standing { number: Int, name: Text, races: Int = 0, wins: Int = 0, fibs: Int = 0 }

pub Standing is fields.Fields

// How each person has done in the finished races that the user drove in.
export query standings(user: User, db: State) -> List<Standing> {
  var by_user = Map<Text, Standing>()
  for (_, race) in access.races_of(db, user) {
    if race.stage() is not :finished { continue }
    for driver in race.drivers {
      id = driver.user_id else continue
      newcomer = Standing { number: by_user.size, name: driver.name }
      edit standing = by_user.get_or_insert(id, newcomer)
      standing.races += 1
      standing.fibs += driver.fibs_told
      if race.is_winner(driver) { standing.wins += 1 }
    }
  }

  by_user.values()
}
