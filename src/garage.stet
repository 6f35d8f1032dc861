// What the first screen shows of a user's own races.
import server/backend { User }
import ./access
import ./state { State }

pub data ListedRace { key code: Text, host_name: Text, opened: Moment }

// The newest come first.
export query my_races(user: User, db: State) -> List<ListedRace> {
  listed = access.races_of(db, user).map(((code, race)) => {
    ListedRace { code, host_name: race.host_name(), opened: race.opened }
  })

  listed.sorted_by(race => race.opened).reversed()
}
