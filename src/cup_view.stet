// What a user is shown of a cup.
import fields
import server/backend { User }
import ../share/cars { Paint }
import ./access
import ./cup { Series }
import ./race { Driver }
import ./scoring { Score, Tally }
import ./state { State }

pub data CupLine {
  key paint: Paint,
  name: Text,
  is_mine: Bool,
  points: List<Int?>,  // by finished race, and none where it sat out
  total: Int,
  wins: Int,
  is_champion: Bool,
}

pub CupLine is fields.Fields

// The cup as it stands now, seen from one of its races.
pub data CupView {
  races: List<Text>,     // the codes of those so far
  number: Int,           // which of them this is, from 1
  scores: List<Score>,   // what this one gave each of its cars, once it's over
  lines: List<CupLine>,  // with the leader first
  is_over: Bool,
  is_in_latest: Bool,  // whether the user has a car in the latest race
}

pub fn shown_cup(user: User, db: State, code: Str, series: Series) -> CupView {
  names = series.first.shown_names()
  tallies = table_of(db, series)
  CupView {
    races: series.cup.races,
    number: (series.cup.races.find(code) else panic("a cup lists its races")) + 1,
    scores: result_of(db, code) else [],
    lines: tallies.map(tally => {
      seat = series.first.seat_with(tally.paint)
      CupLine {
        paint: tally.paint,
        name: names[seat],
        is_mine: series.first.drivers[seat].user_id == user.id,
        points: tally.points,
        total: tally.total,
        wins: tally.wins,
        is_champion: series.is_over() and scoring.is_on_top(tally, tallies),
      }
    }),
    is_over: series.is_over(),
    is_in_latest: series.latest.seat_of(user.id) is not none,
  }
}

// There are none until the cup is over.
pub fn champions(db: State, series: Series) -> List<Driver> {
  if not series.is_over() { return [] }
  tallies = table_of(db, series)
  series.first.drivers.filter(driver => tallies.any(tally => {
    tally.paint == driver.paint and scoring.is_on_top(tally, tallies)
  }))
}

pub fn table_of(db: State, series: Series) -> List<Tally> {
  results = series.cup.races.filter_map(code => result_of(db, code))
  scoring.tallies(series.first.drivers.map(driver => driver.paint), results)
}

// Returns none until the race is over, since the points would give its exits away.
fn result_of(db: State, code: Str) -> List<Score>? {
  race = try db.races.get(code)
  if race.stage() is not :finished { return none }
  exits = List.filled_by(race.drivers.size, seat => {
    access.exit_after_finish(db, code, seat) else panic("the race is over")
  })

  scoring.scores(race, exits)
}
