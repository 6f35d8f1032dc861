// What a user is shown of a cup.
import fields
import server/backend { User }
import ../share/cars { Paint }
import ../share/finish { Finish }
import ./access
import ./cup { Series }
import ./race { Driver }
import ./scoring { Score, Tally }
import ./state { State }

pub data CupLine {
  key paint: Paint,
  name: Text,
  is_mine: Bool,
  points: List<Int?>,  // by finished race, and none where it sat out
  total: Int,
  wins: Int,
  is_champion: Bool,
}

pub CupLine is fields.Fields

// Cars that are level have the same `position`, which counts from 1.
pub data Placing { key paint: Paint, finish: Finish, position: Int, points: Int }

// The cup as it stands now, seen from one of its races.
pub data CupView {
  races: List<Text>,        // the codes of those so far
  number: Int,              // which of them this is, from 1
  placings: List<Placing>,  // what this one gave each of its cars, once it's over
  lines: List<CupLine>,     // with the leader first
  is_over: Bool,
  is_in_latest: Bool,  // whether the user has a car in the latest race
}

pub fn shown_cup(user: User, db: State, code: Str, series: Series) -> CupView {
  // Each car's points and total are what the cup's finished races gave it.
  claim result.lines.size == series.first.drivers.size
  claim every line in result.lines {
    tally = Tally { paint: line.paint, points: line.points, total: line.total, wins: line.wins }
    scoring.is_true_tally(tally, saved_results(db, series))
  }

  names = series.first.shown_names()
  tallies = table_of(db, series)
  CupView {
    races: series.cup.races,
    number: (series.cup.races.find(code) else panic("a cup lists its races")) + 1,
    placings: (db.scores.get(code) else []).map(placing),
    lines: tallies.map(tally => {
      seat = series.first.seat_with(tally.paint)
      CupLine {
        paint: tally.paint,
        name: names[seat],
        is_mine: series.first.drivers[seat].user_id == user.id,
        points: tally.points,
        total: tally.total,
        wins: tally.wins,
        is_champion: series.is_over() and scoring.is_on_top(tally, tallies),
      }
    }),
    is_over: series.is_over(),
    is_in_latest: series.latest.seat_of(user.id) is not none,
  }
}

fn placing(score: Score) -> Placing {
  Placing {
    paint: score.paint,
    finish: score.finish,
    position: score.position,
    points: score.points,
  }
}

// There are none until the cup is over.
pub fn champions(db: State, series: Series) -> List<Driver> {
  if not series.is_over() { return [] }
  tallies = table_of(db, series)
  series.first.drivers.filter(driver => tallies.any(tally => {
    tally.paint == driver.paint and scoring.is_on_top(tally, tallies)
  }))
}

pub fn table_of(db: State, series: Series) -> List<Tally> {
  scoring.tallies(series.first.drivers.map(driver => driver.paint), saved_results(db, series))
}

// Only a race that's over has any.
fn saved_results(db: State, series: Series) -> List<List<Score>> {
  series.cup.races.filter_map(code => db.scores.get(code))
}
