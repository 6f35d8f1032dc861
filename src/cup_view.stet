// What a user is shown of a cup.
import fields
import server/backend { User }
import ../share/cars { Paint }
import ../share/finish { Finish }
import ./access
import ./cup { CupWithRaces }
import ./race { Driver }
import ./scoring { Score, Tally }
import ./state { State }

pub data CupLine {
  key paint: Paint,
  name: Text,
  is_mine: Bool,
  points: List<Int?>,  // by finished race, and none where it sat out
  total: Int,
  wins: Int,
  is_champion: Bool,
}

pub CupLine is fields.Fields

// Cars that are level have the same `position`, which counts from 1.
pub data Placing { key paint: Paint, finish: Finish, position: Int, points: Int }

// The cup as it stands now, seen from one of its races.
pub data CupView {
  races: List<Text>,        // the codes of those so far
  number: Int,              // which of them this is, from 1
  placings: List<Placing>,  // what this one gave each of its cars, once it's over
  lines: List<CupLine>,     // with the leader first
  is_over: Bool,
  is_in_latest: Bool,  // whether the user has a car in the latest race
}

pub fn shown_cup(user: User, db: State, code: Str, cup: CupWithRaces) -> CupView {
  // Each car's points and total are what the cup's finished races gave it.
  claim result.lines.size == cup.first.drivers.size
  claim every line in result.lines {
    tally = Tally { paint: line.paint, points: line.points, total: line.total, wins: line.wins }
    scoring.is_true_tally(tally, saved_results(db, cup))
  }

  names = cup.first.shown_names()
  tallies = table_of(db, cup)
  CupView {
    races: cup.row.races,
    number: (cup.row.races.find(code) else panic("a cup lists its races")) + 1,
    placings: (db.scores.get(code) else []).map(placing),
    lines: tallies.map(tally => {
      seat = cup.first.seat_with(tally.paint)
      CupLine {
        paint: tally.paint,
        name: names[seat],
        is_mine: cup.first.drivers[seat].user_id == user.id,
        points: tally.points,
        total: tally.total,
        wins: tally.wins,
        is_champion: cup.is_over() and scoring.is_on_top(tally, tallies),
      }
    }),
    is_over: cup.is_over(),
    is_in_latest: cup.latest.seat_of(user.id) is not none,
  }
}

fn placing(score: Score) -> Placing {
  Placing {
    paint: score.paint,
    finish: score.finish,
    position: score.position,
    points: score.points,
  }
}

// There are none until the cup is over.
pub fn champions(db: State, cup: CupWithRaces) -> List<Driver> {
  if not cup.is_over() { return [] }
  tallies = table_of(db, cup)
  cup.first.drivers.filter(driver => tallies.any(tally => {
    tally.paint == driver.paint and scoring.is_on_top(tally, tallies)
  }))
}

pub fn table_of(db: State, cup: CupWithRaces) -> List<Tally> {
  scoring.tallies(cup.first.drivers.map(driver => driver.paint), saved_results(db, cup))
}

// Only a race that's over has any.
fn saved_results(db: State, cup: CupWithRaces) -> List<List<Score>> {
  cup.row.races.filter_map(code => db.scores.get(code))
}
