// A cup's points. Each race's are saved as it ends. The totals aren't, so they can't disagree with
// those.
import ../share/cars { Paint }
import ../share/finish { Finish }
import ../share/roundabout { Exit }
import ../share/route
import ./fair_points
import ./race { Driver, Race }

const winners_bonus = 2

fn finish_of(driver: Driver, exit: Exit) -> Finish {
  match driver.place {
    :home(_) => :home(driver.fibs_told)
    :on(space) => :on_road(route.rounds_to(exit, space), driver.fibs_told)
    else => :out
  }
}

// Cars that are level have the same `position`, which counts from 1.
pub data Score { paint: Paint, finish: Finish, position: Int, is_winner: Bool, points: Int }

// What a finished race gave each car. `exits` and the result are by seat.
pub fn scores(race: Race, exits: [Exit]) -> List<Score> {
  require exits.size == race.drivers.size
  claim fair_points.add_up(race, result)
  claim every seat, score in result {
    fair_points.is_true_finish(race.drivers[seat], exits[seat], score.finish)
  }

  // No car scores as much as one that's placed ahead of it.
  claim every one in result {
    every other in result {
      if fair_points.is_ahead(one.finish, other.finish) { one.points > other.points }
    }
  }

  finishes = List.filled_by(exits.size, seat => finish_of(race.drivers[seat], exits[seat]))
  List.filled_by(exits.size, seat => {
    (driver, finish) = (race.drivers[seat], finishes[seat])
    is_winner = race.is_winner(driver)
    behind = finishes.count(other => finish.order() < other.order())
    Score {
      paint: driver.paint,
      finish,
      position: finish.position_among(finishes),
      is_winner,
      points: behind + (if is_winner { winners_bonus } else { 0 }),
    }
  })
}

// One car's line in a cup's table.
pub data Tally {
  paint: Paint,
  points: List<Int?>,  // by finished race, and none where it sat out
  total: Int,
  wins: Int,
}

// A higher one is nearer to being champion.
fn Tally.merit(self) -> (Int, Int, Int) {
  latest = if @points.last() is some(some(points)) { points } else { 0 }
  (@total, @wins, latest)
}

// The table, with the leader first. `results` has the scores of each finished race, from the first.
pub fn tallies(field: [Paint], results: [List<Score>]) -> List<Tally> {
  claim result.size == field.size
  claim every paint in field {
    any line in result { line.paint == paint }
  }

  claim every line in result { is_true_tally(line, results) }
  claim every i in 1..result.size { not outranks(result[i], result[i - 1]) }

  field.map(paint => tally(paint, results)).sorted_by(line => {
    (total, wins, latest) = line.merit()
    (-total, -wins, -latest)
  })
}

fn tally(paint: Paint, results: [List<Score>]) -> Tally {
  claim result.paint == paint and is_true_tally(result, results)

  own = results.map(race => copy race.first_where(score => score.paint == paint))
  Tally {
    paint,
    points: own.map(score => score?.points),
    total: own.sum(score => score?.points else 0),
    wins: own.count(score => score?.is_winner == true),
  }
}

// Each race is counted once, and one that the car sat out gives it nothing.
pub spec fn is_true_tally(line: Tally, results: [List<Score>]) -> Bool {
  line.points.size == results.size
    and every at, race in results { line.points[at] == score_in(race, line.paint)?.points }
    and line.total == results.sum(race => score_in(race, line.paint)?.points else 0)
    and line.wins == results.count(race => score_in(race, line.paint)?.is_winner == true)
}

spec fn score_in(race: [Score], paint: Paint) -> Score? {
  race.first_where(score => score.paint == paint)
}

// Whether this car would be champion, if the cup ended now.
pub fn is_on_top(line: Tally, lines: [Tally]) -> Bool {
  claim result == not any other in lines { outranks(other, line) }

  lines.all(other => other.merit() <= line.merit())
}

spec fn outranks(one: Tally, other: Tally) -> Bool {
  if one.total != other.total { return one.total > other.total }
  if one.wins != other.wins { return one.wins > other.wins }
  last_points(one) > last_points(other)
}

spec fn last_points(line: Tally) -> Int {
  if line.points.is_empty() { 0 } else { line.points[line.points.size - 1] else 0 }
}
