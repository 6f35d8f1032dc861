// A cup's points. They aren't saved, so they can't disagree with the races, or be counted twice.
import ../share/cars { FibCount, Paint }
import ../share/roundabout { Exit }
import ../share/route
import ./race { Driver, Race }

const winners_bonus = 2

// How a car stood when its race ended.
pub type Finish = home(fibs: FibCount) | on_road(rounds: Int, fibs: FibCount) | out

fn finish_of(driver: Driver, exit: Exit) -> Finish {
  match driver.place {
    :home(_) => :home(driver.fibs_told)
    :on(space) => :on_road(route.rounds_to(exit, space), driver.fibs_told)
    else => :out
  }
}

// A lower one is placed ahead.
fn Finish.order(self) -> (Int, Int, Int) {
  match self {
    :home(fibs) => (1, 0, fibs)
    :on_road(rounds, fibs) => (2, rounds, fibs)
    :out => (3, 0, 0)
  }
}

// Cars that are level have the same `position`, which counts from 1.
pub data Score { paint: Paint, finish: Finish, position: Int, is_winner: Bool, points: Int }

// What a finished race gave each car. `exits` and the result are by seat.
pub fn scores(race: Race, exits: [Exit]) -> List<Score> {
  require exits.size == race.drivers.size

  finishes = List.filled_by(exits.size, seat => finish_of(race.drivers[seat], exits[seat]))
  List.filled_by(exits.size, seat => {
    (driver, finish) = (race.drivers[seat], finishes[seat])
    is_winner = race.is_winner(driver)
    behind = finishes.count(other => finish.order() < other.order())
    Score {
      paint: driver.paint,
      finish,
      position: finishes.count(other => other.order() < finish.order()) + 1,
      is_winner,
      points: behind + (if is_winner { winners_bonus } else { 0 }),
    }
  })
}

// One car's line in a cup's table.
pub data Tally {
  paint: Paint,
  points: List<Int?>,  // by finished race, and none where it sat out
  total: Int,
  wins: Int,
}

// A higher one is nearer to being champion.
fn Tally.merit(self) -> (Int, Int, Int) {
  latest = if @points.last() is some(some(points)) { points } else { 0 }
  (@total, @wins, latest)
}

// The table, with the leader first. `results` has the scores of each finished race, from the first.
pub fn tallies(field: [Paint], results: [List<Score>]) -> List<Tally> {
  field.map(paint => tally(paint, results)).sorted_by(line => {
    (total, wins, latest) = line.merit()
    (-total, -wins, -latest)
  })
}

fn tally(paint: Paint, results: [List<Score>]) -> Tally {
  own = results.map(race => copy race.first_where(score => score.paint == paint))
  Tally {
    paint,
    points: own.map(score => score?.points),
    total: own.sum(score => score?.points else 0),
    wins: own.count(score => score?.is_winner == true),
  }
}

// Whether this car would be champion, if the cup ended now.
pub fn is_on_top(line: Tally, lines: [Tally]) -> Bool {
  lines.all(other => other.merit() <= line.merit())
}
