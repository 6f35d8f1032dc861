// Who was really ahead after a round. The page works this out from the history and the exits, and
// it isn't sent the others' exits until the race is over.
import ./cars { FibCount }
import ./finish { Finish }
import ./roundabout { Exit }
import ./route
import ./traffic { Turn }

pub data Runner { key seat: Int, finish: Finish, position: Int }

// The order after the last of `rounds`, with the leader first. Each round and `exits` are by seat.
pub fn after(rounds: [List<Turn?>], exits: [Exit]) -> List<Runner> {
  require not rounds.is_empty()

  // Every car is listed once, one position below the number that are ahead of it.
  claim result.size == exits.size and every seat in 0..exits.size {
    any runner in result { runner.seat == seat }
  }

  claim every runner in result {
    0 <= runner.seat < exits.size
      and runner.finish == finish_after(rounds, runner.seat, exits[runner.seat])
      and runner.position == result.count(other => other.finish.order() < runner.finish.order()) + 1
  }

  claim every i in 1..result.size { result[i - 1].position <= result[i].position }

  finishes = List.filled_by(exits.size, seat => finish_after(rounds, seat, exits[seat]))
  runners = List.filled_by(exits.size, seat => {
    Runner { seat, finish: finishes[seat], position: finishes[seat].position_among(finishes) }
  })

  runners.sorted_by(runner => runner.position)
}

// A car that didn't drive the last of these rounds is out.
pub fn finish_after(rounds: [List<Turn?>], seat: Int, exit: Exit) -> Finish {
  turn = rounds[rounds.size - 1][seat] else return :out
  fibs = FibCount(fibs_told(rounds, seat))
  match turn.end() {
    :space(space) => :on_road(route.rounds_to(exit, space), fibs)
    :exit(taken) => if taken == exit { :home(fibs) } else { :out }
  }
}

pub fn fibs_told(rounds: [List<Turn?>], seat: Int) -> Int {
  rounds.count(turns => turns.get(seat) is some(some(turn)) and turn.move != turn.signal)
}
