// The quickest way to an exit, on a clear road.
import ./roundabout { Exit, Move, Space, inner_spaces, outer_spaces }

// This counts the round in which the exit is taken.
pub fn rounds_to(exit: Exit, from: Space) -> Int {
  match from {
    :inner(n) => rounds_from_inner(exit, n)
    :outer(n) => {
      staying_out = (2 * Int(exit) - n).floor_mod(outer_spaces) + 1
      min(staying_out, 1 + rounds_from_inner(exit, (n + 1) / 2))
    }
  }
}

fn rounds_from_inner(exit: Exit, number: Int) -> Int {
  (Int(exit) - number - 1).floor_mod(inner_spaces) + 2
}

// How many rounds are left after this move. It's none if the move leaves the road, or takes
// another exit.
pub fn rounds_after(move: Move, exit: Exit, from: Space) -> Int? {
  match try from.target(move) {
    :space(ahead) => rounds_to(exit, ahead)
    :exit(taken) => if taken == exit { 0 } else { none }
  }
}

// The moves that can still lead to the exit, with the quickest first.
pub fn sensible_moves(exit: Exit, from: Space) -> List<Move> {
  claim every move in result { from.allows(move) }

  Move.all
    .filter_map(move => some((move, try rounds_after(move, exit, from))))
    .sorted_by(((_, rounds)) => rounds)
    .map(((move, _)) => move)
}
