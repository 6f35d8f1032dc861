// The roundabout, and where each move leads on it.
//
// Spaces are numbered in the direction of travel. An inner space is as long as two outer ones, so
// inner space n lies beside outer spaces 2n and 2n + 1. Exit n is taken from outer space 2n.
pub const inner_spaces = 8
pub const outer_spaces = 16

pub type InnerNumber = Int where 0 <= it < inner_spaces
pub type OuterNumber = Int where 0 <= it < outer_spaces
pub type Space = inner(InnerNumber) | outer(OuterNumber)

pub table Exit | title: Str {
  beach        | "Beach"
  harbor       | "Harbor"
  airport      | "Airport"
  stadium      | "Stadium"
  castle       | "Castle"
  forest       | "Forest"
  zoo          | "Zoo"
  funfair      | "Funfair"
}

pub table Move | title: Str {
  move_in      | "Move in"
  stay         | "Stay in lane"
  move_out     | "Move out"
}

pub type Target = space(Space) | exit(Exit)

// Returns none if the move would leave the road.
pub fn Space.target(self, move: Move) -> Target? {
  // A car can always drive on, and no move leaves it where it is.
  claim if move is :stay { result is some(:space(_)) }
  claim result != some(:space(self))

  // There's no way off the inner lane but through the outer one.
  claim if result is some(:exit(_)) { self is :outer(_) and move is :move_out }

  match (self, move) {
    (:inner(_), :move_in) => none
    (:inner(n), :stay) => Target.space(:inner((n + 1) % inner_spaces))
    (:inner(n), :move_out) => Target.space(:outer((n + 1) % inner_spaces * 2))
    (:outer(n), :move_in) => Target.space(:inner((n + 1) % outer_spaces / 2))
    (:outer(n), :stay) => Target.space(:outer((n + 1) % outer_spaces))
    (:outer(n), :move_out) if n % 2 == 0 => Target.exit(Exit.all[n / 2])
    (:outer(_), :move_out) => none
  }
}

pub fn Space.allows(self, move: Move) -> Bool { @target(move) is not none }
