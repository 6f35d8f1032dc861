// The roundabout, and where each move leads on it.
//
// Spaces are numbered in the direction of travel. An inner space is as long as two outer ones, so
// inner space n lies beside outer spaces 2n and 2n + 1. Exit n is taken from outer space 2n.
pub const inner_spaces = 8
pub const outer_spaces = 16

pub type InnerNumber = Int where 0 <= it < inner_spaces
pub type OuterNumber = Int where 0 <= it < outer_spaces
pub type Space = inner(InnerNumber) | outer(OuterNumber)

pub table Exit | title: Str {
  beach        | "Beach"
  harbor       | "Harbor"
  airport      | "Airport"
  stadium      | "Stadium"
  castle       | "Castle"
  forest       | "Forest"
  zoo          | "Zoo"
  funfair      | "Funfair"
}

pub table Move | title: Str {
  move_in      | "Move in"
  stay         | "Stay in lane"
  move_out     | "Move out"
}

pub type Target = space(Space) | exit(Exit)

// Returns none if the move would leave the road.
pub fn Space.target(self, move: Move) -> Target? {
  // A car can always drive on, and no move leaves it where it is.
  claim if move is :stay { result is some(:space(_)) }
  claim result != some(:space(self))

  // There's no way off the inner lane but through the outer one.
  claim if result is some(:exit(_)) { self is :outer(_) and move is :move_out }

  // A move leads one space on: to the space, in the lane that it names, where this one ends.
  claim if result is some(:space(to)) { to.begins() <= @ends() % 16 < to.ends() }
  claim if result is some(:space(to)) { follows_lanes(self, move, to) }

  // The exit that's taken is the one beside the car.
  claim if result is some(:exit(taken)) { @begins() == 2 * Int(taken) }

  // Only the island and the verge between two exits are off the road.
  claim (result is none)
    == if self is :inner(_) { move is :move_in } else { move is :move_out and @begins() % 2 == 1 }

  match (self, move) {
    (:inner(_), :move_in) => none
    (:inner(n), :stay) => Target.space(:inner((n + 1) % inner_spaces))
    (:inner(n), :move_out) => Target.space(:outer((n + 1) % inner_spaces * 2))
    (:outer(n), :move_in) => Target.space(:inner((n + 1) % outer_spaces / 2))
    (:outer(n), :stay) => Target.space(:outer((n + 1) % outer_spaces))
    (:outer(n), :move_out) if n % 2 == 0 => Target.exit(Exit.all[n / 2])
    (:outer(_), :move_out) => none
  }
}

pub fn Space.allows(self, move: Move) -> Bool { @target(move) is not none }

// How far round the roundabout a space begins and ends, measured in outer spaces.
spec fn Space.begins(self) -> Int {
  match self {
    :inner(n) => 2 * n
    :outer(n) => n
  }
}

spec fn Space.ends(self) -> Int {
  @begins() + (if self is :inner(_) { 2 } else { 1 })
}

spec fn follows_lanes(from: Space, move: Move, to: Space) -> Bool {
  match move {
    :move_in => from is :outer(_) and to is :inner(_)
    :stay => (from is :inner(_)) == (to is :inner(_))
    :move_out => from is :inner(_) and to is :outer(_)
  }
}
