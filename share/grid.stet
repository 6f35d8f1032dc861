// Where the cars start, and which exits they can be dealt.
import ./roundabout { Exit, OuterNumber, inner_spaces }

// The cars queue on the outer lane, and place 0 is at the back.
pub fn starting_space(place: Int) -> OuterNumber { place + 1 }

// These are the last three exits of a car's first lap. On a clear road, it reaches them in 7, 8
// and 9 rounds, wherever it starts.
pub fn possible_exits(start: OuterNumber) -> List<Exit> {
  first_inner_space = (start + 1) / 2
  [5, 6, 7].map(ahead => Exit.all[(first_inner_space + ahead) % inner_spaces])
}
