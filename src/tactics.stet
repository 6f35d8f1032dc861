// How a robot drives. It's given what a person in its seat would know, and one roll of a die.
import ../share/cars { max_fibs }
import ../share/roundabout { Exit, Move, Space }
import ../share/route
import ../share/traffic
import ./race { Race }

pub type Roll = Int where 1 <= it <= 6

// A robot mostly signals its quickest move. It sometimes bluffs, and may give way after a clash.
pub fn pick_signal(race: Race, seat: Int, exit: Exit, roll: Roll) -> Move {
  claim race.drivers.get(seat) is some(robot) and robot.can_steer(result)

  space = space_of(race, seat)
  moves = route.sensible_moves(exit, space)
  (quickest, other) = (moves[0], moves[1])
  has_clashed = race.history.last() is some(turns) and turns[seat]?.outcome == :clashed
  has_fibs = race.drivers[seat].fibs_told < max_fibs
  if roll <= detour_odds(has_clashed, is_last_chance(exit, space), has_fibs) {
    other
  } else {
    quickest
  }
}

// Out of six.
table detour_odds(has_clashed: Bool, is_near_exit: Bool, has_fibs: Bool) -> Int {
  true  | false | _    => 3
  true  | true  | _    => 1
  false | false | true => 1
  _     | _     | _    => 0
}

// A robot fibs to cut off a rival who's making for an exit, to finish a bluff, or to miss a clash.
pub fn pick_move(race: Race, seat: Int, exit: Exit, roll: Roll) -> Move {
  // A move that was refused would take a person's call down with it.
  claim if race.drivers.get(seat) is some(robot)
      and robot.signal is some(shown)
      and robot.can_steer(shown) {
    robot.can_steer(result) and (result == shown or robot.fibs_told < 2)
  }

  signal = race.drivers[seat].signal else panic("choosing follows the last signal")
  space = space_of(race, seat)
  if race.drivers[seat].fibs_told == max_fibs or is_last_chance(exit, space) { return signal }

  moves = route.sensible_moves(exit, space)
  if roll >= 3 and moves.first_where(move => cuts_off_rival(race, space, move)) is some(block) {
    return block
  }

  if looks_clear(race, seat, moves[0]) { return moves[0] }
  if roll >= 5 and looks_clear(race, seat, moves[1]) { moves[1] } else { signal }
}

fn cuts_off_rival(race: Race, from: Space, move: Move) -> Bool {
  race.drivers.any(rival => {
    rival.signal == :move_out
      and rival.place is :on(theirs)
      and theirs != from
      and theirs.target(:move_out) == from.target(move)
  })
}

// Giving way this close to the exit costs a whole lap.
fn is_last_chance(exit: Exit, space: Space) -> Bool { route.rounds_to(exit, space) <= 2 }

// Whether the move would get through, if everyone else did as they've signaled.
fn looks_clear(race: Race, seat: Int, move: Move) -> Bool {
  var plans = race.drivers.map(driver => traffic.plan(try driver.place.space(), try driver.signal))
  plans[seat] = traffic.plan(space_of(race, seat), move)
  traffic.outcomes(plans)[seat] is :moved
}

fn space_of(race: Race, seat: Int) -> Space {
  race.drivers[seat].place.space() else panic("only a car that's racing is asked")
}
