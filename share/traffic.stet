// What happens when all the cars move at once. The server plays each round with this, and the page
// uses it to show what the signals would lead to.
import ./roundabout { Move, Space, Target }

pub data Plan { from: Space, to: Target }

pub fn plan(from: Space, move: Move) -> Plan? { Plan { from, to: try from.target(move) } }

// A car that has clashed or been blocked stalls, which means that it stays where it was.
pub type Outcome = moved | clashed | blocked

// What one car did in a round that has been played.
pub data Turn { from: Space, signal: Move, move: Move, outcome: Outcome }

// Where the turn left the car.
pub fn Turn.end(self) -> Target {
  reached = if @outcome is :moved { @from.target(@move) } else { none }
  reached else Target.space(@from)
}

// `plans` has an item for each seat, which is none if that car is off the road.
pub fn outcomes(plans: [Plan?]) -> List<Outcome> {
  claim result.size == plans.size
  claim every seat in 0..plans.size { (result[seat] is :clashed) == shares_aim(plans, seat) }
  claim every seat in 0..plans.size {
    result[seat] is :clashed or (result[seat] is :blocked) == aims_at_stall(plans, result, seat)
  }

  // A jam always begins with a clash.
  claim if result.has(:blocked) { result.has(:clashed) }

  var found = List.filled_by(plans.size, seat => {
    if has_rival(plans, seat) { Outcome.clashed } else { Outcome.moved }
  })

  while next_blocked(plans, found) is some(next) {
    invariant every seat in 0..plans.size {
      if found[seat] is :blocked { aims_at_stall(plans, found, seat) }
    }

    found[next] = :blocked
  }

  found
}

spec fn shares_aim(plans: [Plan?], seat: Int) -> Bool {
  plans[seat] is some(mine)
    and any other in 0..plans.size { other != seat and plans[other]?.to == mine.to }
}

spec fn aims_at_stall(plans: [Plan?], found: [Outcome], seat: Int) -> Bool {
  plans[seat]?.to is some(:space(ahead))
    and any other in 0..plans.size { found[other] is not :moved and plans[other]?.from == ahead }
}

fn has_rival(plans: [Plan?], seat: Int) -> Bool {
  mine = plans[seat] else return false
  for other, theirs in plans {
    if other != seat and theirs?.to == mine.to { return true }
  }

  false
}

// Finds a car that's still moving, but is heading into one that has stalled.
fn next_blocked(plans: [Plan?], so_far: [Outcome]) -> Int? {
  for seat, outcome in so_far {
    if outcome is :moved and is_behind_stall(plans, so_far, seat) { return seat }
  }

  none
}

fn is_behind_stall(plans: [Plan?], so_far: [Outcome], seat: Int) -> Bool {
  some(:space(ahead)) = plans[seat]?.to else return false
  for other, theirs in plans {
    if so_far[other] is not :moved and theirs?.from == ahead { return true }
  }

  false
}
