// Turns a race into the cars that the board draws.
import ../../share/cars { Paint }
import ../../share/grid
import ../../share/roundabout { Move, Target }
import ../../share/traffic { Plan, Turn }
import ../../src/watching { Car, RaceView }

// `turn` is how the car came to be here, which the board acts out.
pub data Piece {
  key paint: Paint,
  name: Text,
  at: Target,
  is_mine: Bool = false,
  signal: Move? = none,
  turn: Turn? = none,
}

// Where the car says that it's going.
pub fn Piece.plan(self) -> Plan? {
  :space(from) = @at else return none
  traffic.plan(from, try @signal)
}

fn piece(car: Car, at: Target, turn: Turn?) -> Piece {
  Piece { paint: car.paint, name: car.name, at, is_mine: car.is_mine, turn }
}

pub fn current(race: RaceView) -> List<Piece> {
  var pieces = List<Piece>()
  for seat, car in race.cars {
    turn = if race.history.last() is some(turns) { turns[seat] } else { none }
    at: Target = match car.place {
      :parked => :space(:outer(grid.starting_space(seat)))
      :on(space) => :space(space)
      :home(exit) => :exit(exit)
      :wrong_exit(exit) if turn is not none => :exit(exit)
      else => continue
    }

    signal = if race.stage is :finished { none } else { car.signal }
    pieces.push(Piece { ..piece(car, at, turn), signal })
  }

  pieces
}

// The cars as they stood at the end of an earlier round.
pub fn after_round(race: RaceView, round: Int) -> List<Piece> {
  var pieces = List<Piece>()
  for seat, car in race.cars {
    turn = race.history[round - 1][seat] else continue
    pieces.push(piece(car, turn.end(), turn))
  }

  pieces
}
