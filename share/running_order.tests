import ./roundabout { Move, Space }
import ./traffic { Outcome }

// The car signaled that it would stay in lane, so any other move is a fib.
fn turn(from: Space, move: Move = :stay, outcome: Outcome = :moved) -> Turn? {
  Turn { from, signal: :stay, move, outcome }
}

// Each car's seat and position, when they're all heading for the Zoo.
fn placed(rounds: [List<Turn?>]) -> List<(Int, Int)> {
  after(rounds, List.filled(rounds[0].size, Exit.zoo)).map(it => (it.seat, it.position))
}

test "a car is measured from where its turn left it, to its own exit" {
  stalled = each(Outcome.clashed, Outcome.blocked)
  rounds: List<List<Turn?>> = [
    [turn(:inner(4), outcome: stalled), turn(:inner(3)), turn(:outer(9))],
  ]
  expect after(rounds, [:zoo, :funfair, :forest]) == [
    Runner { seat: 2, finish: :on_road(1, 0), position: 1 },
    Runner { seat: 0, finish: :on_road(3, 0), position: 2 },
    Runner { seat: 1, finish: :on_road(4, 0), position: 3 },
  ]
}

test "a fib breaks a tie from its own round on, even if the car stalled" {
  rounds: List<List<Turn?>> = [
    [turn(:outer(9)), turn(:inner(3))],
    [turn(:outer(10), :move_in, :clashed), turn(:inner(4), :stay, :clashed)],
    [turn(:outer(10)), turn(:inner(4))],
  ]

  expect placed(rounds[..1]) == [(0, 1), (1, 1)]
  for round in 2..=3 { expect placed(rounds[..round]) == [(1, 1), (0, 2)] }
}

test "home comes first and out last, and the position after a tie is skipped" {
  rounds: List<List<Turn?>> = [
    [
      none,
      turn(:outer(12)),
      turn(:outer(4), :move_out),
      turn(:outer(10)),
      turn(:outer(12), :move_out),
      turn(:inner(4)),
    ],
  ]

  expect placed(rounds) == [(4, 1), (3, 2), (5, 2), (1, 4), (0, 5), (2, 5)]
}
