import ../../share/roundabout { Move, Space }
import ../../share/traffic { Outcome }

fn honest(from: Space, move: Move, outcome: Outcome) -> Turn? {
  Turn { from, signal: move, move, outcome }
}

test "each clash is told by itself, between the fibs and the exits" {
  turns = [
    some(Turn { from: :outer(1), signal: :stay, move: :move_in, outcome: :clashed }),
    honest(:outer(5), :stay, :clashed),
    honest(:outer(2), :move_in, :clashed),
    honest(:inner(2), :move_out, :clashed),
    honest(:outer(0), :stay, :blocked),
    honest(:outer(12), :move_out, :moved),
  ]

  expect describe(["Ann", "Bo", "Cy", "Di", "Ed", "Flo"], turns) == [
    "Ann fibbed, and chose to move in.",
    "Ann and Cy clashed.",
    "Bo and Di clashed.",
    "That blocked Ed.",
    "Flo left at the Zoo.",
  ]
}

test "a quiet round says so" {
  expect describe(["Ann", "Bo"], [none, honest(:outer(1), :stay, :moved)])
    == ["No fibs, and no stalls."]
}
