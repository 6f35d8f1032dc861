test "cars that are nose to tail all advance" {
  queue = [plan(:outer(15), :stay), plan(:outer(0), :stay), plan(:outer(1), :stay)]
  expect outcomes(queue) == [:moved, :moved, :moved]
}

test "cars that aim for the same space all stall" {
  merging = [plan(:outer(3), :move_in), plan(:outer(4), :move_in), plan(:inner(1), :stay)]
  expect outcomes(merging) == [:clashed, :clashed, :clashed]
}

test "cars that are side by side can swap lanes" {
  expect outcomes([plan(:inner(1), :move_out), plan(:outer(3), :move_in)]) == [:moved, :moved]
}

test "a stall spreads back along a queue, across lanes, whatever order the seats are in" {
  jam = [
    plan(:inner(0), :move_out),
    plan(:outer(2), :stay),
    plan(:outer(3), :stay),
    plan(:inner(1), :move_out),
    plan(:outer(4), :stay),
  ]

  expect outcomes(jam) == [:blocked, :blocked, :clashed, :clashed, :moved]
  expect outcomes(jam.reversed()) == [:moved, :clashed, :clashed, :blocked, :blocked]
}

test "a car that takes an exit leaves its space free" {
  expect outcomes([plan(:outer(3), :stay), plan(:outer(4), :move_out)]) == [:moved, :moved]
}

test "cars that are off the road are in nobody's way" {
  expect outcomes([none, plan(:outer(3), :stay), none]).all(outcome => outcome is :moved)
  expect outcomes([]).is_empty()
}
