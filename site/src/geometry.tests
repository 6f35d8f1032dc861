test "an exit is drawn at the outer space that it's taken from" {
  for n in 0..16 by 2 {
    exit = Space.outer(n).target(:move_out) else never
    expect spot_of(exit).angle == spot_of(:space(:outer(n))).angle
  }
}

test "cars drive counterclockwise from the bottom" {
  expect spot_of(:space(:outer(0))).point() == "0.0 201.0"
  expect spot_of(:space(:outer(4))).point() == "201.0 0.0"
}

test "an inner space lies between its two outer neighbors" {
  expect spot_of(:space(:inner(2))) == Spot { angle: 101.25, radius: 139.0 }
}

test "a car that passes the bottom doesn't drive the long way round" {
  expect spot_of(:space(:outer(15))).behind(spot_of(:space(:outer(0)))).angle == -22.5
}
