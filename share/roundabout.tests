test "staying in lane advances one space, and goes on round the ring" {
  expect Space.outer(3).target(:stay) == some(:space(:outer(4)))
  expect Space.outer(15).target(:stay) == some(:space(:outer(0)))
  expect Space.inner(3).target(:stay) == some(:space(:inner(4)))
  expect Space.inner(7).target(:stay) == some(:space(:inner(0)))
}

test "changing lane leads to the space beside the one ahead" {
  expect Space.outer(each(3, 4)).target(:move_in) == some(:space(:inner(2)))
  expect Space.outer(each(15, 0)).target(:move_in) == some(:space(:inner(0)))
  expect Space.inner(2).target(:move_out) == some(:space(:outer(6)))
  expect Space.inner(7).target(:move_out) == some(:space(:outer(0)))
}

test "moving out beside an exit takes it" {
  expect Space.outer(0).target(:move_out) == some(:exit(:beach))
  expect Space.outer(14).target(:move_out) == some(:exit(:funfair))
}

test "nobody drives onto the island or the verge" {
  expect not Space.inner(each(0, 5)).allows(:move_in)
  expect not Space.outer(each(1, 15)).allows(:move_out)
}
