// What's left of a countdown. The server works that out, since a device's clock may be wrong.

// It's rounded up, so that it's only 0 once the deadline has come.
pub fn seconds_until(deadline: Moment, now: Moment) -> Int {
  max(0, (deadline - now).micros().ceil_div(1_000_000))
}

test "part of a second counts as a whole one, and time never runs below zero" {
  now = Moment.epoch() + 1h
  expect [1m, 59s + 1ms, 1ms, 0s].map(left => seconds_until(now + left, now)) == [60, 60, 1, 0]
  expect seconds_until(now - 5s, now) == 0
}
