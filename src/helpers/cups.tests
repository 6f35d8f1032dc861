// Takes a cup from race to race, and reads it back. `races.started` starts one.
import server/scenarios { TestClient, wait }
import ../cup_view { CupView }
import ../next_race { Waiting }
import ../watching

pub fn cup_seen_by(viewer: TestClient, code: Str) -> CupView {
  copy (viewer.send(Server.watching.show(code)).cup else panic("not a cup"))
}

pub fn latest_race(viewer: TestClient, code: Str) -> Text {
  cup_seen_by(viewer, code).races.last() else never
}

pub fn waiting_seen_by(viewer: TestClient, code: Str) -> Waiting {
  viewer.send(Server.next_race.waiting(code)) else panic("not between races")
}

// Returns the code of the race that this starts.
pub fn all_ready(drivers: [TestClient], code: Str) -> Text {
  for driver in drivers { driver.send(Server.next_race.ready(code)) }
  latest_race(drivers[0], code)
}

// Has the others go on without whoever isn't among them, and returns the new race's code.
pub fn start_with_just(drivers: [TestClient], code: Str) -> Text {
  _ = all_ready(drivers, code)
  wait(1m)
  drivers[0].send(Server.next_race.start_without_rest(code))
  latest_race(drivers[0], code)
}

// Has the cup's race with this number deal these exits, as `rig_deal` does for a first. Its grid
// and its code are drawn before them.
pub fn rig_next_deal(number: Int, distances: [Int]) {
  for _ in distances { Random.below.answer_next(0) }
  for _ in 0..12 { Random.below.answer_next(number) }
  for distance in distances { Random.below.answer_next(distance) }
}
