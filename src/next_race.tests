import tasks
import server/scenarios { TestClient, wait }
import ../share/lengths { Length }
import ./account { joined }
import ./cup_view { cup_seen_by, started_cup }
import ./main { play }
import ./starting { cars_seen_by }
import ./towing
import ./watching

with scenarios

pub fn latest_race(viewer: TestClient, code: Str) -> Text {
  cup_seen_by(viewer, code).races.last() else never
}

pub fn all_retire(drivers: [TestClient], code: Str) {
  for driver in drivers { driver.send(Server.towing.retire(code)) }
}

// Returns the code of the race that this starts.
pub fn all_ready(drivers: [TestClient], code: Str) -> Text {
  for driver in drivers { driver.send(Server.next_race.ready(code)) }
  latest_race(drivers[0], code)
}

test "only the field can say Ready, only between races, and only for the race that's next" {
  play(() => {
    (ann, bo, di) = (joined("ann"), joined("bo"), joined("di"))
    drivers = [copy ann, copy bo]
    first = started_cup(drivers, :three)
    ready = Server.next_race.ready(first)
    expect bo.send(ready) fails e and e.message == "This race isn’t over yet."
    all_retire(drivers, first)
    expect di.send(ready) fails e and e.kind is :forbidden
    expect di.send(Server.lobby.join(first)) fails e and e.message.contains("already started")

    for _ in 0..2 { bo.send(ready) }
    expect latest_race(di, first) == first
    second = all_ready([copy ann], first)
    expect di.send(Server.lobby.join(second)) fails e and e.message.contains("already started")
    all_retire(drivers, second)
    expect bo.send(ready) fails e and e.message == "The next race has already started."
    expect all_ready([copy ann], second) == second

    third = all_ready([copy bo], second)
    all_retire(drivers, third)
    expect bo.send(Server.next_race.ready(third)) fails e and e.message == "The cup is over."
    for number, code in [copy first, copy second, copy third] {
      seen = cup_seen_by(di, code)
      expect seen.races == [copy first, copy second, copy third] and seen.number == number + 1
    }
  })
}

test "there's no Ready after a single race" {
  play(() => {
    drivers = [joined("ann"), joined("bo")]
    code = started_cup(drivers, :single)
    all_retire(drivers, code)
    expect drivers[0].send(Server.next_race.ready(code)) fails e and e.kind is :invalid
  })
}

test "when everyone says Ready at the same time, exactly one race starts" {
  play(() => {
    simulate(only: [], () => {
      drivers = ["ann", "bo", "cy"].map(name => joined(name))
      code = started_cup(drivers, :five, robots: 1)
      all_retire(drivers, code)
      _ = tasks.map_index(3, i => drivers[i].send(Server.next_race.ready(code)))
      races = cup_seen_by(drivers[0], code).races
      expect races.size == 2
      expect cars_seen_by(drivers[0], races[1]).map(car => car.name)
        == ["ann", "bo", "cy", "Dipstick"]
    })
  })
}

test "the last Ready starts one race, even if the server crashes or its disk fails" {
  play(() => {
    ann = joined("ann")
    code = started_cup([copy ann], :three, robots: 1)
    ann.send(Server.towing.retire(code))
    (same_call, ready) = (ann.with_header("idempotency-key", "k1"), Server.next_race.ready(code))
    _ = simulate(() => same_call.post_call(ready))
    same_call.send(ready)
    seen = cup_seen_by(ann, code)
    expect seen.races.size == 2 and seen.lines.map(line => line.total) == [1, 0]
  })
}

test "the grid goes by points, and every order of the level cars is as likely" {
  var grids = Set<List<Int>>()
  for draws in 0..24 {
    for draw in [0, draws % 2, draws / 2 % 3, draws / 6] { Random.below.answer_next(draw) }
    _ = grids.add(grid_places([4, 4, 4, 4]))
  }

  expect grids.size == 24
  expect grid_places([2, 5, 0, 1]) == [1, 0, 3, 2]
}

test "a cup counts as one race toward its host's limit, and goes on once that's reached" {
  set_time_limit(5m)
  play(() => {
    ann = joined("ann")
    var code = started_cup([copy ann], :three, robots: 1)
    ann.send(Server.towing.retire(code))
    code = all_ready([copy ann], code)
    for _ in 1..500 { _ = ann.send(Server.lobby.host()) }
    expect ann.send(Server.lobby.host()) fails e and e.message.contains("500 races")
    ann.send(Server.towing.retire(code))
    expect cup_seen_by(ann, all_ready([copy ann], code)).number == 3
  })
}
