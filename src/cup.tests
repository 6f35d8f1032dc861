// Whole cups, from the lobby to the champion.
import tasks
import test_tabs { css }
import server/scenarios { TestClient, wait }
import ./account { joined }
import ./driving
import ./garage
import ./helpers/cups { all_ready, cup_seen_by, latest_race, rig_next_deal, waiting_seen_by }
import ./helpers/races {
  all_retire, cars_seen_by, drive, drive_by_script, gathered, race_home, rig_deal, started,
}
import ./helpers/stopwatch { Stopwatch }
import ./helpers/tabs { table_on, tap }
import ./lobby
import ./main { play }
import ./next_race
import ./starting
import ./towing

with scenarios, test_tabs

// What each car scored in this race, by seat.
fn points_in(viewer: TestClient, code: Str) -> List<Int> {
  cup_seen_by(viewer, code).placings.map(placing => placing.points)
}

fn totals(viewer: TestClient, code: Str) -> Text {
  cup_seen_by(viewer, code).lines.map(line => "{line.name} {line.total}").join(", ")
}

fn champions_of(viewer: TestClient, code: Str) -> List<Text> {
  cup_seen_by(viewer, code).lines.filter(line => line.is_champion).map(line => line.name)
}

fn grid_from_back(viewer: TestClient, code: Str) -> List<Text> {
  cars = cars_seen_by(viewer, code)
  expect cars.all(car => car.fibs_left == 2)
  List.filled_by(cars.size, place => {
    cars.first_where(car => car.place == :on(:outer(place + 1)))?.name else never
  })
}

// Each person's races, wins and cups.
fn standings_of(viewer: TestClient) -> List<Text> {
  viewer.send(Server.garage.standings()).map(it => "{it.name} {it.races} {it.wins} {it.cups}")
}

// Has the race's one robot take its quickest move in each round, and signal another in `bluffs`.
fn rig_robot(rounds: Int, bluffs: [Int]) {
  for round in 1..=rounds {
    Random.below.answer_next(if bluffs.has(round) { 0 } else { 5 })
    Random.below.answer_next(0)
  }
}

fn finish_in_order(code: Str, first: TestClient, second: TestClient, third: TestClient) {
  third.send(Server.towing.retire(code))
  race_home(code, first, [copy second])
}

test "a cup of three with a robot, whose host walks away before the last race" {
  set_time_limit(5m)
  play(() => {
    (ann, bo, cy, di) = (joined("Ann"), joined("Bo"), joined("Cy"), joined("Di"))
    first = gathered([copy ann, copy bo, copy cy], :three, robots: 1)
    tabs = [copy ann, copy bo, copy cy, copy di].map(person => person.open_tab("/races/{first}"))
    expect tabs[1].is_visible("Cup of three")
    expect bo.send(Server.lobby.set_length(first, :five)) fails e and e.kind is :forbidden

    rig_deal([1, 2, 0, 2], shift: 2)
    rig_robot(8, [3, 4])
    ann.send(Server.starting.start(first))
    expect ann.send(Server.lobby.set_length(first, :five)) fails e and e.kind is :invalid
    for tab in tabs {
      expect table_on(tab) == ["Ann 0", "Bo 0", "Cy 0", "Dipstick 0"]
      expect tab.is_visible("Race 1 of 3")
    }

    ready = Server.next_race.ready(first)
    expect di.send(Server.lobby.join(first)) fails e and e.kind is :invalid
    expect bo.send(ready) fails e and e.kind is :invalid

    drive_by_script(first, [(copy ann, "isssssoo"), (copy bo, "ssissSss"), (copy cy, "isisssss")])
    expect table_on(tabs[3]) == ["Ann 5 5", "Bo 2 2", "Dipstick 1 1", "Cy 0 0"]
    expect tabs[3].texts(css(".placings small")) == [
      "Home, with no fibs told. Two extra for the win.",
      "2 rounds from the exit, with 1 fib told.",
      "2 rounds from the exit, with 2 fibs told.",
      "9 rounds from the exit, with no fibs told.",
    ]

    expect ann.send(Server.lobby.race_again(first)) fails e and e.kind is :invalid
    expect di.send(Server.lobby.join(first)) fails e and e.kind is :invalid
    expect di.send(ready) fails e and e.kind is :forbidden
    for _ in 0..2 { bo.send(ready) }
    rig_next_deal(2, [0, 0, 0, 2])
    rig_robot(8, [])
    last_two = [copy ann, copy cy]
    _ = tasks.map_index(2, i => last_two[i].send(ready))
    second = latest_race(di, first)
    wait(2s)
    expect cup_seen_by(di, first).races.size == 2
    expect tabs.all(tab => tab.address() == "/races/{second}")
    expect grid_from_back(di, second) == ["Ann", "Bo", "Dipstick", "Cy"]

    ann.send(Server.towing.retire(second))
    drive_by_script(second, [(copy bo, "ssisSsoo"), (copy cy, "ssisSsoo")])
    expect points_in(di, second) == [0, 4, 4, 1]
    expect table_on(tabs[3]) == ["Bo 2 4 6", "Ann 5 0 5", "Cy 0 4 4", "Dipstick 1 1 2"]
    for tab in tabs { tab.close() }

    bo.send(Server.next_race.ready(second))
    clock = Stopwatch()
    clock.wait_until(20s)
    cy.send(Server.next_race.ready(second))
    clock.wait_until(30s)
    scenarios.kill()
    scenarios.start([])
    expect ann.send(Server.garage.my_races()).map(race => (race.code, race.is_my_turn))
      == [(second, true)]

    start = Server.next_race.start_without_rest(second)
    clock.wait_until(59s)
    expect cy.send(start) fails e and e.message == "Everyone gets a minute to be ready."
    clock.wait_until(1m)
    expect di.send(start) fails e and e.kind is :forbidden
    rig_next_deal(3, [2, 0, 2])
    rig_robot(7, [])
    cy.send(start)
    third = latest_race(ann, first)
    expect grid_from_back(ann, third) == ["Bo", "Cy", "Dipstick"]
    expect ann.send(Server.driving.signal(third, 1, :stay)) fails e and e.kind is :forbidden

    drive_by_script(third, [(copy bo, "sssssss"), (copy cy, "issssoo")])
    expect points_in(di, third) == [0, 4, 1]
    tab = ann.open_tab("/races/{third}")
    expect table_on(tab) == ["Cy 0 4 4 8", "Bo 2 4 0 6", "Ann 5 0 – 5", "Dipstick 1 1 1 3"]
    expect tab.is_visible("Cy wins the cup!") and tab.is_visible("Race again")
    expect standings_of(bo) == ["Ann 2 1 0", "Bo 3 1 0", "Cy 3 2 1"]
    expect standings_of(ann) == ["Ann 2 1 0", "Bo 2 1 0", "Cy 2 1 1"]
    expect standings_of(di).is_empty()
  })
}

test "two who are level on points and on wins are parted by the last race" {
  set_time_limit(2m)
  play(() => {
    (ann, bo) = (joined("Ann"), joined("Bo"))
    drivers = [copy ann, copy bo]
    first = started(drivers, :three, deal: :nearest)
    race_home(first, ann, [copy bo])
    rig_next_deal(2, [1, 0])
    second = all_ready(drivers, first)
    drive_by_script(second, [(copy ann, "isssssoo"), (copy bo, "ssisssoo")])
    third = all_ready(drivers, second)
    race_home(third, bo, [copy ann])

    expect [first, second, copy third].map(code => points_in(ann, code)) == [[3, 0], [2, 2], [0, 3]]
    expect totals(ann, third) == "Bo 5, Ann 5" and champions_of(ann, third) == ["Bo"]
    expect standings_of(ann) == ["Ann 3 2 0", "Bo 3 2 1"]
  })
}

test "two who are level in every way share the cup, ahead of one who won no race" {
  set_time_limit(2m)
  play(() => {
    (ann, bo, cy) = (joined("Ann"), joined("Bo"), joined("Cy"))
    drivers = [copy ann, copy bo, copy cy]
    first = started(drivers, :three, deal: :nearest)
    finish_in_order(first, ann, bo, cy)
    second = all_ready(drivers, first)
    finish_in_order(second, cy, bo, ann)
    third = all_ready(drivers, second)
    all_retire([copy ann, copy cy], third)
    for _ in 0..30 { drive(third, [(copy bo, :stay, :stay)]) }

    expect points_in(bo, third) == [0, 2, 0] and totals(bo, third) == "Ann 4, Cy 4, Bo 4"
    expect champions_of(bo, third) == ["Ann", "Cy"]
    expect standings_of(bo) == ["Ann 3 1 1", "Bo 3 0 0", "Cy 3 1 1"]
  })
}

test "one who sat out is waited for again, and the last one left ends a cup of five" {
  set_time_limit(2m)
  play(() => {
    (ann, bo, cy) = (joined("Ann"), joined("Bo"), joined("Cy"))
    first = started([copy ann, copy bo, copy cy], :five, deal: :nearest)
    finish_in_order(first, cy, ann, bo)
    _ = all_ready([copy ann, copy bo], first)
    wait(1m)
    bo.send(Server.next_race.start_without_rest(first))
    second = latest_race(cy, first)
    race_home(second, ann, [copy bo])
    expect points_in(cy, first) == [1, 0, 4] and points_in(cy, second) == [3, 0]

    expect all_ready([copy ann, copy bo], second) == second
    waiting = waiting_seen_by(ann, second)
    expect waiting.missing == [:white] and waiting.seconds_left == 60
    expect ann.send(Server.next_race.start_without_rest(second)) fails e and e.kind is :invalid
    wait(5m)
    third = all_ready([copy cy], second)
    grid = grid_from_back(ann, third)
    expect grid[..2].sorted() == ["Ann", "Cy"] and grid[2] == "Bo"
    finish_in_order(third, ann, cy, bo)

    ann.send(Server.next_race.ready(third))
    wait(1m)
    expect ann.send(Server.next_race.start_without_rest(third)) fails e and e.kind is :invalid
    ann.send(Server.next_race.end_cup(third))
    expect totals(ann, third) == "Ann 8, Cy 5, Bo 0" and champions_of(ann, third) == ["Ann"]
    tab = ann.open_tab("/races/{third}")
    tap(tab, "Race again")
    expect tab.texts(css("[aria-pressed=true]")) == ["Cup of five"]
  })
}

// That's how every lobby was saved before there were cups.
test "a lobby with no cup saved for it is a single race, which has no points" {
  play(() => {
    drivers = [joined("Ann"), joined("Bo")]
    code = gathered(drivers)
    tab = drivers[1].open_tab("/races/{code}")
    expect tab.is_visible("Single race")
    drivers[0].send(Server.starting.start(code))
    race_home(code, drivers[0], [copy drivers[1]])
    wait(2s)
    expect tab.is_visible("Ann wins!") and tab.count(css(".cup, .placings, .race-number")) == 0
    tap(tab, "Race again")
    expect tab.texts(css("[aria-pressed=true]")) == ["Single race"]
    expect standings_of(drivers[0]) == ["Ann 1 1 0", "Bo 1 0 0"]
  })
}
