// A cup as NOTES.md tells it, written plainly and without the server's code, and a test that the
// server runs the same one. The races themselves are in plain_game.tests.
import random
import server/scenarios { TestClient, wait }
import ../share/cars { Paint }
import ../share/lengths { Length }
import ../share/roundabout { Move }
import ../share/route
import ./account { joined }
import ./driving
import ./garage
import ./helpers/cups { cup_seen_by, latest_race }
import ./helpers/races { cars_seen_by, quickest, started }
import ./main { play }
import ./next_race
import ./towing
import ./watching { Car }

// The field is in the order of the paints.
data Entry { is_ready: Bool, points: List<Int?> = [], total: Int = 0, wins: Int = 0, last: Int = 0 }

data PlainCup {
  field: List<Entry>,
  people: Int,  // They come before the robots.
  races_left: Int,
  waited: Duration? = none,
}

type Act = ready | start_without_rest | end_cup

fn is_ahead(one: Car, other: Car) -> Bool {
  match (one.place, other.place) {
    (:home(_), :home(_)) => one.fibs_left > other.fibs_left
    (:home(_), _) => true
    (:on(_), :home(_)) => false
    (:on(here), :on(there)) => {
      mine = route.rounds_to(one.exit else never, here)
      theirs = route.rounds_to(other.exit else never, there)
      mine < theirs or (mine == theirs and one.fibs_left > other.fibs_left)
    }
    (:on(_), _) => true
    else => false
  }
}

fn PlainCup.score(edit self, cars: [Car]) {
  for i, edit entry in @field {
    entry.is_ready = i >= @people
    entry.last = 0
    car = cars.first_where(it => it.paint == Paint.all[i]) else {
      entry.points.push(none)
      continue
    }

    entry.last = cars.count(other => is_ahead(car, other))
    if car.is_winner {
      entry.last += 2
      entry.wins += 1
    }

    entry.points.push(entry.last)
    entry.total += entry.last
  }

  @races_left -= 1
  @waited = none
}

fn PlainCup.is_champion(self, entry: Entry) -> Bool {
  var best = copy @field
  best = best.filter(it => it.total == best.map(other => other.total).max())
  best = best.filter(it => it.wins == best.map(other => other.wins).max())
  best = best.filter(it => it.last == best.map(other => other.last).max())
  @races_left == 0 and best.has(entry)
}

fn PlainCup.allows(self, person: Int, act: Act) -> Bool {
  if @races_left == 0 { return false }
  has_waited = @field[person].is_ready and @waited is some(time) and time >= 1m
  ready_cars = @field.count(entry => entry.is_ready)
  match act {
    :ready => true
    :start_without_rest => has_waited and ready_cars > 1
    :end_cup => has_waited and ready_cars == 1
  }
}

fn PlainCup.expect_shown(self, viewer: TestClient, person: Int, code: Str) {
  lines = cup_seen_by(viewer, code).lines
  expect lines.size == @field.size
  for place, line in lines {
    entry = @field[Int(line.paint)]
    expect (line.points, line.total) == (entry.points, entry.total)
    expect line.is_champion == @is_champion(entry)
    expect place == 0 or lines[place - 1].total >= line.total
  }

  is_my_turn = @races_left > 0 and not @field[person].is_ready
  expect viewer.send(Server.garage.my_races()).map(it => (it.code, it.is_over, it.is_my_turn))
    == [(code, @races_left == 0, is_my_turn)]
  expect viewer.send(Server.garage.standings()).map(standing => standing.cups == 1)
    == @field[..@people].map(entry => @is_champion(entry))

  waiting = viewer.send(Server.next_race.waiting(code))
  expect (waiting is none) == (@races_left == 0)
  shown = waiting else return
  expect shown.missing == Paint.all[..@people].filter(paint => not @field[Int(paint)].is_ready)
  expect (shown.seconds_left is none) == (@waited is none)
  expect (shown.offer is :ready) == is_my_turn
  expect (shown.offer is :start_without_rest) == @allows(person, :start_without_rest)
  expect (shown.offer is :end_cup) == @allows(person, :end_cup)
}

// Those who were ready are on the grid, and nobody is behind a car that has more points.
fn PlainCup.expect_grid(self, cars: [Car]) {
  expect cars.map(car => car.paint)
    == Paint.all[..@field.size].filter(paint => @field[Int(paint)].is_ready)
  from_back = List.filled_by(cars.size, place => {
    car = cars.first_where(it => it.place == :on(:outer(place + 1))) else never
    @field[Int(car.paint)].total
  })

  expect from_back == from_back.sorted().reversed() and cars.all(car => car.fibs_left == 2)
}

// Everyone makes for their exit, with a fib, a detour or a retirement now and then.
fn run_race(people: [TestClient], code: Str, edit dice: random.Rng) {
  loop {
    seen = people[0].send(Server.watching.show(code))
    if seen.stage is :finished { return }
    slow = seen.cars.first_where(car => {
      car.place is :on(_)
        and if seen.stage is :choosing { not car.has_chosen } else { car.signal is none }
    }) else never

    driver = people[Int(slow.paint)]
    move = if dice.below(5) == 0 { Move.stay } else { quickest(driver, code) }
    driver.send(
      if dice.below(25) == 0 {
        Server.towing.retire(code)
      } else if seen.stage is :signaling {
        Server.driving.signal(code, seen.round, move)
      } else {
        Server.driving.choose(
          code,
          seen.round,
          if slow.fibs_left > 0 { move } else { slow.signal else never },
        )
      }
    )
  }
}

test "the server scores, accepts, refuses and shows just what the plain cup does" with scenarios {
  set_time_limit(5m)
  (count, robots, length) = each((2, 0, Length.five), (3, 0, Length.three), (2, 4, Length.three))
  seed = each(0..4)
  play(() => {
    people = List.filled_by(count, i => joined("driver{i}"))
    var code = started(people, length, robots, deal: :nearest)
    var dice = random.new(u64(seed * 10 + count))
    var cup = PlainCup {
      field: List.filled(count + robots, Entry { is_ready: true }),
      people: count,
      races_left: length.races,
    }

    var is_racing = true, calls_after_end = 0
    while calls_after_end < 5 {
      if is_racing {
        cup.expect_grid(cars_seen_by(people[0], code))
        run_race(people, code, edit dice)
        cup.score(cars_seen_by(people[0], code))
        is_racing = false
      }

      (person, viewer) = (dice.below(count), dice.below(count))
      cup.expect_shown(people[viewer], viewer, code)
      act = [Act.ready, :start_without_rest, :start_without_rest, :end_cup][dice.below(4)]
      call = match act {
        :ready => Server.next_race.ready(code)
        :start_without_rest => Server.next_race.start_without_rest(code)
        :end_cup => Server.next_race.end_cup(code)
      }

      is_allowed = cup.allows(person, act)
      expect people[person].post_call(call).status() == if is_allowed { 200 } else { 400 }
      if is_allowed {
        cup.field[person].is_ready = true
        cup.waited = cup.waited else 0s
        if act is :end_cup { cup.races_left = 0 }
        is_racing = act is :start_without_rest or cup.field.all(entry => entry.is_ready)
      }

      latest = latest_race(people[0], code)
      expect (latest != code) == is_racing
      code = latest
      if cup.races_left == 0 { calls_after_end += 1 }

      // Calls take a little time too, so one of these falls well short of the minute.
      if dice.below(2) == 0 {
        wait(45s)
        cup.waited = cup.waited.map(time => time + 45s)
      }
    }
  })
}
