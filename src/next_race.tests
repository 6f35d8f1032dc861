import tasks
import test_tabs { css, role }
import server/scenarios { wait }
import ./account { joined }
import ./driving
import ./garage
import ./helpers/cups { all_ready, cup_seen_by, latest_race, start_with_just, waiting_seen_by }
import ./helpers/races { all_retire, cars_seen_by, race_home, started, tow_everyone_slow }
import ./helpers/stopwatch { Stopwatch }
import ./helpers/tabs { tap }
import ./main { play }
import ./people { people_called }
import ./towing
import ./watching

with scenarios

test "only the field can say Ready, only between races, and only for the race that's next" {
  play(() => {
    (ann, bo, di) = (joined("ann"), joined("bo"), joined("di"))
    drivers = [copy ann, copy bo]
    first = started(drivers, :three, deal: :nearest)
    ready = Server.next_race.ready(first)
    expect bo.send(ready) fails e and e.message == "This race isn’t over yet."
    all_retire(drivers, first)
    expect di.send(ready) fails e and e.kind is :forbidden
    expect di.send(Server.lobby.join(first)) fails e and e.message.contains("already started")

    for _ in 0..2 { bo.send(ready) }
    expect latest_race(di, first) == first
    second = all_ready([copy ann], first)
    expect di.send(Server.lobby.join(second)) fails e and e.message.contains("already started")
    all_retire(drivers, second)
    expect bo.send(ready) fails e and e.message == "The next race has already started."
    expect all_ready([copy ann], second) == second

    third = all_ready([copy bo], second)
    all_retire(drivers, third)
    expect bo.send(Server.next_race.ready(third)) fails e and e.message == "The cup is over."
    for number, code in [copy first, copy second, copy third] {
      seen = cup_seen_by(di, code)
      expect seen.races == [copy first, copy second, copy third] and seen.number == number + 1
    }
  })
}

test "there's no Ready after a single race" {
  play(() => {
    drivers = [joined("ann"), joined("bo")]
    code = started(drivers, :single, deal: :nearest)
    all_retire(drivers, code)
    expect drivers[0].send(Server.next_race.ready(code)) fails e and e.kind is :invalid
  })
}

test "when everyone says Ready at the same time, exactly one race starts" {
  play(() => {
    simulate(only: [], () => {
      drivers = ["ann", "bo", "cy"].map(name => joined(name))
      code = started(drivers, :five, robots: 1, deal: :nearest)
      all_retire(drivers, code)
      _ = tasks.map_index(3, i => drivers[i].send(Server.next_race.ready(code)))
      races = cup_seen_by(drivers[0], code).races
      expect races.size == 2
      expect cars_seen_by(drivers[0], races[1]).map(car => car.name)
        == ["ann", "bo", "cy", "Dipstick"]
    })
  })
}

test "the last Ready starts one race, even if the server crashes or its disk fails" {
  play(() => {
    ann = joined("ann")
    code = started([copy ann], :three, robots: 1, deal: :nearest)
    ann.send(Server.towing.retire(code))
    (same_call, ready) = (ann.with_header("idempotency-key", "k1"), Server.next_race.ready(code))
    _ = simulate(() => same_call.post_call(ready))
    same_call.send(ready)
    seen = cup_seen_by(ann, code)
    expect seen.races.size == 2 and seen.lines.map(line => line.total) == [1, 0]
  })
}

test "the grid goes by points, and every order of the level cars is as likely" {
  var grids = Set<List<Int>>()
  for draws in 0..24 {
    for draw in [0, draws % 2, draws / 2 % 3, draws / 6] { Random.below.answer_next(draw) }
    _ = grids.add(grid_places([4, 4, 4, 4]))
  }

  expect grids.size == 24
  expect grid_places([2, 5, 0, 1]) == [1, 0, 3, 2]
}

test "a cup counts as one race toward its host's limit, and goes on once that's reached" {
  set_time_limit(5m)
  play(() => {
    ann = joined("ann")
    var code = started([copy ann], :three, robots: 1, deal: :nearest)
    ann.send(Server.towing.retire(code))
    code = all_ready([copy ann], code)
    for _ in 1..500 { _ = ann.send(Server.lobby.host()) }
    expect ann.send(Server.lobby.host()) fails e and e.message.contains("500 races")
    ann.send(Server.towing.retire(code))
    expect cup_seen_by(ann, all_ready([copy ann], code)).number == 3
  })
}

test "the countdown begins with the first Ready, downtime counts, and nothing happens by itself" {
  play(() => {
    (ann, bo, cy) = (joined("ann"), joined("bo"), joined("cy"))
    code = started([copy ann, copy bo, copy cy], :three, deal: :nearest)
    expect bo.send(Server.next_race.waiting(code)) is none
    all_retire([copy ann, copy bo, copy cy], code)
    wait(1h)
    (start, end) = (Server.next_race.start_without_rest(code), Server.next_race.end_cup(code))
    expect waiting_seen_by(bo, code)
      == Waiting { missing: [:red, :blue, :white], seconds_left: none, offer: :ready }
    for call in [copy start, copy end] {
      expect bo.send(call) fails e and e.message == "Say that you’re ready first."
    }

    bo.send(Server.next_race.ready(code))
    clock = Stopwatch()
    scenarios.kill()
    clock.wait_until(50s)
    scenarios.start([])
    bo.send(Server.next_race.ready(code))
    expect waiting_seen_by(bo, code)
      == Waiting { missing: [:red, :white], seconds_left: 10, offer: :nothing }
    clock.wait_until(59s)
    expect bo.send(end) fails e and e.message == "Everyone gets a minute to be ready."

    wait(24h)
    expect waiting_seen_by(bo, code).offer is :end_cup
    expect bo.send(start) fails e and e.message == "A race takes at least 2 cars."
    expect cy.send(start) fails e and e.message == "Say that you’re ready first."
    cy.send(Server.next_race.ready(code))
    expect bo.send(end) fails e and e.message == "Another car is ready, so the cup goes on."
    expect [copy ann, copy bo, copy cy].map(it => waiting_seen_by(it, code).offer)
      == [:ready, :start_without_rest, :start_without_rest]
  })
}

test "of two who start without her and her own Ready, all at once, exactly one starts the race" {
  play(() => {
    simulate(only: [], () => {
      drivers = ["ann", "bo", "cy"].map(name => joined(name))
      code = started(drivers, :five, deal: :nearest)
      all_retire(drivers, code)
      _ = all_ready(drivers[1..], code)
      scenarios.move_clock(1m)
      (ready, start) = (Server.next_race.ready(code), Server.next_race.start_without_rest(code))
      statuses = tasks.map_index(3, i => {
        drivers[i].post_call(if i == 0 { ready } else { start }).status()
      })

      expect statuses.sorted() == [200, 400, 400]
      races = cup_seen_by(drivers[0], code).races
      expect races.size == 2
      expect cars_seen_by(drivers[0], races[1]).any(car => car.is_mine) == (statuses[0] == 200)
    })
  })
}

test "whoever stays can finish the cup, whenever the host and the rest walk away" {
  set_time_limit(2m)
  (races_together, robots, leave_in_race) = (each(0, 1), each(0, 1), each(true, false))
  play(() => {
    drivers = ["ann", "bo", "cy"].map(name => joined(name))
    cy = drivers[2]
    var code = started(drivers, :three, robots, deal: :nearest)
    for _ in 0..races_together {
      all_retire(drivers, code)
      code = all_ready(drivers, code)
    }

    if not leave_in_race { all_retire(drivers[..2], code) }
    for _ in 0..3 {
      cy.send(Server.towing.retire(code))
      tow_everyone_slow(cy, code)
      if cup_seen_by(cy, code).is_over { break }
      cy.send(Server.next_race.ready(code))
      wait(1m)
      if robots == 0 {
        cy.send(Server.next_race.end_cup(code))
        break
      }

      expect cy.send(Server.next_race.end_cup(code)) fails e and e.message.contains("goes on")
      cy.send(Server.next_race.start_without_rest(code))
      code = latest_race(cy, code)
    }

    expect cup_seen_by(cy, code).is_over
    expect drivers.all(driver => driver.send(Server.garage.my_races())[0].is_over)

    // That includes those who sat out the last race.
    expect Set.of(drivers.map(driver => driver.send(Server.lobby.race_again(code)))).size == 1
  })
}

test "but for the tow truck, someone who is sitting a race out can only watch it" {
  play(() => {
    (ann, bo) = (joined("ann"), joined("bo"))
    first = started([copy ann, copy bo], :three, robots: 1, deal: :nearest)
    all_retire([copy ann, copy bo], first)
    code = start_with_just([copy bo], first)
    wait(1m)
    for call in [
      Server.driving.signal(code, 1, :stay),
      Server.driving.choose(code, 1, :stay),
      Server.towing.retire(code),
    ] {
      expect ann.send(call) fails e and e.kind is :forbidden
    }

    expect cars_seen_by(ann, code).all(car => car.exit is none)
    expect ann.send(Server.garage.my_races()).map(race => (race.code, race.is_my_turn))
      == [(code, false)]
  })
}

test "someone who is sitting out tows the drivers who walked away, and then ends the cup" {
  set_time_limit(2m)
  play(() => {
    (ann, bo, cy, di) = (joined("ann"), joined("bo"), joined("cy"), joined("di"))
    first = started([copy ann, copy bo, copy cy], :three, deal: :nearest)

    // That leaves Ann's car on the road in the first race, with no signal on.
    cy.send(Server.towing.retire(first))
    race_home(first, bo, [copy ann])

    // Being in another cup is no help to Di.
    _ = started([copy di], :three, robots: 1, deal: :nearest)
    code = start_with_just([copy bo, copy cy], first)
    clock = Stopwatch()
    (call, tow_bo) = (Server.towing.call_truck(code, 1), Server.towing.tow(code, 1, :blue))
    for time in [59s, 1m, 1m + 59s, 2m] {
      clock.wait_until(time)
      if time == 59s {
        expect ann.send(call) fails e and e.message == "Every driver gets a minute to decide."
      } else if time == 1m {
        ann.send(call)
        expect bo.send(Server.towing.truck(code)).countdown?.caller == :red
      } else if time < 2m {
        expect ann.send(tow_bo) fails e and e.message == "The tow truck takes a minute to arrive."
      }

      for attempt in [copy call, copy tow_bo] {
        expect di.send(attempt) fails e and e.kind is :forbidden
      }
    }

    for paint in [Paint.blue, Paint.white] { ann.send(Server.towing.tow(code, 1, paint)) }
    seen = ann.send(Server.watching.show(code))
    expect seen.stage is :finished
      and seen.cars.all(car => car.place is :towed and not car.is_winner)
    expect cup_seen_by(ann, code).placings.map(placing => placing.points) == [0, 0]

    ann.send(Server.next_race.ready(code))
    wait(1m)
    ann.send(Server.next_race.end_cup(code))
    expect cup_seen_by(ann, code).is_over
  })
}

test "someone who is sitting out can finish the cup, at whatever point its drivers walk away" {
  set_time_limit(2m)
  (sits_out, robots, steps) = (each(2, 3), each(0, 1), each(0..4))
  play(() => {
    drivers = ["ann", "bo", "cy"].map(name => joined(name))
    cy = drivers[2]
    var code = started(drivers, :three, robots, deal: :nearest)
    all_retire(drivers, code)
    if sits_out == 3 {
      code = all_ready(drivers, code)
      all_retire(drivers, code)
    }

    code = start_with_just(drivers[..2], code)
    for driver in drivers[..min(steps, 2)] { driver.send(Server.driving.signal(code, 1, :stay)) }
    if steps == 3 { drivers[0].send(Server.driving.choose(code, 1, :stay)) }

    // A driver who took their turn before leaving is only waited for at the next one.
    for _ in 0..2 { tow_everyone_slow(cy, code) }
    if sits_out == 2 and robots == 0 {
      cy.send(Server.next_race.ready(code))
      wait(1m)
      cy.send(Server.next_race.end_cup(code))
    } else if sits_out == 2 {
      cy.send(Server.towing.retire(start_with_just([copy cy], code)))
    }

    expect cup_seen_by(cy, code).is_over
  })
}

test "of two tows by those who sit out and the driver's own signal, exactly one goes through" {
  play(() => {
    simulate(only: [], () => {
      people = ["ann", "bo", "cy"].map(name => joined(name))
      first = started(people, :three, robots: 1, deal: :nearest)
      all_retire(people, first)
      people[2].send(Server.next_race.ready(first))
      scenarios.move_clock(1m)
      people[2].send(Server.next_race.start_without_rest(first))
      code = latest_race(people[2], first)
      scenarios.move_clock(1m)
      _ = tasks.map_index(2, i => people[i].send(Server.towing.call_truck(code, 1)))
      scenarios.move_clock(1m)

      (tow, signal) = (Server.towing.tow(code, 1, :white), Server.driving.signal(code, 1, :stay))
      statuses = tasks.map_index(3, i => {
        people[i].post_call(if i < 2 { tow } else { signal }).status()
      })

      expect statuses.sorted() == [200, 400, 400]
      expect (cars_seen_by(people[0], code)[0].place is :towed) == (statuses[2] == 400)
    })
  })
}

// ## Through the page

test "everyone sees who is missing and the countdown, and is taken to the next race"
    with test_tabs {
  set_time_limit(2m)
  play(() => {
    drivers = ["ann", "bo", "cy"].map(name => joined(name))
    first = started(drivers, :three, deal: :nearest)
    all_retire(drivers, first)
    tabs = (drivers + [joined("di")]).map(person => person.open_tab("/races/{first}"))
    wait(2s)
    expect tabs.map(tab => tab.is_visible("Ready")) == [true, true, true, false]
    expect tabs.all(tab => tab.is_visible("Race 2 is waiting for ann, bo and cy."))
    expect tabs.all(tab => tab.count(role(:timer)) == 0)

    tabs[1].click("Ready")
    wait(500ms)
    for left in ["1:00", "0:59", "0:58"] {
      expect tabs.all(tab => tab.texts(role(:timer)) == [left])
      wait(1s)
    }

    tap(tabs[2], "Ready")
    expect tabs.all(tab => tab.is_visible("Race 2 is waiting for ann."))
    expect tabs.map(tab => tab.is_visible("You’re ready.")) == [false, true, true, false]
    expect tabs.all(tab => not tab.is_visible("Start without them"))
    wait(1m)
    expect tabs.map(tab => tab.is_visible("Start without them")) == [false, true, true, false]

    tap(tabs[2], "Start without them")
    second = latest_race(drivers[0], first)
    expect second != first and tabs.all(tab => tab.address() == "/races/{second}")
    expect tabs[0].is_visible("You’re sitting this race out. You keep your points.")
    expect tabs[3].is_visible("You’re watching this race.")

    // Going back isn't undone, and then only those who have to drive are fetched.
    for tab in tabs { tab.back() }
    all_retire(drivers[1..], second)
    wait(2s)
    expect tabs.all(tab => tab.address() == "/races/{first}")
    for tab in tabs[..3] { tap(tab, "Ready") }
    third = latest_race(drivers[0], first)
    expect tabs.map(tab => tab.address() == "/races/{third}") == [true, true, true, false]
  })
}

test "the one driver who is left is asked before they end the cup" with test_tabs {
  set_time_limit(2m)
  play(() => {
    drivers = [joined("ann"), joined("bo")]
    code = started(drivers, :five, deal: :nearest)
    all_retire(drivers, code)
    tab = drivers[1].open_tab("/races/{code}")
    tap(tab, "Ready")
    wait(1m)
    expect not tab.is_visible("Start without them")
    for label in ["End the cup", "End it"] { tap(tab, label) }
    expect tab.is_visible("ann and bo share the cup!") and tab.count(css(".roll-call")) == 0
    expect drivers[0].send(Server.next_race.ready(code)) fails e and e.message == "The cup is over."
  })
}

test "someone who is sitting out is offered the truck, and everyone sees that they called it"
    with test_tabs {
  set_time_limit(2m)
  play(() => {
    drivers = people_called(["Sam", "Sam", "Cy"])
    first = started(drivers, :three, deal: :nearest)
    all_retire(drivers, first)
    code = start_with_just(drivers[1..], first)
    tabs = (drivers + [joined("di")]).map(person => person.open_tab("/races/{code}"))
    wait(1m + 2s)
    expect tabs.map(tab => tab.is_visible("Call the tow truck")) == [true, false, false, false]
    tap(tabs[0], "Call the tow truck")
    expect tabs.all(tab => tab.is_visible("Sam (red) called the tow truck."))
    expect tabs.map(tab => tab.is_visible("You’re about to be towed!"))
      == [false, true, true, false]

    wait(1m)
    expect tabs.map(tab => tab.is_visible("Tow Cy")) == [true, false, false, false]
    for label in ["Tow Sam (blue)", "Tow them", "Tow Cy", "Tow them"] { tap(tabs[0], label) }
    expect tabs[0].is_visible("Race abandoned") and tabs[0].is_visible("Ready")
  })
}
