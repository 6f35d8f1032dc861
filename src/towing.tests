import tasks
import test_tabs { css }
import server/scenarios { TestClient, wait }
import ./account { joined }
import ./driving
import ./helpers/races {
  cars_seen_by, drive, fetch_truck, gathered, my_car, race_home, started, started_pair,
  tow_everyone_slow,
}
import ./helpers/stopwatch { Stopwatch }
import ./helpers/tabs { tap }
import ./lobby
import ./main { play }
import ./starting
import ./watching

with scenarios

fn truck_seen_by(viewer: TestClient, code: Str) -> Truck { viewer.send(Server.towing.truck(code)) }

const no_truck = Truck { countdown: none, may_call: false, may_tow: false }

test "the truck is called after a minute and tows after another, for one who is kept waiting" {
  play(() => {
    (ann, bo, cy, di) = (joined("ann"), joined("bo"), joined("cy"), joined("di"))
    code = started([copy ann, copy bo, copy cy])
    clock = Stopwatch()
    (call, tow_bo) = (Server.towing.call_truck(code, 1), Server.towing.tow(code, 1, :blue))
    ann.send(Server.driving.signal(code, 1, :stay))
    clock.wait_until(59s)
    expect truck_seen_by(ann, code) == no_truck
    expect ann.send(call) fails e and e.message == "Every driver gets a minute to decide."

    clock.wait_until(1m)
    ann.send(call)
    expect bo.send(call) fails e and e.message == "Take your own turn first."
    for viewer in [copy ann, copy bo, copy di] {
      expect truck_seen_by(viewer, code)
        == Truck { ..no_truck, countdown: Countdown { caller: :red, seconds_left: 60 } }
    }

    clock.wait_until(1m + 59s)
    expect not truck_seen_by(ann, code).may_tow
    expect ann.send(tow_bo) fails e and e.message == "The tow truck takes a minute to arrive."
    clock.wait_until(2m)
    ann.send(tow_bo)
    expect my_car(bo, code).place is :towed

    expect truck_seen_by(ann, code).may_tow and not truck_seen_by(cy, code).may_tow
    tow_cy = Server.towing.tow(code, 1, :white)
    expect cy.send(tow_cy) fails e and e.message == "Take your own turn first."
    expect di.send(tow_cy) fails e and e.kind is :forbidden
    clock.wait_until(2m + 10s)
    ann.send(tow_cy)
    expect ann.send(Server.watching.show(code)).stage is :choosing
    expect truck_seen_by(ann, code) == no_truck
  })
}

test "the first driver back after an outage has to warn the others, and again for the next turn" {
  play(() => {
    (ann, bo, cy) = (joined("ann"), joined("bo"), joined("cy"))
    code = started([copy ann, copy bo, copy cy])
    clock = Stopwatch()
    (call, tow_bo) = (Server.towing.call_truck(code, 1), Server.towing.tow(code, 1, :blue))
    clock.wait_until(10s)
    scenarios.kill()
    clock.wait_until(10m)
    scenarios.start([])
    ann.send(Server.driving.signal(code, 1, :stay))
    expect ann.send(tow_bo) fails e and e.message == "Call the tow truck first."
    ann.send(call)

    clock.wait_until(10m + 30s)
    for driver in [copy bo, copy cy] { driver.send(Server.driving.signal(code, 1, :stay)) }
    asked = Stopwatch()
    expect truck_seen_by(bo, code) == no_truck
    ann.send(Server.driving.choose(code, 1, :stay))
    asked.wait_until(30s)
    expect ann.send(tow_bo) fails e and e.kind is :invalid
    asked.wait_until(59s)
    expect ann.send(call) fails e and e.message == "Every driver gets a minute to decide."
    asked.wait_until(1m)
    ann.send(call)
  })
}

test "a call outlasts a second call and a restart, and lapses after three minutes" {
  time_of_tow = each(2m, 3m + 59s, 4m)
  play(() => {
    (ann, bo, cy) = (joined("ann"), joined("bo"), joined("cy"))
    code = started([copy ann, copy bo, copy cy])
    clock = Stopwatch()
    (call, tow_bo) = (Server.towing.call_truck(code, 1), Server.towing.tow(code, 1, :blue))
    for driver in [copy ann, copy cy] { driver.send(Server.driving.signal(code, 1, :stay)) }
    clock.wait_until(1m)
    ann.send(call)
    clock.wait_until(1m + 40s)
    cy.send(call)
    clock.wait_until(1m + 50s)
    scenarios.kill()
    scenarios.start([])
    expect truck_seen_by(bo, code).countdown == Countdown { caller: :red, seconds_left: 10 }

    clock.wait_until(time_of_tow)
    if time_of_tow == 4m {
      expect cy.send(tow_bo) fails e and e.message == "Call the tow truck first."
      expect truck_seen_by(cy, code) == Truck { ..no_truck, may_call: true }
      cy.send(call)
      again = Stopwatch()
      again.wait_until(59s)
      expect cy.send(tow_bo) fails e and e.message.contains("a minute to arrive")
      expect my_car(bo, code).place is :on(_)
      again.wait_until(1m)
    }

    cy.send(tow_bo)
    expect my_car(bo, code).place is :towed
  })
}

test "a driver who answers at last can't be towed, and gets two more minutes to choose" {
  play(() => {
    (ann, bo, cy) = (joined("ann"), joined("bo"), joined("cy"))
    code = started([copy ann, copy bo, copy cy])
    tow_bo = Server.towing.tow(code, 1, :blue)
    ann.send(Server.driving.signal(code, 1, :stay))
    wait(10m)
    fetch_truck(ann, code)
    bo.send(Server.driving.signal(code, 1, :stay))
    expect ann.send(tow_bo) fails e and e.message.contains("isn’t waiting for that driver")

    cy.send(Server.driving.signal(code, 1, :stay))
    ann.send(Server.driving.choose(code, 1, :stay))
    expect ann.send(tow_bo) fails e and e.message.contains("a minute to decide")
    wait(1m)
    expect ann.send(tow_bo) fails e and e.message == "Call the tow truck first."
  })
}

test "of two tows and the driver's own signal, all at once, exactly one goes through" {
  play(() => {
    simulate(only: [], () => {
      drivers = ["ann", "bo", "cy"].map(name => joined(name))
      code = started(drivers)
      signal = Server.driving.signal(code, 1, :stay)
      for driver in drivers[..2] { driver.send(signal) }
      scenarios.move_clock(1m)
      _ = tasks.map_index(2, i => drivers[i].send(Server.towing.call_truck(code, 1)))
      scenarios.move_clock(1m)

      tow_cy = Server.towing.tow(code, 1, :white)
      statuses = tasks.map_index(3, i => {
        drivers[i].post_call(if i < 2 { tow_cy } else { signal }).status()
      })

      expect statuses.sorted() == [200, 400, 400]
      expect (my_car(drivers[2], code).place is :towed) == (statuses[2] == 400)
    })
  })
}

test "the round is played when the last to choose retires, and the race ends when all have" {
  play(() => {
    (ann, bo) = (joined("ann"), joined("bo"))
    code = started([copy ann, copy bo])
    for driver in [copy ann, copy bo] { driver.send(Server.driving.signal(code, 1, :move_in)) }
    ann.send(Server.driving.choose(code, 1, :move_in))
    bo.send(Server.towing.retire(code))
    expect my_car(ann, code).place == :on(:inner(1)) and my_car(bo, code).place is :retired

    ann.send(Server.towing.retire(code))
    seen = ann.send(Server.watching.show(code))
    expect seen.stage is :finished and seen.cars.all(car => not car.is_winner)
    expect ann.send(Server.towing.retire(code)) fails e and e.message == "The race is over."
  })
}

type Fate = retired | towed | wrong_exit

test "whoever stays can end the race when the others walk away, however they went out of it" {
  set_time_limit(2m)
  (fate, have_signaled, robots) = (each(Fate.all), each(false, true), each(0, 1))
  play(() => {
    (ann, bo, cy) = (joined("ann"), joined("bo"), joined("cy"))

    // Ann starts beside an exit that isn't hers.
    code = started([copy bo, copy ann, copy cy], robots: robots, deal: :exits([0, 0, 0]))
    match fate {
      :retired => ann.send(Server.towing.retire(code))
      :towed => {
        for driver in [copy bo, copy cy] { driver.send(Server.driving.signal(code, 1, :stay)) }
        tow_everyone_slow(bo, code)
      }
      :wrong_exit => {
        drive(code, [
          (copy ann, :move_out, :move_out),
          (copy bo, :stay, :stay),
          (copy cy, :stay, :stay),
        ])
      }
    }

    seen = ann.send(Server.watching.show(code))
    expect my_car(ann, code).place is not :on(_)
    if have_signaled and seen.stage is :signaling {
      bo.send(Server.driving.signal(code, seen.round, :stay))
    }

    // A driver who left after signaling is only waited for at the next turn.
    for _ in 0..2 { tow_everyone_slow(ann, code) }
    expect ann.send(Server.watching.show(code)).stage is :finished
    _ = ann.send(Server.lobby.race_again(code))
  })
}

test "nobody is told that they may call the truck or tow once the race is over" {
  play(() => {
    (ann, bo) = (joined("ann"), joined("bo"))
    code = started([copy ann, copy bo])
    race_home(code, bo, [copy ann])
    wait(2m)
    expect truck_seen_by(ann, code) == no_truck
  })
}

// ## Through the page

test "a driver tows one who has gone quiet, and then retires" with test_tabs {
  play(() => {
    (ann, bo) = (joined("ann"), joined("bo"))
    (code, _, _) = started_pair(ann, bo)
    tab = ann.open_tab("/races/{code}")
    tap(tab, "Stay in lane")
    expect not tab.is_visible("Call the tow truck")
    wait(1m)
    expect tab.is_visible("The race is waiting for bo.")
    tap(tab, "Call the tow truck")
    expect not tab.is_visible("Tow bo") and not tab.is_visible("Call the tow truck")
    wait(1m)
    tap(tab, "Tow bo")
    tap(tab, "Tow them")
    expect tab.texts(css(".drivers .state")) == ["Choosing…", "Towed away"]
    expect bo.open_tab("/races/{code}").is_visible("You’re out, but you can watch the rest.")

    tap(tab, "Retire from the race")
    tap(tab, "Retire")
    expect tab.is_visible("Race abandoned")
  })
}

test "a driver who has retired tows one who walked away, and asks for a rematch" with test_tabs {
  play(() => {
    (ann, bo, cy) = (joined("ann"), joined("bo"), joined("cy"))
    code = started([copy ann, copy bo], robots: 1)
    ann.send(Server.towing.retire(code))
    wait(1m)
    (tab, watcher) = (ann.open_tab("/races/{code}"), cy.open_tab("/races/{code}"))
    wait(2s)
    expect not watcher.is_visible("Call the tow truck")
    expect cy.send(Server.towing.call_truck(code, 1)) fails e and e.kind is :forbidden
    tab.click("Call the tow truck")

    wait(1m)
    expect cy.send(Server.towing.tow(code, 1, :blue)) fails e and e.kind is :forbidden
    tap(tab, "Tow bo")
    expect not watcher.is_visible("Tow bo")
    tap(tab, "Tow them")
    expect tab.is_visible("Race abandoned")
    tap(tab, "Race again")
    expect tab.texts(css(".entries .name")) == ["ann"]
  })
}

test "a driver who was removed and joined again is warned and towed in their new paint"
    with test_tabs {
  set_time_limit(2m)
  play(() => {
    (ann, bo, cy) = (joined("Ann"), joined("Bo"), joined("Cy"))
    code = gathered([copy ann, copy bo, copy cy])
    (anns, bos) = (ann.open_tab("/races/{code}"), bo.open_tab("/races/{code}"))
    for label in ["Remove Bo", "Add a robot"] { tap(anns, label) }
    tap(bos, "Join this race")
    expect cars_seen_by(ann, code).map(car => "{car.name} {car.paint.name}")
      == ["Ann red", "Cy white", "Gasket blue", "Bo green"]

    ann.send(Server.starting.start(code))
    clock = Stopwatch()
    for driver in [copy ann, copy cy] { driver.send(Server.driving.signal(code, 1, :stay)) }
    clock.wait_until(1m)
    cy.send(Server.towing.call_truck(code, 1))
    wait(2s)
    expect [anns, bos].all(tab => tab.is_visible("Cy called the tow truck."))
    expect [anns, bos].map(tab => tab.is_visible("You’re about to be towed!")) == [false, true]

    clock.wait_until(2m)
    for label in ["Tow Bo", "Tow them"] { tap(anns, label) }
    expect anns.texts(css(".drivers .state"))
      == ["Choosing…", "Choosing…", "Move sealed", "Towed away"]
  })
}
