import server/scenarios
import ../share/route
import ./account { joined, signed_in }
import ./helpers/races { cars_seen_by, gathered, rig_deal, started }
import ./lobby { Entrant }
import ./main { play }

with scenarios

test "only the host starts a race, and not alone" {
  play(() => {
    (ann, bo) = (joined("ann"), joined("bo"))
    code = ann.send(Server.lobby.host())
    expect ann.send(Server.starting.start(code)) fails e and e.message.contains("at least 2 cars")
    bo.send(Server.lobby.join(code))
    for other in [bo, signed_in("admin")] {
      expect other.send(Server.starting.start(code)) fails e and e.kind is :forbidden
    }

    ann.send(Server.starting.start(code))
    places = cars_seen_by(ann, code).map(car => car.place)
    expect places.has(:on(:outer(1))) and places.has(:on(:outer(2)))
  })
}

test "the entries are closed once the race has started" {
  play(() => {
    (ann, bo, cy) = (joined("ann"), joined("bo"), joined("cy"))
    code = started([copy ann, copy bo])
    too_late = "That race has already started."
    expect cy.send(Server.lobby.join(code)) fails e and e.message == too_late
    expect bo.send(Server.lobby.leave(code)) fails e and e.message == too_late
    hosts_calls = [
      Server.starting.start(code),
      Server.lobby.add_robot(code),
      Server.lobby.remove(code, calls.Seen.of(Entrant { paint: :blue, name: "bo" })),
      Server.lobby.call_off(code),
    ]

    for call in hosts_calls { expect ann.send(call) fails e and e.message == too_late }
  })
}

test "each driver is shown their own exit, and a watcher is shown none" {
  play(() => {
    (ann, bo) = (joined("ann"), joined("bo"))
    code = started([copy ann, copy bo])
    expect cars_seen_by(ann, code).map(car => car.exit is not none) == [true, false]
    expect cars_seen_by(bo, code).map(car => car.exit is not none) == [false, true]
    expect cars_seen_by(signed_in("admin"), code).all(car => car.exit is none)
  })
}

test "each exit is drawn by itself, from the last three of that car's first lap" {
  play(() => {
    drivers = ["ann", "bo", "cy"].map(name => joined(name))
    code = started(drivers, deal: :exits([0, 2, 1]))
    dealt = List.filled_by(3, seat => cars_seen_by(drivers[seat], code)[seat].exit)
    expect dealt == [some(:zoo), some(:beach), some(:beach)]
  })
}

test "whoever starts at the back, each car's exit is 7, 8 or 9 rounds from its own place" {
  set_time_limit(2m)
  car_count = each(2..=6)
  play(() => {
    drivers = List.filled_by(car_count, seat => joined("driver{seat}"))
    var at_the_back = Set<Int>()
    for shift in 0..car_count {
      code = gathered(drivers)
      rig_deal(List.filled_by(car_count, seat => seat % 3), shift)
      drivers[0].send(Server.starting.start(code))
      for seat, driver in drivers {
        car = copy cars_seen_by(driver, code)[seat]
        expect route.rounds_to(car.exit else never, car.place.space() else never) == 7 + seat % 3
        if car.place == :on(:outer(1)) { _ = at_the_back.add(seat) }
      }
    }

    expect at_the_back.size == car_count
  })
}
