import tasks
import server/scenarios
import ./account { joined }
import ./helpers/races { cars_seen_by, drive, my_car, started, started_pair }
import ./lobby
import ./main { play }
import ./towing
import ./watching

with scenarios

test "a signal is public, and can be changed until the last one is in" {
  play(() => {
    (ann, bo) = (joined("ann"), joined("bo"))
    code = started([copy ann, copy bo])
    ann.send(Server.driving.signal(code, 1, :stay))
    ann.send(Server.driving.signal(code, 1, :move_in))
    expect cars_seen_by(bo, code).map(car => car.signal) == [some(Move.move_in), none]

    bo.send(Server.driving.signal(code, 1, :stay))
    expect bo.send(Server.watching.show(code)).stage is :choosing
    expect ann.send(Server.driving.signal(code, 1, :stay)) fails e and e.message.contains("locked")
  })
}

test "a signal has to come from a driver, be for this round, and follow the road" {
  play(() => {
    (ann, bo, cy) = (joined("ann"), joined("bo"), joined("cy"))
    waiting = ann.send(Server.lobby.host())
    expect ann.send(Server.driving.signal(waiting, 1, :stay)) fails e
      and e.message.contains("hasn’t started")

    (code, back, _) = started_pair(ann, bo)
    expect cy.send(Server.driving.signal(code, 1, :stay)) fails e and e.kind is :forbidden
    expect back.send(Server.driving.signal(code, 2, :stay)) fails e
      and e.message.contains("round 1")
    expect back.send(Server.driving.signal(code, 1, :move_out)) fails e
      and e.message.contains("no road")
  })
}

test "a move is sealed once, after every signal is in, and only its driver is shown it" {
  play(() => {
    (ann, bo) = (joined("ann"), joined("bo"))
    code = started([copy ann, copy bo])
    fib = Server.driving.choose(code, 1, :move_in)
    ann.send(Server.driving.signal(code, 1, :stay))
    expect ann.send(fib) fails e and e.message == "Wait until everyone has signaled."

    bo.send(Server.driving.signal(code, 1, :stay))
    ann.send(fib)
    expect ann.send(Server.driving.choose(code, 1, :stay)) fails e
      and e.message.contains("already sealed")
    expect ann.send(Server.watching.show(code)).my_sealed_move == :move_in

    seen = bo.send(Server.watching.show(code))
    expect seen.my_sealed_move is none and seen.cars[0].has_chosen and seen.cars[0].fibs_left == 2
  })
}

test "a watcher can't choose or retire, and a driver can't seal a move that leaves the road" {
  play(() => {
    (code, back, front) = started_pair(joined("ann"), joined("bo"))
    for driver in [copy back, copy front] { driver.send(Server.driving.signal(code, 1, :stay)) }
    watcher = joined("cy")
    for call in [Server.driving.choose(code, 1, :stay), Server.towing.retire(code)] {
      expect watcher.send(call) fails e and e.message == "You aren’t driving in this race."
    }

    expect back.send(Server.driving.choose(code, 1, :move_out)) fails e
      and e.message.contains("no road")
  })
}

test "the last move to be sealed plays the round, even if the server has restarted" {
  play(() => {
    (code, back, front) = started_pair(joined("ann"), joined("bo"))
    for driver in [copy back, copy front] { driver.send(Server.driving.signal(code, 1, :stay)) }
    back.send(Server.driving.choose(code, 1, :move_in))
    scenarios.kill()
    scenarios.start([])
    expect front.send(Server.watching.show(code)).history.is_empty()

    front.send(Server.driving.choose(code, 1, :stay))
    expect my_car(back, code).place == :on(:inner(1)) and my_car(back, code).fibs_left == 1
    expect my_car(front, code).place == :on(:outer(3)) and my_car(front, code).fibs_left == 2
    seen = back.send(Server.watching.show(code))
    expect seen.round == 2 and seen.stage is :signaling and seen.my_sealed_move is none
    expect back.send(Server.driving.signal(code, 1, :stay)) fails e
      and e.message.contains("round 2")
  })
}

test "a fib is spent even if the car stalls, and a third is refused" {
  play(() => {
    (code, back, front) = started_pair(joined("ann"), joined("bo"))
    for _ in 0..2 {
      drive(code, [(copy back, :stay, :move_in), (copy front, :move_in, :move_in)])
    }

    expect my_car(back, code).place == :on(:outer(1)) and my_car(back, code).fibs_left == 0

    for driver in [copy back, copy front] { driver.send(Server.driving.signal(code, 3, :stay)) }
    expect back.send(Server.driving.choose(code, 3, :move_in)) fails e
      and e.message == "You’ve spent both of your fibs, so you have to do as you signaled."
    back.send(Server.driving.choose(code, 3, :stay))
  })
}

test "drivers who all act at once play one round" {
  play(() => {
    simulate(only: [], () => {
      drivers = ["ann", "bo", "cy"].map(name => joined(name))
      code = started(drivers)
      for call in [
        Server.driving.signal(code, 1, :move_in),
        Server.driving.choose(code, 1, :stay),
      ] {
        _ = tasks.map_index(drivers.size, i => drivers[i].post_call(call))
      }

      seen = drivers[0].send(Server.watching.show(code))
      expect seen.round == 2 and seen.cars.map(car => car.fibs_left) == [1, 1, 1]
    })
  })
}

test "a fib is played and counted once, even if the server crashes or its disk fails" {
  play(() => {
    (code, back, front) = started_pair(joined("ann"), joined("bo"))
    for driver in [copy back, copy front] { driver.send(Server.driving.signal(code, 1, :stay)) }
    front.send(Server.driving.choose(code, 1, :stay))
    (same_call, fib) =
      (back.with_header("idempotency-key", "k1"), Server.driving.choose(code, 1, :move_in))
    _ = simulate(() => same_call.post_call(fib))
    same_call.send(fib)
    expect my_car(back, code).place == :on(:inner(1)) and my_car(back, code).fibs_left == 1
  })
}
