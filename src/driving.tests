import server/scenarios { TestClient }
import ./account { joined }
import ./lobby
import ./main { play }
import ./starting { cars_seen_by, started }
import ./watching

with scenarios

test "a signal is public, and can be changed until the last one is in" {
  play(() => {
    (ann, bo) = (joined("ann"), joined("bo"))
    code = started([copy ann, copy bo])
    ann.send(Server.driving.signal(code, 1, :stay))
    ann.send(Server.driving.signal(code, 1, :move_in))
    expect cars_seen_by(bo, code).map(car => car.signal) == [some(Move.move_in), none]

    bo.send(Server.driving.signal(code, 1, :stay))
    expect bo.send(Server.watching.show(code)).stage is :choosing
    expect ann.send(Server.driving.signal(code, 1, :stay)) fails e and e.message.contains("locked")
  })
}

test "a signal has to come from a driver, be for this round, and follow the road" {
  play(() => {
    (ann, bo, cy) = (joined("ann"), joined("bo"), joined("cy"))
    waiting = ann.send(Server.lobby.host())
    expect ann.send(Server.driving.signal(waiting, 1, :stay)) fails e
      and e.message.contains("hasn’t started")

    (code, back, _) = started_pair(ann, bo)
    expect cy.send(Server.driving.signal(code, 1, :stay)) fails e and e.kind is :forbidden
    expect back.send(Server.driving.signal(code, 2, :stay)) fails e
      and e.message.contains("round 1")
    expect back.send(Server.driving.signal(code, 1, :move_out)) fails e
      and e.message.contains("no road")
  })
}

test "a move is sealed once, after every signal is in, and only its driver is shown it" {
  play(() => {
    (ann, bo) = (joined("ann"), joined("bo"))
    code = started([copy ann, copy bo])
    fib = Server.driving.choose(code, 1, :move_in)
    ann.send(Server.driving.signal(code, 1, :stay))
    expect ann.send(fib) fails e and e.message == "Wait until everyone has signaled."

    bo.send(Server.driving.signal(code, 1, :stay))
    ann.send(fib)
    expect ann.send(Server.driving.choose(code, 1, :stay)) fails e
      and e.message.contains("already sealed")
    expect ann.send(Server.watching.show(code)).my_sealed_move == :move_in

    seen = bo.send(Server.watching.show(code))
    expect seen.my_sealed_move is none and seen.cars[0].has_chosen and seen.cars[0].fibs_left == 2
  })
}

// ## Helpers

// Returns the code, then the driver who starts on outer space 1, and then the one who is on 2.
pub fn started_pair(host: TestClient, guest: TestClient) -> (Text, TestClient, TestClient) {
  code = started([copy host, copy guest])
  is_host_behind = cars_seen_by(host, code)[0].place == :on(:outer(1))
  if is_host_behind { (code, host, guest) } else { (code, guest, host) }
}
