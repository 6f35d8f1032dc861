import server/scenarios { wait }
import ./account { joined }
import ./main { play_with }
import ./starting { started }

test "a driver who floods the server is slowed down, and their rival isn't" with scenarios {
  set_time_limit(2m)
  play_with([], () => {
    (ann, bo) = (joined("ann"), joined("bo"))
    code = started([copy ann, copy bo, joined("cy")])
    signal = Server.driving.signal(code, 1, :stay)

    // Twenty calls a second is quicker than any person.
    for _ in 0..600 {
      ann.send(signal)
      wait(50ms)
    }

    statuses = List.filled_by(1000, _ => ann.post_call(signal).status())
    expect statuses.has(429)
    bo.send(signal)
    wait(1s)
    ann.send(signal)
  })
}
