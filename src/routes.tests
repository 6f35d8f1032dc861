import test_tabs
import server/scenarios { becomes_true, wait }
import ../share/roundabout { Move }
import ./account { joined }
import ./helpers/races { started }
import ./main { play_with }

test "a driver who floods the server is slowed down, and their rival isn't" with scenarios {
  set_time_limit(2m)
  play_with([], () => {
    (ann, bo) = (joined("ann"), joined("bo"))
    code = started([copy ann, copy bo, joined("cy")])
    signal = Server.driving.signal(code, 1, :stay)

    // Twenty calls a second is quicker than any person.
    for _ in 0..600 {
      ann.send(signal)
      wait(50ms)
    }

    statuses = List.filled_by(1000, _ => ann.post_call(signal).status())
    expect statuses.has(429)
    bo.send(signal)
    wait(1s)
    ann.send(signal)
  })
}

test "the limit doesn't leave a page behind while the server is busy" with scenarios, test_tabs {
  set_time_limit(2m)
  play_with([], () => {
    (ann, bo, cy) = (joined("ann"), joined("bo"), joined("cy"))
    code = started([copy ann, copy bo, copy cy])
    tab = cy.open_tab("/races/{code}")
    for i in 0..200 {
      for driver in [copy ann, copy bo] {
        driver.send(Server.driving.signal(code, 1, Move.all[i % 2]))
      }

      wait(50ms)
    }

    ann.send(Server.towing.retire(code))
    expect becomes_true(2s, () => tab.is_visible("Retired"))
  })
}
