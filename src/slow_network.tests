// Signaling and sealing from the page, when calls are late, lost or repeated.
import test_tabs { css }
import server/scenarios { wait }
import ../share/roundabout { Move }
import ./account { joined }
import ./driving
import ./helpers/races { my_car, started_pair }
import ./helpers/tabs { tap }
import ./main { play }

with scenarios, test_tabs

test "a change of signal that arrives too late is refused, and isn't taken for a move" {
  play(() => {
    (code, back, front) = started_pair(joined("ann"), joined("bo"))
    tab = back.open_tab("/races/{code}")
    tap(tab, "Stay in lane")
    tab.set_network(:late_request(2s))
    tab.click("Move in")
    front.send(Server.driving.signal(code, 1, :stay))
    wait(5s)
    expect tab.screen().contains("Everyone has signaled, so the signals are locked.")
    expect my_car(back, code).signal == :stay and not my_car(back, code).has_chosen
  })
}

test "a signal can be changed while the first is still on its way" {
  play(() => {
    (code, back, _) = started_pair(joined("ann"), joined("bo"))
    tab = back.open_tab("/races/{code}")
    tab.set_network(:late_request(2s))
    tab.click("Stay in lane")
    wait(1s)
    tab.click("Move in")
    wait(10s)
    expect my_car(back, code).signal == :move_in
  })
}

test "on a slow network, each press of a move counts or is said to be too late" {
  set_time_limit(2m)
  (first, second) = (each(Move.move_in, Move.stay), each(Move.move_in, Move.stay))
  is_last_to_signal = each(true, false)
  play(() => {
    (code, back, front) = started_pair(joined("ann"), joined("bo"))
    if is_last_to_signal { front.send(Server.driving.signal(code, 1, :stay)) }
    tab = back.open_tab("/races/{code}")
    tab.set_network(each(:late_request(2s), :late_reply(2s), :lost_request(2), :lost_reply(2)))
    for move in [first, second] { tab.press("{Int(move) + 1}") }
    wait(30s)
    expect my_car(back, code).signal == if is_last_to_signal { first } else { second }
    expect tab.screen().contains("locked") == (is_last_to_signal and second != first)
    expect not my_car(back, code).has_chosen
  })
}

test "a fib is sealed once, whatever the network does" {
  play(() => {
    (code, back, front) = started_pair(joined("ann"), joined("bo"))
    for driver in [copy back, copy front] { driver.send(Server.driving.signal(code, 1, :stay)) }
    front.send(Server.driving.choose(code, 1, :stay))
    tab = back.open_tab("/races/{code}")
    tap(tab, "Move in")
    tab.set_network(each(:lost_request(1), :lost_reply(1), :repeat(5s)))
    tab.click("Seal it, and spend a fib")
    wait(45s)
    expect tab.is_visible("Show your signal") and tab.count(css(".drivers .token.spent")) == 1
    expect not tab.screen().contains("another round")
  })
}
