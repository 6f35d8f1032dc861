// The keys that steer and seal.
import test_tabs { css }
import server/scenarios
import ../share/roundabout { Move }
import ./account { joined }
import ./driving
import ./helpers/races { drive, my_car, started_pair }
import ./helpers/tabs { tap }
import ./main { play }
import ./watching

with scenarios, test_tabs

test "with no fibs left, a driver can only seal what they signaled, even by the keys" {
  play(() => {
    (code, back, front) = started_pair(joined("ann"), joined("bo"))
    for _ in 0..2 {
      drive(code, [(copy back, :move_in, :stay), (copy front, :stay, :stay)])
    }

    front.send(Server.driving.signal(code, 3, :stay))
    tab = back.open_tab("/races/{code}")
    tab.press("2")
    expect tab.is_visible("You’re out of fibs, so you have to keep your word.")
    expect tab.is_disabled("Move in")
    tab.press("1")
    tab.press("s")
    expect back.send(Server.watching.show(code)).my_sealed_move == :stay
  })
}

test "the move that's picked still shows its key" {
  play(() => {
    (code, back, _) = started_pair(joined("ann"), joined("bo"))
    tab = back.open_tab("/races/{code}")
    tap(tab, "Stay in lane")
    expect tab.texts(css(".move[aria-pressed=true] .key")) == ["2"]
    expect tab.bounding_boxes(css(".move .key")).size == 3
  })
}

test "the keys rest while the rules are open, and work again once they're closed" {
  play(() => {
    (code, back, front) = started_pair(joined("ann"), joined("bo"))
    tab = back.open_tab("/races/{code}")
    tap(tab, "How to play")
    tab.press("2")
    expect my_car(back, code).signal is none
    tap(tab, "Got it")
    tab.press("2")
    expect my_car(back, code).signal == :stay

    front.send(Server.driving.signal(code, 1, :stay))
    for label in ["How to play", "Got it"] { tap(tab, label) }
    tab.press("s")
    expect tab.is_visible("Your move is sealed")
  })
}

test "the keys work wherever Tab takes the focus, and never in a dialog or on another screen" {
  set_time_limit(2m)
  play(() => {
    (code, back, front) = started_pair(joined("ann"), joined("bo"))
    drive(code, [(copy back, :stay, :stay), (copy front, :stay, :stay)])
    tab = back.open_tab("/races/{code}")

    // That's enough to go all the way round the page.
    for stop in 0..tab.count(css("a, button, [tabindex]")) + 1 {
      tab.press("tab")
      move = Move.all[stop % 2]
      tab.press("{Int(move) + 1}")
      expect my_car(back, code).signal == move
    }

    tab.press("2")
    for opener in ["How to play", "Retire from the race"] {
      tap(tab, opener)
      for _ in 0..3 {
        for key in ["1", "tab"] { tab.press(key) }
      }

      tab.press("escape")
    }

    tap(tab, "Stuck on the Inner Lane")
    tab.press("1")
    expect my_car(back, code).signal == :stay
  })
}
