// The race's screen, as each person sees it.
import test_tabs { BrowserTab, css, role }
import server/scenarios { wait }
import ./account { joined }
import ./driving
import ./helpers/races { drive, gathered, my_car, race_home, started, started_pair }
import ./helpers/tabs { expect_in_sight, expect_no_overflow, opened_on, phone, tap }
import ./main { play }
import ./people { people_called }
import ./starting
import ./towing

with scenarios, test_tabs

fn is_drawn_at(tab: BrowserTab, car: Car, angle: Str, radius: Str) -> Bool {
  style = (tab.attribute(css(".car.{car.paint.name}"), "style") else "").replace(" ", "")
  style.contains("--end-angle:{angle}") and style.contains("--end-radius:{radius}")
}

test "two drivers signal for one space, and one of them fibs to miss the clash" {
  play(() => {
    (code, back, front) = started_pair(joined("ann"), joined("bo"))
    (fibber, other) = (back.open_tab("/races/{code}"), front.open_tab("/races/{code}"))
    (fibbers_car, others_car) = (my_car(back, code), my_car(front, code))
    expect fibber.texts(css(".verdict")) == ["On course", "Loses 1 round", "No road"]
    expect other.texts(css(".verdict")) == ["On course", "On course", "Wrong exit"]
    expect fibber.is_disabled("Move out")

    tap(fibber, "Move in")
    expect other.texts(css(".drivers .signal")) == ["Move in"] and other.count(css(".arrow")) == 1
    tap(other, "Move in")
    expect fibber.is_visible("By the signals, you’ll clash with {others_car.name}.")
    expect fibber.count(css(".contested")) > 0
    expect fibber.texts(css(".island-text text")) == ["Round", "1", "Choose!"]
    expect fibber.texts(css(".cost")) == ["As signaled", "A fib"]
    expect fibber.is_visible("Keep your word, or fib. You have 2 fibs left.")
    expect fibber.count(css(".blinker[cy='-12']")) == 4  // That's the side nearer the island.

    tap(fibber, "Stay in lane")
    expect fibber.is_visible("By the signals, your way is clear.")
    tap(fibber, "Seal it, and spend a fib")
    expect fibber.is_visible("Your move is sealed") and fibber.is_disabled("Move in")
    expect other.is_visible("Move sealed") and other.count(css(".token.spent")) == 0

    tap(other, "Seal my move")
    expect other.count(css(".drivers .token.spent")) == 1 and other.count(css(".arrow")) == 0
    expect other.count(css(".drivers [aria-label='{fibbers_car.name} has 1 fib left']")) == 1
    expect is_drawn_at(other, fibbers_car, "-45", "201")
    expect is_drawn_at(other, others_car, "-56.25", "139")
  })
}

test "a driver is warned when they're heading into a jam" {
  play(() => {
    drivers = ["ann", "bo", "cy", "di"].map(name => joined(name))
    code = started(drivers)
    queue = [2, 3, 4].map(n => {
      copy (drivers.first_where(it => my_car(it, code).place == :on(:outer(n))) else never)
    })

    for ahead in queue[1..] { ahead.send(Server.driving.signal(code, 1, :move_in)) }
    tab = queue[0].open_tab("/races/{code}")
    tap(tab, "Stay in lane")
    expect tab.is_visible("By the signals, a stalled car will block you.")
  })
}

test "a driver's exit is named and lit on their own screen, with how far it is" {
  play(() => {
    (code, back, _) = started_pair(joined("ann"), joined("bo"))
    (tab, exit) = (back.open_tab("/races/{code}"), my_car(back, code).exit else never)
    distance = match exit {
      :zoo => "7 rounds"
      :funfair => "8 rounds"
      else => "9 rounds"
    }

    expect tab.texts(css(".sat-nav strong")) == [exit.title, distance]
    expect tab.texts(css(".sign.mine text")) == [exit.title]
    watcher = joined("cy").open_tab("/races/{code}")
    expect watcher.count(css(".car")) == 2
      and watcher.count(css(".sign.mine, .sat-nav, .move")) == 0
  })
}

test "the page asks before a driver takes the wrong exit" {
  play(() => {
    (code, back, front) = started_pair(joined("ann"), joined("bo"))
    back.send(Server.driving.signal(code, 1, :stay))
    tab = front.open_tab("/races/{code}")
    tap(tab, "Move out")
    tap(tab, "Seal my move")
    expect tab.is_visible("Leave at the Harbor?")
    tap(tab, "Keep driving")
    expect not my_car(front, code).has_chosen
  })
}

test "the log tells each round, and a replay shows it again for a moment" {
  play(() => {
    (code, back, front) = started_pair(joined("ann"), joined("bo"))
    drive(code, [(copy back, :stay, :move_in), (copy front, :move_in, :move_in)])
    drive(code, [(copy back, :stay, :stay), (copy front, :stay, :stay)])
    (tab, car) = (front.open_tab("/races/{code}"), my_car(back, code))
    expect tab.texts(css(".log p"))
      == ["No fibs, and no stalls.", "{car.name} fibbed, and chose to move in. ann and bo clashed."]

    tab.click("Replay round 1")
    expect is_drawn_at(tab, car, "-22.5", "201")
    expect tab.texts(css(".callout text")).sorted() == ["Clash!", "Fib!"]
    wait(4s)
    expect is_drawn_at(tab, car, "-45", "201") and tab.count(css(".callout")) == 0
  })
}

test "the result names the winner and every exit, and leads to a rematch" {
  play(() => {
    (ann, bo) = (joined("ann"), joined("bo"))
    (code, _, _) = started_pair(ann, bo)
    (anns_exit, bos_exit) = (my_car(ann, code).exit else never, my_car(bo, code).exit else never)
    race_home(code, bo, [copy ann])
    (loser, winner) = (ann.open_tab("/races/{code}"), bo.open_tab("/races/{code}"))
    expect winner.is_visible("You win!") and loser.is_visible("bo wins!")
    expect winner.texts(css(".drivers .state"))
      == ["Was heading for the {anns_exit.title}", "Made it to the {bos_exit.title}"]

    tap(winner, "Race again")
    tap(loser, "Join the rematch")
    expect winner.texts(css(".entries .name")) == ["bo", "ann"]
  })
}

test "a driver tows one who has gone quiet, and then retires" {
  play(() => {
    (ann, bo) = (joined("ann"), joined("bo"))
    (code, _, _) = started_pair(ann, bo)
    tab = ann.open_tab("/races/{code}")
    tap(tab, "Stay in lane")
    expect not tab.is_visible("Call the tow truck")
    wait(1m)
    expect tab.is_visible("The race is waiting for bo.")
    tap(tab, "Call the tow truck")
    expect not tab.is_visible("Tow bo") and not tab.is_visible("Call the tow truck")
    wait(1m)
    tap(tab, "Tow bo")
    tap(tab, "Tow them")
    expect tab.texts(css(".drivers .state")) == ["Choosing…", "Towed away"]
    expect bo.open_tab("/races/{code}").is_visible("You’re out, but you can watch the rest.")

    tap(tab, "Retire from the race")
    tap(tab, "Retire")
    expect tab.is_visible("Race abandoned")
  })
}

test "a driver who has retired tows one who walked away, and asks for a rematch" {
  play(() => {
    (ann, bo, cy) = (joined("ann"), joined("bo"), joined("cy"))
    code = started([copy ann, copy bo], robots: 1)
    ann.send(Server.towing.retire(code))
    wait(1m)
    (tab, watcher) = (ann.open_tab("/races/{code}"), cy.open_tab("/races/{code}"))
    wait(2s)
    expect not watcher.is_visible("Call the tow truck")
    expect cy.send(Server.towing.call_truck(code, 1)) fails e and e.kind is :forbidden
    tab.click("Call the tow truck")

    wait(1m)
    expect cy.send(Server.towing.tow(code, 1, :blue)) fails e and e.kind is :forbidden
    tap(tab, "Tow bo")
    expect not watcher.is_visible("Tow bo")
    tap(tab, "Tow them")
    expect tab.is_visible("Race abandoned")
    tap(tab, "Race again")
    expect tab.texts(css(".entries .name")) == ["ann"]
  })
}

const towing_threat = "You’re about to be towed!"

test "everyone sees who called the truck and its countdown, and those it's for are warned" {
  set_time_limit(2m)
  play(() => {
    (ann, bo, cy) = (joined("ann"), joined("bo"), joined("cy"))
    code = started([copy ann, copy bo, copy cy])
    ann.send(Server.driving.signal(code, 1, :stay))
    wait(1m)
    tabs = [copy ann, copy bo, copy cy, joined("di")].map(it => it.open_tab("/races/{code}"))
    wait(2s)
    expect tabs.map(tab => tab.is_visible("Call the tow truck")) == [true, false, false, false]
    expect tabs[0].is_visible("The race is waiting for bo and cy.")

    tabs[0].click("Call the tow truck")
    wait(500ms)
    for left in ["1:00", "0:59", "0:58", "0:57"] {
      expect tabs.all(tab => tab.texts(role(:timer)) == [left])
      wait(1s)
    }

    expect tabs.all(tab => tab.is_visible("ann called the tow truck."))
    expect tabs.map(tab => tab.is_visible(towing_threat)) == [false, true, true, false]
    tap(tabs[2], "Stay in lane")
    wait(1m)
    expect tabs.all(tab => tab.texts(role(:timer)) == ["It’s here"])
    expect tabs.map(tab => tab.is_visible(towing_threat)) == [false, true, false, false]
    expect tabs.map(tab => tab.is_visible("Tow bo")) == [true, false, true, false]

    tap(tabs[1], "Stay in lane")
    expect tabs.all(tab => tab.count(css(".tow-warning")) == 0 and not tab.is_visible("Tow bo"))
  })
}

test "the warning is in view on a phone, however it's held or scrolled, and over a dialog" {
  set_time_limit(2m)
  play(() => {
    (code, back, front) = started_pair(joined("ann"), joined("bo"))
    for _ in 0..8 {
      drive(code, [(copy back, :stay, :stay), (copy front, :stay, :stay)])
    }

    for driver in [copy back, copy front] { driver.send(Server.driving.signal(code, 9, :stay)) }
    front.send(Server.driving.choose(code, 9, :stay))
    wait(1m)
    tab = back.open_tab("/races/{code}")
    front.send(Server.towing.call_truck(code, 9))
    wait(2s)
    expect tab.is_visible(towing_threat) and tab.is_visible("Seal your move to stay in.")
    for (width, height) in [(360, 560), (740, 340)] {
      tab.resize(width, height)
      for distance in [-5000.0, 5000.0] {
        tab.scroll_by(css("header"), 0.0, distance)
        expect_in_sight(tab, (width, height), ".tow-warning", 1)
      }
    }

    toast = "Take your turn now, or you’ll be towed."
    expect not tab.is_visible(toast)
    tap(tab, "How to play")
    expect tab.is_visible(toast)
  })
}

test "on a phone, a driver in a race of six sees the board, their moves and each rival's fibs" {
  set_time_limit(2m)
  play(() => {
    drivers = people_called(["Ann", "Bo", "Cy", "Di", "Ed", "w".repeat(100)])
    code = started(drivers)
    for fibbers in [[1, 2], [2, 4]] {
      drive(code, List.filled_by(6, seat => {
        (copy drivers[seat], if fibbers.has(seat) { Move.move_in } else { Move.stay }, Move.stay)
      }))
    }

    for driver in drivers { driver.send(Server.driving.signal(code, 3, :stay)) }
    tab = drivers[0].open_tab("/races/{code}")
    expect not tab.is_visible(css(".rivals"))
    tab.resize(390, 800)
    expect tab.texts(css(".rivals small"))[..4] == ["Bo", "Cy", "Di", "Ed"]
    left = [1, 2, 3, 4, 5].map(n => tab.count(css(".rivals li:nth-child({n}) .token:not(.spent)")))
    expect left == [1, 0, 2, 1, 2]
    expect_in_sight(tab, phone, ".board, .move, .rivals .token, .seal", 15)

    // The truck's warning takes some room too.
    drivers[1].send(Server.driving.choose(code, 3, :stay))
    wait(1m)
    drivers[1].send(Server.towing.call_truck(code, 3))
    wait(2s)
    expect tab.is_visible(towing_threat)
    expect_in_sight(tab, phone, ".board, .move, .rivals .token", 14)
  })
}

test "a race with a robot is started from the lobby, and its signals go off when it's over" {
  play(() => {
    tab = joined("ann").open_tab("/")
    for label in ["Host a race", "Add a robot", "Start the race"] { tap(tab, label) }
    expect tab.texts(css(".drivers .state")) == ["Yet to signal…", "Has signaled"]
    expect tab.count(css(".arrow")) == 1 and tab.count(css(".option")) == 2
    expect tab.count(css(".contested")) == 0

    for label in ["Retire from the race", "Retire"] { tap(tab, label) }
    expect tab.count(css(".car")) == 1 and tab.count(css(".arrow, .option")) == 0
  })
}

test "a long name doesn't push any screen off a phone" {
  set_time_limit(2m)
  play(() => {
    name = "w".repeat(60)
    (host, ann) = (joined(name), joined("ann"))
    code = gathered([copy host, copy ann])
    tab = opened_on((360, 800), ann, code)
    expect_no_overflow(tab)

    host.send(Server.starting.start(code))
    ann.send(Server.driving.signal(code, 1, :move_in))
    wait(1m)
    expect_no_overflow(tab)
    tap(tab, "Call the tow truck")
    wait(1m)
    tap(tab, "Tow {name}")
    expect_no_overflow(tab)
    tap(tab, "Keep waiting")

    host.send(Server.driving.signal(code, 1, :move_in))
    expect_no_overflow(tab)
    host.send(Server.driving.choose(code, 1, :move_in))
    wait(1m)
    host.send(Server.towing.call_truck(code, 1))
    expect_no_overflow(tab)
    ann.send(Server.driving.choose(code, 1, :move_in))
    race_home(code, host, [copy ann])
    expect_no_overflow(tab)
    tab.visit("/")
    expect_no_overflow(tab)
  })
}
