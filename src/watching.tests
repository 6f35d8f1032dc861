// The race's screen, as each person sees it: the board, a turn, the log and the result.
import test_tabs { BrowserTab, css }
import server/scenarios { wait }
import ./account { joined }
import ./driving
import ./helpers/cups { all_ready }
import ./helpers/races { all_retire, drive, my_car, race_home, started, started_pair }
import ./helpers/tabs { tap }
import ./main { play }

with scenarios, test_tabs

fn is_drawn_at(tab: BrowserTab, car: Car, angle: Str, radius: Str) -> Bool {
  style = (tab.attribute(css(".car.{car.paint.name}"), "style") else "").replace(" ", "")
  style.contains("--end-angle:{angle}") and style.contains("--end-radius:{radius}")
}

test "two drivers signal for one space, and one of them fibs to miss the clash" {
  play(() => {
    (code, back, front) = started_pair(joined("ann"), joined("bo"))
    (fibber, other) = (back.open_tab("/races/{code}"), front.open_tab("/races/{code}"))
    (fibbers_car, others_car) = (my_car(back, code), my_car(front, code))
    expect fibber.texts(css(".verdict")) == ["On course", "Loses 1 round", "No road"]
    expect other.texts(css(".verdict")) == ["On course", "On course", "Wrong exit"]
    expect fibber.is_disabled("Move out")

    tap(fibber, "Move in")
    expect other.texts(css(".drivers .signal")) == ["Move in"] and other.count(css(".arrow")) == 1
    tap(other, "Move in")
    expect fibber.is_visible("By the signals, you’ll clash with {others_car.name}.")
    expect fibber.count(css(".contested")) > 0
    expect fibber.texts(css(".island-text text")) == ["Round", "1", "Choose!"]
    expect fibber.texts(css(".cost")) == ["As signaled", "A fib"]
    expect fibber.is_visible("Keep your word, or fib. You have 2 fibs left.")
    expect fibber.count(css(".blinker[cy='-12']")) == 4  // That's the side nearer the island.

    tap(fibber, "Stay in lane")
    expect fibber.is_visible("By the signals, your way is clear.")
    tap(fibber, "Seal it, and spend a fib")
    expect fibber.is_visible("Your move is sealed") and fibber.is_disabled("Move in")
    expect other.is_visible("Move sealed") and other.count(css(".token.spent")) == 0

    tap(other, "Seal my move")
    expect other.count(css(".drivers .token.spent")) == 1 and other.count(css(".arrow")) == 0
    expect other.count(css(".drivers [aria-label='{fibbers_car.name} has 1 fib left']")) == 1
    expect is_drawn_at(other, fibbers_car, "-45", "201")
    expect is_drawn_at(other, others_car, "-56.25", "139")
  })
}

test "a driver is warned when they're heading into a jam" {
  play(() => {
    drivers = ["ann", "bo", "cy", "di"].map(name => joined(name))
    code = started(drivers)
    queue = [2, 3, 4].map(n => {
      copy (drivers.first_where(it => my_car(it, code).place == :on(:outer(n))) else never)
    })

    for ahead in queue[1..] { ahead.send(Server.driving.signal(code, 1, :move_in)) }
    tab = queue[0].open_tab("/races/{code}")
    tap(tab, "Stay in lane")
    expect tab.is_visible("By the signals, a stalled car will block you.")
  })
}

test "a driver's exit is named and lit on their own screen, with how far it is" {
  play(() => {
    (code, back, _) = started_pair(joined("ann"), joined("bo"))
    (tab, exit) = (back.open_tab("/races/{code}"), my_car(back, code).exit else never)
    distance = match exit {
      :zoo => "7 rounds"
      :funfair => "8 rounds"
      else => "9 rounds"
    }

    expect tab.texts(css(".sat-nav strong")) == [exit.title, distance]
    expect tab.texts(css(".sign.mine text")) == [exit.title]
    watcher = joined("cy").open_tab("/races/{code}")
    expect watcher.count(css(".car")) == 2
      and watcher.count(css(".sign.mine, .sat-nav, .move")) == 0
  })
}

test "the page asks before a driver takes the wrong exit" {
  play(() => {
    (code, back, front) = started_pair(joined("ann"), joined("bo"))
    back.send(Server.driving.signal(code, 1, :stay))
    tab = front.open_tab("/races/{code}")
    tap(tab, "Move out")
    tap(tab, "Seal my move")
    expect tab.is_visible("Leave at the Harbor?")
    tap(tab, "Keep driving")
    expect not my_car(front, code).has_chosen
  })
}

test "the log tells each round, and a replay shows it again for a moment" {
  play(() => {
    (code, back, front) = started_pair(joined("ann"), joined("bo"))
    drive(code, [(copy back, :stay, :move_in), (copy front, :move_in, :move_in)])
    drive(code, [(copy back, :stay, :stay), (copy front, :stay, :stay)])
    (tab, car) = (front.open_tab("/races/{code}"), my_car(back, code))
    expect tab.texts(css(".log p"))
      == ["No fibs, and no stalls.", "{car.name} fibbed, and chose to move in. ann and bo clashed."]

    tab.click("Replay round 1")
    expect is_drawn_at(tab, car, "-22.5", "201")
    expect tab.texts(css(".callout text")).sorted() == ["Clash!", "Fib!"]
    wait(4s)
    expect is_drawn_at(tab, car, "-45", "201") and tab.count(css(".callout")) == 0
  })
}

test "the result names the winner and every exit, and leads to a rematch" {
  play(() => {
    (ann, bo) = (joined("ann"), joined("bo"))
    (code, _, _) = started_pair(ann, bo)
    (anns_exit, bos_exit) = (my_car(ann, code).exit else never, my_car(bo, code).exit else never)
    race_home(code, bo, [copy ann])
    (loser, winner) = (ann.open_tab("/races/{code}"), bo.open_tab("/races/{code}"))
    expect winner.is_visible("You win!") and loser.is_visible("bo wins!")
    expect winner.texts(css(".drivers .state"))
      == ["Was heading for the {anns_exit.title}", "Made it to the {bos_exit.title}"]

    tap(winner, "Race again")
    tap(loser, "Join the rematch")
    expect winner.texts(css(".entries .name")) == ["bo", "ann"]
  })
}

test "a race with a robot is started from the lobby, and its signals go off when it's over" {
  play(() => {
    tab = joined("ann").open_tab("/")
    for label in ["Host a race", "Add a robot", "Start the race"] { tap(tab, label) }
    expect tab.texts(css(".drivers .state")) == ["Yet to signal…", "Has signaled"]
    expect tab.count(css(".arrow")) == 1 and tab.count(css(".option")) == 2
    expect tab.count(css(".contested")) == 0

    for label in ["Retire from the race", "Retire"] { tap(tab, label) }
    expect tab.count(css(".car")) == 1 and tab.count(css(".arrow, .option")) == 0
  })
}

// If they were drawn afresh, a screen reader wouldn't read out the last round either.
test "the log and the cup's table keep the focus when the race ends" {
  target = each("Replay round 1", "Race 1")
  play(() => {
    drivers = [joined("ann"), joined("bo")]
    first = started(drivers, :three)
    all_retire(drivers, first)
    code = all_ready(drivers, first)
    drive(code, drivers.map(driver => (copy driver, Move.stay, Move.stay)))
    tab = drivers[0].open_tab("/races/{code}")
    tab.focus(target)
    all_retire(drivers, code)
    wait(2s)
    expect tab.is_visible("Race abandoned") and tab.is_focused(target)
  })
}
