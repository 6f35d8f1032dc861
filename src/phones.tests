// What's in the window, on a phone of any size.
import test_tabs { BrowserTab, css }
import server/scenarios { wait }
import ../share/roundabout { Move }
import ./account { joined }
import ./driving
import ./helpers/cups { all_ready, start_with_just }
import ./helpers/races { all_retire, drive, gathered, race_home, started }
import ./helpers/tabs {
  Screen, expect_in_sight, expect_no_overflow, laptop, opened_on, phone, scroll_to, scroll_to_foot,
  tap, tightest,
}
import ./lobby
import ./main { play }
import ./people { people_called }
import ./starting
import ./towing

with scenarios, test_tabs

// The roundabout, the exit, three moves, the fibs of five rivals, and any button that seals.
fn expect_whole_turn(tab: BrowserTab, screen: Screen, may_seal: Bool) {
  tab.resize(screen.0, screen.1)
  parts = ".board, .sat-nav, .move, .rivals .fibs, .seal"
  expect_in_sight(tab, screen, parts, if may_seal { 11 } else { 10 })
  expect not tab.overflows_horizontally(css("html, .turn, .move"))
}

test "the first turn in a race of six fits on common phones, upright or on their side" {
  set_time_limit(2m)
  screens = [(360, 640), (375, 667), (390, 800), (640, 360), (667, 375), (844, 390), (932, 430)]
  play(() => {
    drivers = people_called(["Ann", "Bo", "Cy", "Di", "Ed", "Flo"])
    code = started(drivers)
    tab = drivers[0].open_tab("/races/{code}")
    for screen in screens { expect_whole_turn(tab, screen, false) }

    for driver in drivers { driver.send(Server.driving.signal(code, 1, :stay)) }
    wait(2s)
    expect tab.is_visible("Seal my move")
    for screen in screens { expect_whole_turn(tab, screen, true) }

    tap(tab, "Move in")
    expect tab.is_visible("Seal it, and spend a fib")
    for screen in screens { expect_whole_turn(tab, screen, true) }
  })
}

test "on a phone, a driver in a race of six sees the board, their moves and each rival's fibs" {
  set_time_limit(2m)
  play(() => {
    drivers = people_called(["Ann", "Bo", "Cy", "Di", "Ed", "w".repeat(100)])
    code = started(drivers)
    for fibbers in [[1, 2], [2, 4]] {
      drive(code, List.filled_by(6, seat => {
        (copy drivers[seat], if fibbers.has(seat) { Move.move_in } else { Move.stay }, Move.stay)
      }))
    }

    for driver in drivers { driver.send(Server.driving.signal(code, 3, :stay)) }
    tab = drivers[0].open_tab("/races/{code}")
    expect not tab.is_visible(css(".rivals"))
    tab.resize(390, 800)
    expect tab.texts(css(".rivals small"))[..4] == ["Bo", "Cy", "Di", "Ed"]
    left = [1, 2, 3, 4, 5].map(n => tab.count(css(".rivals li:nth-child({n}) .token:not(.spent)")))
    expect left == [1, 0, 2, 1, 2]
    expect_in_sight(tab, phone, ".board, .move, .rivals .token, .seal", 15)

    // The truck's warning takes some room too.
    drivers[1].send(Server.driving.choose(code, 3, :stay))
    wait(1m)
    drivers[1].send(Server.towing.call_truck(code, 3))
    wait(2s)
    expect tab.is_visible("You’re about to be towed!")
    expect_in_sight(tab, phone, ".board, .move, .rivals .token", 14)
  })
}

// Phones from the smallest up, both upright and on their side.
fn every_phone() -> List<Screen> {
  var screens = List<Screen>()
  for width in [360, 412, 480, 540] {
    for height in [640, 740, 896, 1000] { screens.extend([(width, height), (height, width)]) }
  }

  screens
}

fn expect_turn_on(tab: BrowserTab, screens: [Screen], may_seal: Bool) {
  wait(2s)
  for screen in screens {
    expect_whole_turn(tab, screen, may_seal)

    // Each sign has letters of 9 pixels or so, and isn't hidden by the race's number.
    expect tab.bounding_boxes(css(".sign text")).all(box => box.height >= 10.0)
    expect_in_sight(tab, screen, ".sign text, .race-number", 9)
    if may_seal {
      expect tab.texts(css(".cost")).sorted() == ["A fib", "A fib", "As signaled"]
    }
  }
}

test "every step of a turn fits on any phone, with the longest names and hints" {
  set_time_limit(5m)
  has_touch = each(true, false)
  play(() => {
    drivers = people_called(List.filled(6, "w".repeat(100)[..]))
    code = started(drivers, :three, deal: :nearest)
    tab = opened_on(laptop, drivers[1], code, has_touch)
    expect_turn_on(tab, tightest, false)

    // This driver is beside an exit, and will clash with the car in front.
    for driver in drivers[1..] { driver.send(Server.driving.signal(code, 1, :move_in)) }
    expect_turn_on(tab, tightest, false)
    drivers[0].send(Server.driving.signal(code, 1, :move_in))
    expect_turn_on(tab, every_phone(), true)
    expect tab.has_text(css(".forecast"), "you’ll clash with www")
    tap(tab, "Stay in lane")
    expect_turn_on(tab, tightest, true)
    tap(tab, "Seal it, and spend a fib")
    expect_turn_on(tab, tightest, false)

    // They spend their other fib in round 2, and have none left for round 3.
    for seat in [0, 2, 3, 4, 5] { drivers[seat].send(Server.driving.choose(code, 1, :stay)) }
    drive(code, drivers.map(driver => (copy driver, Move.move_in, Move.stay)))
    for driver in drivers { driver.send(Server.driving.signal(code, 3, :stay)) }
    expect_turn_on(tab, tightest, true)
    expect tab.is_visible("You’re out of fibs, so you have to keep your word.")
  })
}

test "a race starts with the roundabout in view, and nothing scrolls the page after that" {
  set_time_limit(5m)
  screen = each((390, 800), (375, 667), (844, 390))
  play(() => {
    people = [joined("Ann"), joined("Bo"), joined("Di")]
    code = gathered(people[..1], robots: 4)
    tabs = people.map(person => opened_on(screen, person, code))
    for tab in tabs { scroll_to_foot(tab) }

    tap(tabs[1], "Join this race")
    tap(tabs[0], "Start the race")
    for tab in tabs[..2] { expect_in_sight(tab, screen, ".board, .move", 4) }
    expect_in_sight(tabs[2], screen, ".board", 1)

    scroll_to(tabs[2], ".drivers")
    list_top = tabs[2].bounding_box(css(".drivers")).y
    for label in ["Stay in lane", "Seal my move"] {
      for tab in tabs[..2] {
        tap(tab, label)
        expect_in_sight(tab, screen, ".board, .move", 4)
        expect tabs[2].bounding_box(css(".drivers")).y == list_top
      }
    }

    expect tabs[2].texts(css(".island-text .main")) == ["2"]
  })
}

type Start = from_lobby | everyone_ready | without_rest

test "however a race starts, everyone sees the whole roundabout, wherever they had scrolled" {
  set_time_limit(5m)
  start = each(Start.all)
  play(() => {
    people = [joined("Ann"), joined("Bo"), joined("Di")]
    drivers = people[..2]
    code = gathered(drivers, robots: 4)
    if start is not :from_lobby {
      drivers[0].send(Server.lobby.set_length(code, :three))
      drivers[0].send(Server.starting.start(code))
      all_retire(drivers, code)
    }

    screens = tightest + [(800, 600), (1280, 600), (390, 800)]
    tabs = List.filled_by(screens.size, i => {
      tab = people[i % 3].open_tab("/races/{code}", browser: "device{i}")
      tab.resize(screens[i].0, screens[i].1)
      scroll_to_foot(tab)
      tab
    })

    // One is reading the rules, and one has switched to another app.
    tabs[1].click("How to play")
    tabs[5].hide()
    match start {
      :from_lobby => drivers[0].send(Server.starting.start(code))
      :everyone_ready => _ = all_ready(drivers, code)
      :without_rest => _ = start_with_just(drivers[..1], code)
    }

    tap(tabs[1], "Got it")
    tabs[5].show()
    wait(2s)
    for i, tab in tabs {
      expect tab.texts(css(".island-text text")) == ["Round", "1", "Signal!"]
      expect_in_sight(tab, screens[i], ".board", 1)
    }
  })
}

test "a long name doesn't push any screen off a phone" {
  set_time_limit(2m)
  play(() => {
    name = "w".repeat(60)
    (host, ann) = (joined(name), joined("ann"))
    code = gathered([copy host, copy ann])
    tab = opened_on((360, 800), ann, code)
    expect_no_overflow(tab)

    host.send(Server.starting.start(code))
    ann.send(Server.driving.signal(code, 1, :move_in))
    wait(1m)
    expect_no_overflow(tab)
    tap(tab, "Call the tow truck")
    wait(1m)
    tap(tab, "Tow {name}")
    expect_no_overflow(tab)
    tap(tab, "Keep waiting")

    host.send(Server.driving.signal(code, 1, :move_in))
    expect_no_overflow(tab)
    host.send(Server.driving.choose(code, 1, :move_in))
    wait(1m)
    host.send(Server.towing.call_truck(code, 1))
    expect_no_overflow(tab)
    ann.send(Server.driving.choose(code, 1, :move_in))
    race_home(code, host, [copy ann])
    expect_no_overflow(tab)
    tab.visit("/")
    expect_no_overflow(tab)
  })
}

test "a cup of five with long names fits on a phone, and so do the standings" {
  set_time_limit(2m)
  play(() => {
    drivers = people_called(["w".repeat(100), "m".repeat(100)])
    var code = started(drivers, :five, robots: 4, deal: :nearest)
    tab = opened_on((360, 800), drivers[1], code)
    for _ in 0..4 {
      all_retire(drivers, code)
      expect_no_overflow(tab)
      code = all_ready(drivers, code)
    }

    all_retire(drivers, code)
    expect_no_overflow(tab)
    expect tab.is_visible("Race 5 of 5")
    expect not tab.overflows_horizontally(css(".points, .placings small"))
    tab.visit("/")
    expect_no_overflow(tab)
    expect not tab.overflows_horizontally(css(".standings"))
  })
}
