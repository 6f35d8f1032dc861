// The countdowns to being left out of a cup's race, and to being towed.
import test_tabs { BrowserTab, css, role }
import server/scenarios { TestClient, wait }
import ./account { joined }
import ./driving
import ./helpers/cups { all_ready, latest_race, start_with_just }
import ./helpers/races { all_retire, cars_seen_by, drive, drive_by_script, started, started_pair }
import ./helpers/stopwatch { Stopwatch }
import ./helpers/tabs { expect_in_sight, laptop, opened_on, phone, scroll_to_foot, tap, tightest }
import ./main { play }
import ./next_race
import ./people { people_called }
import ./towing

with scenarios, test_tabs

const get_ready = "Get ready, or the others can go on without you."
const ready_reminder = "Say that you’re ready, or the others can go on without you."
const towing_threat = "You’re about to be towed!"
const towing_reminder = "Take your turn now, or you’ll be towed."

// A warning's words, its countdown and the way to answer it.
const warning_parts = ".alert:has([role=timer]) :is(p, [role=timer], button, a)"

const round_one = ".log > li:last-child"

// Plays a race that has a long log, and that nobody wins.
fn drive_and_retire(drivers: [TestClient], code: Str) {
  drive_by_script(code, drivers.map(driver => (copy driver, "sssss")))
  all_retire(drivers, code)
}

test "someone at the foot of the log sees the countdown, and says Ready from there" {
  set_time_limit(5m)
  screen = each(laptop, phone)
  play(() => {
    (ann, bo) = (joined("Ann"), joined("Bo"))
    first = started([copy ann, copy bo], :five, robots: 2, deal: :nearest)
    drive_and_retire([copy ann, copy bo], first)
    tab = opened_on(screen, bo, first)
    scroll_to_foot(tab)
    reading_at = tab.bounding_box(css(round_one)).y

    ann.send(Server.next_race.ready(first))
    clock = Stopwatch()
    wait(2.5s)
    expect tab.is_visible(get_ready) and tab.texts(role(:timer)) == ["0:58"]
    expect (tab.bounding_box(css(round_one)).y - reading_at).abs() < 1.0
    expect_in_sight(tab, screen, "{round_one}, {warning_parts}", 4)

    clock.wait_until(40s)
    tap(tab, "Ready")
    second = latest_race(bo, first)
    expect second != first and tab.address() == "/races/{second}"
    expect cars_seen_by(bo, second).any(car => car.is_mine)
    expect_in_sight(tab, screen, ".board", 1)
  })
}

test "the countdown shows with an earlier race's replay and over a dialog, and stays once it's up" {
  set_time_limit(5m)
  play(() => {
    drivers = [joined("Ann"), joined("Bo"), joined("Cy")]
    first = started(drivers, :three, deal: :nearest)
    drive_and_retire(drivers, first)
    second = all_ready(drivers, first)
    all_retire(drivers, second)
    (tab, watcher) = (opened_on(phone, drivers[1], second), opened_on(phone, joined("Di"), first))
    for label in ["Race 1", "Watch the replay"] { tap(tab, label) }

    drivers[0].send(Server.next_race.ready(second))
    clock = Stopwatch()
    wait(2s)
    expect tab.is_visible(get_ready) and tab.has_text(css(".alert.warning"), "Race 3")
    expect_in_sight(tab, phone, ".board, .track .order li, {warning_parts}", 7)
    for reader in [tab, watcher] { reader.click("How to play") }
    expect tab.is_visible(ready_reminder)
    expect not watcher.is_visible(ready_reminder)
    for reader in [tab, watcher] { reader.click("Got it") }
    expect not watcher.is_visible(get_ready)

    clock.wait_until(1m + 10s)
    expect tab.is_visible(get_ready) and tab.texts(role(:timer)) == ["Time’s up"]
    expect_in_sight(tab, phone, warning_parts, 3)
    tap(tab, "Ready")
    expect tab.is_visible("Race 3 is waiting for Cy.") and not tab.is_visible(get_ready)
    expect not watcher.is_visible(get_ready) and not watcher.is_visible("Ready")
  })
}

test "the countdown goes from an earlier race when the cup is ended, and its reader stays there" {
  set_time_limit(2m)
  play(() => {
    drivers = [joined("Ann"), joined("Bo")]
    first = started(drivers, :five)
    all_retire(drivers, first)
    second = all_ready(drivers, first)
    all_retire(drivers, second)
    tab = drivers[1].open_tab("/races/{second}")
    tap(tab, "Race 1")

    drivers[0].send(Server.next_race.ready(second))
    clock = Stopwatch()
    wait(2s)
    expect tab.is_visible("Race 3 is next.") and tab.is_visible(get_ready)
    clock.wait_until(1m)
    drivers[0].send(Server.next_race.end_cup(second))
    wait(2s)
    expect tab.address() == "/races/{first}" and tab.count(css(".champion")) == 0
    for text in [get_ready, "Ready", "Race again"] { expect not tab.is_visible(text) }

    tap(tab, "Race 2")
    expect tab.is_visible("Ann and Bo share the cup!") and tab.is_visible("Race again")
  })
}

// Goes down the page on each kind of screen. The warning has this many parts.
fn expect_warned_wherever_scrolled(tab: BrowserTab, parts: Int) {
  for screen in tightest + [laptop] {
    tab.resize(screen.0, screen.1)
    for distance in [-9000.0, 300.0, 300.0, 9000.0] {
      tab.scroll_by(css("header"), 0.0, distance)
      expect_in_sight(tab, screen, warning_parts, parts)
    }

    expect not tab.overflows_horizontally(css("html"))
  }
}

// It's a race of six that's over.
fn expect_warned_beside_replay(tab: BrowserTab) {
  for screen in tightest + [laptop] {
    tab.resize(screen.0, screen.1)
    tab.click("Replay round 1")
    expect_in_sight(tab, screen, ".board, .track .order li, .alert:has([role=timer])", 8)
    expect tab.bounding_boxes(css(".sign text")).all(box => box.height >= 10.0)
  }
}

// A dialog is open already. They're told in that one, and in the next.
fn expect_told_in_each_dialog(tab: BrowserTab, reminder: Str) {
  for _ in 0..2 {
    wait(2s)
    expect tab.is_visible(reminder)
    tab.press("escape")
    wait(11s)
    expect not tab.is_visible(reminder)
    tab.click("How to play")
  }

  tab.press("escape")
}

test "whoever isn't ready is warned on each of the cup's races, on any screen, wherever they are" {
  set_time_limit(5m)
  race = each(0, 1)
  play(() => {
    drivers = people_called(["Ann", "w".repeat(100), "m".repeat(100)])
    first = started(drivers, :three, robots: 3, deal: :nearest)
    drive_and_retire(drivers, first)
    second = all_ready(drivers, first)
    drive_and_retire(drivers, second)
    tab = opened_on(laptop, drivers[1], if race == 0 { first } else { second }, has_touch: true)
    tab.click("How to play")
    drivers[0].send(Server.next_race.ready(second))
    expect_told_in_each_dialog(tab, ready_reminder)
    expect_warned_wherever_scrolled(tab, 3)
    expect_warned_beside_replay(tab)
  })
}

test "everyone sees who called the truck and its countdown, and those it's for are warned" {
  set_time_limit(2m)
  play(() => {
    (ann, bo, cy) = (joined("ann"), joined("bo"), joined("cy"))
    code = started([copy ann, copy bo, copy cy])
    ann.send(Server.driving.signal(code, 1, :stay))
    wait(1m)
    tabs = [copy ann, copy bo, copy cy, joined("di")].map(it => it.open_tab("/races/{code}"))
    wait(2s)
    expect tabs.map(tab => tab.is_visible("Call the tow truck")) == [true, false, false, false]
    expect tabs[0].is_visible("The race is waiting for bo and cy.")

    tabs[0].click("Call the tow truck")
    wait(500ms)
    for left in ["1:00", "0:59", "0:58", "0:57"] {
      expect tabs.all(tab => tab.texts(role(:timer)) == [left])
      wait(1s)
    }

    expect tabs.all(tab => tab.is_visible("ann called the tow truck."))
    expect tabs.map(tab => tab.is_visible(towing_threat)) == [false, true, true, false]
    tap(tabs[2], "Stay in lane")
    wait(1m)
    expect tabs.all(tab => tab.texts(role(:timer)) == ["It’s here"])
    expect tabs.map(tab => tab.is_visible(towing_threat)) == [false, true, false, false]
    expect tabs.map(tab => tab.is_visible("Tow bo")) == [true, false, true, false]

    tap(tabs[1], "Stay in lane")
    expect tabs.all(tab => tab.count(css(".tow-warning")) == 0 and not tab.is_visible("Tow bo"))
  })
}

test "the warning is in view on a phone, however it's held or scrolled, and over a dialog" {
  set_time_limit(2m)
  play(() => {
    (code, back, front) = started_pair(joined("ann"), joined("bo"))
    for _ in 0..8 {
      drive(code, [(copy back, :stay, :stay), (copy front, :stay, :stay)])
    }

    for driver in [copy back, copy front] { driver.send(Server.driving.signal(code, 9, :stay)) }
    front.send(Server.driving.choose(code, 9, :stay))
    wait(1m)
    tab = back.open_tab("/races/{code}")
    front.send(Server.towing.call_truck(code, 9))
    wait(2s)
    expect tab.is_visible(towing_threat) and tab.is_visible("Seal your move to stay in.")
    for (width, height) in [(360, 560), (740, 340)] {
      tab.resize(width, height)
      for distance in [-5000.0, 5000.0] {
        tab.scroll_by(css("header"), 0.0, distance)
        expect_in_sight(tab, (width, height), ".tow-warning", 1)
      }
    }

    expect not tab.is_visible(towing_reminder)
    tap(tab, "How to play")
    expect tab.is_visible(towing_reminder)
  })
}

type Ending = signals | is_towed | call_lapses

test "a driver who is reading an earlier race is warned of the truck, for as long as it's coming" {
  set_time_limit(5m)
  ending = each(Ending.all)
  play(() => {
    (ann, bo, cy) = (joined("Ann"), joined("Bo"), joined("Cy"))
    drivers = [copy ann, copy bo, copy cy]
    first = started(drivers, :three, deal: :nearest)
    drive_and_retire(drivers, first)
    second = all_ready(drivers, first)
    clock = Stopwatch()
    for driver in drivers[1..] { driver.send(Server.driving.signal(second, 1, :stay)) }
    (anns, cys) = (opened_on(phone, ann, second), opened_on(phone, cy, second))
    for tab in [anns, cys] {
      tap(tab, "Race 1")
      scroll_to_foot(tab)
    }

    clock.wait_until(1m)
    bo.send(Server.towing.call_truck(second, 1))
    since_call = Stopwatch()
    wait(2.5s)
    expect anns.is_visible(towing_threat) and anns.is_visible("Bo called the tow truck.")
    expect anns.texts(role(:timer)) == ["0:58"] and anns.address() == "/races/{first}"
    expect_in_sight(anns, phone, "{round_one}, {warning_parts}", 4)
    expect not cys.is_visible(towing_threat) and cys.count(role(:timer)) == 0
    cys.close()

    tow_ann = Server.towing.tow(second, 1, :red)
    match ending {
      :signals => {
        since_call.wait_until(30s)
        tap(anns, "Go to race 2")
        expect anns.address() == "/races/{second}" and anns.is_visible(towing_threat)
        anns.click("Stay in lane")
      }
      :is_towed => {
        since_call.wait_until(59s)
        expect bo.send(tow_ann) fails e and e.message == "The tow truck takes a minute to arrive."
        since_call.wait_until(1m)
        bo.send(tow_ann)
      }
      :call_lapses => {
        since_call.wait_until(2m + 59s)
        expect anns.is_visible(towing_threat) and anns.texts(role(:timer)) == ["It’s here"]
        since_call.wait_until(3m)
      }
    }

    wait(3s)
    expect not anns.is_visible(towing_threat) and anns.count(role(:timer)) == 0
    expect anns.address() == "/races/{if ending is :signals { second } else { first }}"
  })
}

test "on each of a cup's races, just those who could be towed are warned, at each step of a turn" {
  set_time_limit(5m)
  (race, is_choosing) = (each(0..3), each(false, true))
  play(() => {
    // Ann is slow and Bo calls. Cy has taken his turn, Di has retired, and Ed is sitting out.
    people = people_called(["Ann", "Bo", "Cy", "Di", "Ed"])
    first = started(people, :three, deal: :nearest)
    all_retire(people, first)
    second = all_ready(people, first)
    all_retire(people, second)
    third = start_with_just(people[..4], second)
    people[3].send(Server.towing.retire(third))
    for driver in people[1..3] { driver.send(Server.driving.signal(third, 1, :stay)) }
    if is_choosing {
      people[0].send(Server.driving.signal(third, 1, :stay))
      for driver in people[1..3] { driver.send(Server.driving.choose(third, 1, :stay)) }
    }

    wait(1m)
    address = "/races/{[first, second, copy third][race]}"
    tabs = (people + [joined("watcher")]).map(person => person.open_tab(address))
    people[1].send(Server.towing.call_truck(third, 1))
    wait(2s)
    expect tabs.map(tab => tab.is_visible(towing_threat))
      == [true, false, false, false, false, false]
    advice = if is_choosing { "Seal your move to stay in." } else { "Signal to stay in." }
    expect tabs[0].is_visible(advice) and tabs[0].is_visible("Bo called the tow truck.")
    expect tabs[0].is_visible("Go to race 3") == (race < 2)

    // She takes her turn on another device.
    people[0].send(
      if is_choosing {
        Server.driving.choose(third, 1, :stay)
      } else {
        Server.driving.signal(third, 1, :stay)
      }
    )

    wait(2s)
    expect tabs.all(tab => tab.count(role(:timer)) == 0 and tab.address() == address)
  })
}

test "a driver is warned of the truck on each of the cup's races, on any screen, wherever they are" {
  set_time_limit(5m)
  is_on_latest = each(false, true)
  play(() => {
    drivers = people_called(["Ann", "w".repeat(100)])
    first = started(drivers, :three, robots: 4, deal: :nearest)
    drive_and_retire(drivers, first)
    second = all_ready(drivers, first)
    drivers[1].send(Server.driving.signal(second, 1, :stay))
    wait(1m)
    tab = opened_on(laptop, drivers[0], if is_on_latest { second } else { first }, has_touch: true)
    tab.click("How to play")
    drivers[1].send(Server.towing.call_truck(second, 1))
    expect_told_in_each_dialog(tab, towing_reminder)
    expect_warned_wherever_scrolled(tab, if is_on_latest { 2 } else { 3 })
    if not is_on_latest { expect_warned_beside_replay(tab) }
  })
}
