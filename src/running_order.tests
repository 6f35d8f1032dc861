// Each round's running order, as the page shows it.
import test_tabs { BrowserTab, css }
import server/scenarios { TestClient, wait }
import ../share/lengths { Length }
import ./account { joined }
import ./driving
import ./helpers/cups { cup_seen_by }
import ./helpers/races { drive_by_script, started, tow_everyone_slow }
import ./helpers/tabs { expect_in_sight, expect_no_overflow, opened_on, phone, scroll_to_foot }
import ./main { play }
import ./people { people_called }
import ./towing
import ./watching

with scenarios, test_tabs

// Ann is at the back and wants the Zoo. Bo is just in front of her, and wants the Funfair.
fn ann_and_bo(length: Length = :single) -> (Text, TestClient, TestClient) {
  (ann, bo) = (joined("Ann"), joined("Bo"))
  (started([copy ann, copy bo], length, deal: :exits([0, 1])), ann, bo)
}

fn order_in(tab: BrowserTab, part: Str, round: Int) -> Text {
  cells = tab.texts(css("{part} [aria-label='The order after round {round}'] span"))
  cells.chunks(3).map(row => row.join(" ")).join(", ")
}

fn logged(tab: BrowserTab, round: Int) -> Text { order_in(tab, ".log", round) }

test "two who clash are level from round 2, and get home together" {
  play(() => {
    (code, ann, bo) = ann_and_bo()
    drive_by_script(code, [(copy ann, "isissssoo"), (copy bo, "isissssoo")])
    tab = ann.open_tab("/races/{code}")
    expect logged(tab, 1) == "1 Ann 7 to go, 2 Bo 8 to go"
    expect logged(tab, 2) == "=1 Ann 7 to go, =1 Bo 7 to go"
    expect logged(tab, 8) == "=1 Ann 1 to go, =1 Bo 1 to go"
    expect logged(tab, 9) == "=1 Ann home, =1 Bo home"
    expect ann.send(Server.watching.show(code)).cup is none and tab.count(css(".gain")) == 0
  })
}

test "a fib puts a level car behind, from its own round on" {
  play(() => {
    (code, ann, bo) = ann_and_bo()
    drive_by_script(code, [(copy ann, "isiSsssoo"), (copy bo, "isissssoo")])
    tab = ann.open_tab("/races/{code}")
    expect tab.is_visible("Bo wins!")
    expect logged(tab, 3) == "=1 Ann 6 to go, =1 Bo 6 to go"
    expect logged(tab, 4) == "1 Bo 5 to go, 2 Ann 5 to go"
    expect logged(tab, 9) == "1 Bo home, 2 Ann home"
    expect tab.count(css(".log > li:first-child .order li:first-child [fill='#3e8bff']")) == 1
  })
}

test "a car that misses its exit has a lap to go" {
  play(() => {
    (code, ann, bo) = ann_and_bo()
    drive_by_script(code, [(copy ann, "isissssos"), (copy bo, "isissssoo")])
    tab = ann.open_tab("/races/{code}")
    expect logged(tab, 8) == "=1 Ann 1 to go, =1 Bo 1 to go"
    expect logged(tab, 9) == "1 Bo home, 2 Ann 9 to go"
  })
}

test "a retirement that ends the race changes the result, and no round's order" {
  play(() => {
    (code, ann, bo) = ann_and_bo(:three)
    drive_by_script(code, [(copy ann, "i"), (copy bo, "o")])
    drive_by_script(code, [(copy ann, "s")])
    ann.send(Server.towing.retire(code))
    tab = bo.open_tab("/races/{code}")
    expect tab.count(css(".log .order")) == 2
    expect logged(tab, 1) == "1 Ann 6 to go, 2 Bo out"
    expect logged(tab, 2) == "1 Ann 5 to go, 2 Bo out"
    expect cup_seen_by(bo, code).placings.map(it => (it.position, it.points)) == [(1, 0), (1, 0)]
  })
}

type Leaving = retires | retires_after_sealing | is_towed

test "a car that retires or is towed is out from the first round that it didn't drive" {
  set_time_limit(2m)
  leaving = each(Leaving.all)
  play(() => {
    (ann, bo, cy) = (joined("Ann"), joined("Bo"), joined("Cy"))
    code = started([copy ann, copy bo, copy cy], deal: :exits([0, 2, 1]))
    drive_by_script(code, [(copy ann, "iss"), (copy bo, "sii"), (copy cy, "iss")])
    for driver in [copy ann, copy cy] { driver.send(Server.driving.signal(code, 4, :stay)) }
    if leaving is :retires_after_sealing {
      bo.send(Server.driving.signal(code, 4, :stay))
      bo.send(Server.driving.choose(code, 4, :move_in))
    }

    if leaving is :is_towed {
      tow_everyone_slow(ann, code)
    } else {
      bo.send(Server.towing.retire(code))
    }

    for driver in [copy ann, copy cy] { driver.send(Server.driving.choose(code, 4, :stay)) }
    drive_by_script(code, [(copy ann, "ssso"), (copy cy, "ssoo")])

    tab = joined("Di").open_tab("/races/{code}")
    expect tab.is_visible("Cy wins!")
    expect logged(tab, 1) == "1 Ann 6 to go, 2 Cy 7 to go, 3 Bo 8 to go"
    expect logged(tab, 2) == "=1 Ann 6 to go, =1 Cy 6 to go, 3 Bo 8 to go"
    expect logged(tab, 3) == "1 Cy 5 to go, 2 Ann 6 to go, 3 Bo 8 to go"
    expect logged(tab, 4) == "1 Cy 4 to go, 2 Ann 5 to go, 3 Bo out"
    expect logged(tab, 8) == "1 Cy home, 2 Ann 1 to go, 3 Bo out"
  })
}

test "nobody is shown an order until the race is over, since it would give the exits away" {
  play(() => {
    (code, ann, bo) = ann_and_bo()
    drive_by_script(code, [(copy ann, "i"), (copy bo, "s")])
    bo.send(Server.towing.retire(code))
    tabs = [copy ann, copy bo, joined("Di")].map(it => it.open_tab("/races/{code}"))
    promise = "Each round’s running order is shown once the race is over."
    for tab in tabs {
      tab.click("Replay round 1")
      expect tab.count(css(".order")) == 0 and tab.is_visible(promise)
    }

    ann.send(Server.towing.retire(code))
    wait(2s)
    for tab in tabs {
      expect logged(tab, 1) == "1 Ann 6 to go, 2 Bo 7 to go" and not tab.is_visible(promise)
    }
  })
}

// The first five stay in lane, but for Ed, who fibs in round 2. The last wins in round 7.
fn finished_race_of_six(drivers: [TestClient], length: Length = :single) -> Text {
  code = started(drivers, length, deal: :nearest)
  scripts = ["sssssss", "sssssss", "sssssss", "sssssss", "sSsssss", "issssoo"]
  drive_by_script(code, List.filled_by(6, seat => (copy drivers[seat], scripts[seat])))
  code
}

fn replayed(tab: BrowserTab, round: Int) -> Text { order_in(tab, ".track", round) }

// The board, and a line for each of six cars.
const replay_parts = ".board, .track .order li"

fn board_size(tab: BrowserTab) -> F64 {
  board = tab.bounding_box(css(".board"))
  min(board.width, board.height)
}

test "a watcher on a phone sees a saved race's replay, with each round's order under the board" {
  set_time_limit(2m)
  play(() => {
    drivers = people_called(["Ann", "Bo", "Cy", "Gus", "Ed", "Flo"])
    code = finished_race_of_six(drivers)
    scenarios.kill()
    scenarios.start([])
    drivers_tab = drivers[0].open_tab("/races/{code}")
    orders = List.filled_by(7, i => logged(drivers_tab, i + 1))
    expect orders[1]
      == "1 Flo 5 to go, =2 Ann 6 to go, =2 Bo 6 to go, =2 Cy 6 to go, =2 Gus 6 to go, 6 Ed 6 to go"
    expect orders.all(order => order.split(',').list().size == 6)

    tab = opened_on(phone, joined("Di"), code)
    tab.click("Watch the replay")
    wait(800ms)
    for i, order in orders {
      expect tab.texts(css(".island-text .main")) == ["{i + 1}"]
      expect replayed(tab, i + 1) == order and logged(tab, i + 1) == order
      expect_in_sight(tab, phone, replay_parts, 7)
      expect board_size(tab) >= 180.0
      wait(1.6s)
    }

    wait(2s)
    expect tab.count(css(".track .order")) == 0
  })
}

test "a round that's replayed from the foot of the log is in view with its order, on any screen" {
  set_time_limit(2m)
  play(() => {
    drivers = people_called(["Ann", "Sam", "Sam", "w".repeat(100), "Ed", "Florentina"])
    tab = drivers[0].open_tab("/races/{finished_race_of_six(drivers, :three)}")
    for (width, height) in [
      (390, 800), (360, 560), (740, 340), (932, 430), (800, 600), (1280, 800),
    ] {
      tab.resize(width, height)
      scroll_to_foot(tab)
      tab.click("Replay round 1")
      expect_no_overflow(tab)
      expect_in_sight(tab, (width, height), replay_parts, 7)
      expect board_size(tab) >= 180.0
      wait(2s)
    }
  })
}

test "the longest race of six has an order for each of its thirty rounds" {
  set_time_limit(2m)
  play(() => {
    names: List<Str> = ["Ann", "Bo", "Cy", "Di", "Ed", "Flo"]
    drivers = people_called(names)
    code = started(drivers, deal: :nearest)
    for _ in 0..30 {
      drive_by_script(code, drivers.map(driver => (copy driver, "s")))
    }

    tab = drivers[0].open_tab("/races/{code}")
    expect tab.is_visible("Gridlock!") and tab.count(css(".log .order li")) == 180
    expect logged(tab, 30) == names.map(name => "=1 {name} 8 to go").join(", ")
  })
}
