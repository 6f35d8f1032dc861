// Cars that share a name.
import test_tabs { BrowserTab, css }
import server/scenarios { wait }
import ./driving
import ./helpers/cups { all_ready, latest_race }
import ./helpers/races {
  all_retire, cars_seen_by, fetch_truck, gathered, race_home, rig_deal, started,
}
import ./helpers/tabs { standings_on, table_on, tap }
import ./main { play }
import ./next_race
import ./people { people_called }
import ./starting

with scenarios, test_tabs

fn expect_no_bare_sam(tab: BrowserTab) {
  wait(2s)
  shown = "{tab.title()} {tab.screen()}"
  expect shown.contains("Sam (red)") and shown.contains("Sam (blue)")
  expect not shown.replace("Sam (red)", "").replace("Sam (blue)", "").contains("Sam")
  expect not shown.contains("Ann (white)")
}

test "two Sams are told apart by their paint" {
  set_time_limit(2m)
  play(() => {
    drivers = people_called(["Sam", "Sam", "Ann"])
    code = started(drivers, deal: :nearest)
    (reds, anns) = (drivers[0].open_tab("/races/{code}"), drivers[2].open_tab("/races/{code}"))
    tap(anns, "Stay in lane")
    wait(1m)
    tap(anns, "Call the tow truck")
    wait(1m)
    expect anns.is_visible("Tow Sam (red)") and anns.is_visible("Tow Sam (blue)")
    expect reds.is_visible("Ann called the tow truck.")

    for sam in drivers[..2] { sam.send(Server.driving.signal(code, 1, :move_in)) }
    wait(2s)
    expect reds.is_visible("By the signals, you’ll clash with Sam (blue).")
    for driver in drivers { driver.send(Server.driving.choose(code, 1, :move_in)) }
    wait(2s)
    expect anns.texts(css(".log p"))
      == ["Ann fibbed, and chose to move in. Sam (red) and Sam (blue) clashed."]

    race_home(code, drivers[1], [copy drivers[0], copy drivers[2]])
    wait(2s)
    expect anns.is_visible("Sam (blue) wins!")
  })
}

test "at no stage does a race's screen name a Sam without their paint" {
  set_time_limit(2m)
  play(() => {
    drivers = people_called(["Sam", "Sam", "Ann"])
    code = gathered(drivers)
    tab = drivers[2].open_tab("/races/{code}")
    expect_no_bare_sam(tab)

    rig_deal([0, 0, 0])
    drivers[0].send(Server.starting.start(code))
    for driver in drivers[1..] { driver.send(Server.driving.signal(code, 1, :stay)) }
    wait(1m)
    expect_no_bare_sam(tab)
    fetch_truck(drivers[1], code)
    expect_no_bare_sam(tab)
    tap(tab, css(".alert button"))
    expect_no_bare_sam(tab)
    tap(tab, "Keep waiting")

    drivers[0].send(Server.driving.signal(code, 1, :stay))
    for driver in drivers { driver.send(Server.driving.choose(code, 1, :move_in)) }
    race_home(code, drivers[1], [copy drivers[0], copy drivers[2]])
    expect_no_bare_sam(tab)
  })
}

test "just the names that are shared get their paint, until the namesake is removed" {
  (names, shown): (List<Str>, List<Text>) = each(
    (["Sam", "Samuel"], ["Sam", "Samuel", "Hubcap"]),
    (["Sam", "sam "], ["Sam (red)", "sam  (blue)", "Hubcap"]),
    (["Sam", "Hubcap"], ["Sam", "Hubcap (blue)", "Hubcap (white)"]),
    (["Hubcap", "Hubcap"], ["Hubcap (red)", "Hubcap (blue)", "Hubcap (white)"]),
  )

  play(() => {
    drivers = people_called(names)
    code = gathered(drivers, robots: 1)
    expect cars_seen_by(drivers[1], code).map(car => car.name) == shown

    tab = drivers[0].open_tab("/races/{code}")
    for _ in 0..2 { tap(tab, css(".entries li:last-child button")) }
    expect tab.texts(css(".entries .name")) == [names[0]]
  })
}

test "a Sam keeps their paint while the other Sam, who is the host, sits out" {
  set_time_limit(2m)
  play(() => {
    drivers = people_called(["Sam", "Sam", "Ann"])
    first = started(drivers, :three, deal: :nearest)
    tab = drivers[2].open_tab("/races/{first}")
    all_retire(drivers, first)
    _ = all_ready(drivers[1..], first)
    expect_no_bare_sam(tab)
    wait(1m)
    drivers[1].send(Server.next_race.start_without_rest(first))
    expect_no_bare_sam(tab)
    expect tab.title().starts_with("Sam (red)’s cup")
    all_retire(drivers[1..], latest_race(drivers[0], first))
    expect table_on(tab) == ["Sam (red) 0 – 0", "Sam (blue) 0 0 0", "Ann 0 0 0"]
    expect_no_bare_sam(tab)
  })
}

test "two Sams who share a cup have their paint in its result, but not on the first screen" {
  set_time_limit(2m)
  play(() => {
    sams = people_called(["Sam", "Sam"])
    var code = started(sams, :three)
    all_retire(sams, code)
    for _ in 0..2 {
      code = all_ready(sams, code)
      all_retire(sams, code)
    }

    expect sams[0].open_tab("/races/{code}").is_visible("Sam (red) and Sam (blue) share the cup!")
    tab = sams[0].open_tab("/")
    expect tab.texts(css(".races a, .races .badge")) == ["Sam’s cup", "Won by Sam and Sam"]
    expect tab.texts(css(".races small"))[0].starts_with("2 cars")
    expect standings_on(tab) == ["Sam", "0", "1", "3", "0", "Sam", "0", "1", "3", "0"]
  })
}
