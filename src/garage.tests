import random
import test_tabs { BrowserTab, css, open_tab }
import server/scenarios { TestClient, wait }
import ./account { joined }
import ./driving
import ./helpers/cups { all_ready, start_with_just }
import ./helpers/races { all_retire, drive, gathered, race_home, started }
import ./helpers/tabs { standings_on, tap }
import ./lobby
import ./main { play }
import ./next_race
import ./starting
import ./towing

with scenarios, test_tabs

test "the first screen lists my races, and counts only the finished ones that I drove in" {
  play(() => {
    (ann, bo, cy) = (joined("ann"), joined("bo"), joined("cy"))
    unfinished = started([copy cy, copy ann])
    drive(unfinished, [(copy ann, :move_in, :stay), (copy cy, :stay, :stay)])
    for _ in 0..2 {
      wait(1m)
      code = started([copy ann, copy bo])
      drive(code, [(copy ann, :move_in, :stay), (copy bo, :stay, :stay)])
      race_home(code, bo, [copy ann])
    }

    race_home(started([copy bo, copy cy]), bo, [copy cy])
    _ = ann.send(Server.lobby.host())

    tab = ann.open_tab("/")
    expect tab.texts(css(".races .badge")) == ["On the grid", "Your turn", "Won by bo", "Won by bo"]
    expect standings_on(tab) == ["bo", "2", "0", "2", "0", "ann", "0", "0", "2", "2"]
    expect tab.texts(css(".races small"))[..2] == ["1 car · now", "2 cars · 2 minutes ago"]
    expect tab.texts(css(".races small"))[2].starts_with("2 cars")

    ann.send(Server.driving.signal(unfinished, 2, :stay))
    wait(2s)
    expect tab.texts(css(".races .badge"))[1] == "Round 2"
  })
}

test "only the latest six results are listed, but all of them count" {
  play(() => {
    ann = joined("ann")
    for _ in 0..7 { finish(ann, ann.send(Server.lobby.host())) }
    expect ann.send(Server.garage.my_races()).size == 6
    expect ann.send(Server.garage.standings()) == [Standing { number: 0, name: "ann", races: 7 }]
  })
}

// Has the host race a robot, and retire.
fn finish(host: TestClient, code: Str) {
  for call in [
    Server.lobby.add_robot(code),
    Server.starting.start(code),
    Server.towing.retire(code),
  ] {
    host.send(call)
  }
}

test "a race that has just ended is the latest result, however long ago it was opened" {
  play(() => {
    ann = joined("ann")
    planned = ann.send(Server.lobby.host())
    for _ in 0..6 { finish(ann, ann.send(Server.lobby.host())) }
    wait(3h)
    finish(ann, planned)
    expect ann.send(Server.garage.my_races()).find_where(race => race.code == planned) == 0
    expect ann.open_tab("/").texts(css(".races small"))[0] == "2 cars · now"
  })
}

test "in whatever order races open and end, the list has the open ones and the last six to end" {
  var dice = random.new(u64(each(0..8)))
  play(() => {
    ann = joined("ann")
    var open = List<Text>(), ended = List<Text>()  // with the newest first
    for _ in 0..30 {
      wait(1s)
      if open.is_empty() or dice.below(5) < 3 {
        open.insert(0, ann.send(Server.lobby.host()))
      } else {
        ended.insert(0, open.remove(dice.below(open.size)))
        ended.truncate(6)
        finish(ann, ended[0])
      }

      expect ann.send(Server.garage.my_races()).map(race => race.code) == open + ended
    }
  })
}

test "a cup is listed once, by its latest race, and is only counted as won once it's over" {
  set_time_limit(2m)
  play(() => {
    (ann, bo) = (joined("ann"), joined("bo"))
    drivers = [copy ann, copy bo]
    first = started(drivers, :three, deal: :nearest)
    race_home(first, bo, [copy ann])
    for _ in 0..6 { finish(ann, ann.send(Server.lobby.host())) }
    tab = ann.open_tab("/")
    expect tab.texts(css(".races a")) == ["ann’s cup"] + List<Text>.filled(6, "ann’s race")
    expect tab.texts(css(".races .badge"))[0] == "Your turn"
    ann.send(Server.next_race.ready(first))
    wait(2s)
    expect tab.texts(css(".races .badge"))[0] == "Between races"
    expect bo.send(Server.garage.my_races()).map(race => race.is_my_turn) == [true]

    second = all_ready([copy bo], first)
    wait(2s)
    expect tab.attribute(css(".races a", text: "ann’s cup"), "href") == "/races/{second}"
    expect tab.texts(css(".races small"))[0].starts_with("Race 2 of 3 · 2 cars")
    expect tab.texts(css(".races .badge"))[0] == "Your turn"
    all_retire(drivers, second)
    third = all_ready(drivers, second)
    expect bo.send(Server.garage.standings()).all(standing => standing.cups == 0)

    all_retire(drivers, third)
    wait(2s)
    expect tab.texts(css(".races .badge")) == ["Won by bo"] + List<Text>.filled(5, "No winner")
    expect standings_on(tab) == ["bo", "1", "1", "3", "0", "ann", "0", "0", "9", "0"]
  })
}

// The first race in the list: its title, its details without the time, and its badge.
fn first_listed(tab: BrowserTab) -> List<Text> {
  wait(2s)
  details = tab.texts(css(".races small"))[0].split_text(" · ").list().map(part => Text(part))
  [tab.texts(css(".races a"))[0]]
    + details[..details.size - 1]
    + [tab.texts(css(".races .badge"))[0]]
}

test "a lobby is listed as whatever its host has picked, until it's called off" {
  set_time_limit(2m)
  play(() => {
    (ann, bo) = (joined("Ann"), joined("Bo"))
    code = gathered([copy ann, copy bo], robots: 1)
    (anns, bos) = (ann.open_tab("/races/{code}"), bo.open_tab("/"))
    tap(anns, "Cup of five")
    expect first_listed(bos) == ["Ann’s cup", "3 cars", "On the grid"]
    tap(anns, "Single race")
    expect first_listed(bos) == ["Ann’s race", "3 cars", "On the grid"]
    for label in ["Cup of three", "Call off", "Call it off"] { tap(anns, label) }
    expect [anns, bos].all(tab => tab.is_visible("The races that you host or join will be here."))
  })
}

test "a cup is listed for a host who sits out, all the way to a robot's win" {
  set_time_limit(2m)
  play(() => {
    (ann, bo) = (joined("Ann"), joined("Bo"))
    first = started([copy ann, copy bo], :three, robots: 1)
    all_retire([copy ann, copy bo], first)
    second = start_with_just([copy bo], first)
    (anns, bos) = (ann.open_tab("/"), bo.open_tab("/"))
    cup: List<Text> = ["Ann’s cup", "Race 2 of 3", "3 cars"]
    expect first_listed(anns) == cup + ["Round 1"] and first_listed(bos) == cup + ["Your turn"]

    bo.send(Server.towing.retire(second))
    bo.send(Server.next_race.ready(second))
    expect first_listed(anns) == cup + ["Your turn"]
    expect first_listed(bos) == cup + ["Between races"]

    third = start_with_just([copy bo], second)
    bo.send(Server.towing.retire(third))
    result = ann.open_tab("/races/{third}")
    for text in ["Hubcap wins the cup!", "Champion, with 4 points.", "Race again"] {
      expect result.is_visible(text)
    }

    expect first_listed(anns) == ["Ann’s cup", "3 cars", "Won by Hubcap"]
    expect standings_on(anns) == ["Ann", "0", "0", "1", "0", "Bo", "0", "0", "1", "0"]
  })
}

test "a code finds its race however it's typed, and a wrong one is explained" {
  play(() => {
    code = joined("ann").send(Server.lobby.host())
    tab = joined("bo").open_tab("/")
    expect tab.is_visible("The races that you host or join will be here.")
    tab.type("Race code", "nonsense")
    tab.click("Find race")
    expect tab.is_visible("There’s no race with that code.")
    tab.type("Race code", " {code.lower_ascii()} ")
    tab.click("Find race")
    expect tab.address() == "/races/{code}"
  })
}

test "the code that the host is shown finds their race" {
  play(() => {
    host_tab = joined("ann").open_tab("/")
    host_tab.click("Host a race")
    tab = joined("bo").open_tab("/")
    tab.type("Race code", host_tab.texts(css(".plate"))[0])
    tab.click("Find race")
    expect tab.address() == host_tab.address()
  })
}

test "the rules can be read before signing in, and after" {
  play(() => {
    expect open_tab("/").is_visible("Move in secret")
    tab = joined("ann").open_tab("/")
    tab.click("How to play")
    expect tab.is_visible("Move in secret") and tab.is_visible("Race for a cup")
    tab.click("Got it")
    expect not tab.is_visible("Move in secret")
  })
}
