import test_tabs { css }
import server/scenarios
import ./account { joined }
import ./helpers/cups { all_ready, cup_seen_by }
import ./helpers/races { all_retire, drive, race_home, started }
import ./helpers/tabs { table_on, tap }
import ./lobby
import ./main { play }
import ./towing

with scenarios, test_tabs

test "a cup's race shows the table, and its result says why each car placed where it did" {
  set_time_limit(2m)
  play(() => {
    drivers = ["ann", "bo", "cy", "di"].map(name => joined(name))
    code = started(drivers, :three, deal: :nearest)
    tab = joined("watcher").open_tab("/races/{code}")
    expect tab.is_visible("Race 1 of 3") and table_on(tab) == ["ann 0", "bo 0", "cy 0", "di 0"]

    drivers[0].send(Server.towing.retire(code))
    drive(code, [
      (copy drivers[1], :stay, :stay),
      (copy drivers[2], :stay, :move_in),
      (copy drivers[3], :move_out, :move_out),
    ])

    expect cup_seen_by(drivers[0], code).placings.is_empty() and table_on(tab)[0] == "ann 0"
    race_home(code, drivers[2], [copy drivers[1]])
    expect table_on(tab) == ["cy 5 5", "bo 2 2", "ann 0 0", "di 0 0"]
    expect tab.texts(css(".placings strong")) == ["cy", "+5", "bo", "+2", "ann", "+0", "di", "+0"]
    expect tab.texts(css(".placings .position")) == ["1", "2", "=3", "=3"]
    expect tab.texts(css(".placings small")) == [
      "Home, with 1 fib told. Two extra for the win.",
      "3 rounds from the exit, with no fibs told.",
      "Retired.",
      "Took a wrong exit.",
    ]
  })
}

test "the last result celebrates the champion, and any race's code leads to the others" {
  set_time_limit(2m)
  play(() => {
    (ann, bo) = (joined("ann"), joined("bo"))
    drivers = [copy ann, copy bo]
    first = started(drivers, :three, deal: :nearest)
    race_home(first, bo, [copy ann])
    tab = ann.open_tab("/races/{first}")
    expect tab.is_visible("bo wins!") and not tab.is_visible("Race again")
    expect tab.count(css(".champion")) == 0
    tab.close()

    var last = copy first
    for _ in 0..2 {
      expect ann.send(Server.lobby.race_again(last)) fails e
        and e.message == "The cup isn’t over yet."
      last = all_ready(drivers, last)
      expect ann.send(Server.lobby.race_again(first)) fails e and e.kind is :invalid
      all_retire(drivers, last)
    }

    watcher = joined("di").open_tab("/races/{last}")
    expect watcher.is_visible("bo wins the cup!") and not watcher.is_visible("Race again")
    expect table_on(watcher) == ["bo 3 0 0 3", "ann 0 0 0 0"]
    tap(watcher, "Race 1")
    expect watcher.is_visible("Race 1 of 3") and watcher.count(css(".champion")) == 0
    watcher.click("Watch the replay")
    expect watcher.texts(css(".island-text text")) == ["Round", "1", "Replay"]
    tap(watcher, "Race 2")
    expect watcher.is_visible("Race 2 of 3")

    champion = bo.open_tab("/races/{last}")
    expect champion.is_visible("You win the cup!")
    tap(champion, "Race again")
    expect champion.texts(css("[aria-pressed=true]")) == ["Cup of three"]

    // Whichever of its races is named, a cup has one rematch.
    expect "/races/{ann.send(Server.lobby.race_again(first))}" == champion.address()
  })
}
