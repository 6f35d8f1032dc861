import test_tabs { BrowserTab, css }
import server/scenarios { TestClient, wait }
import ../share/lengths { Length }
import ../share/roundabout { Move }
import ./account { joined }
import ./driving { drive, my_car }
import ./lobby
import ./main { play }
import ./race { quickest }
import ./starting { gathered, rig_deal }
import ./towing
import ./watching

with scenarios, test_tabs

// Starts a cup that the first of the drivers hosts, from the back of the grid. Each has the nearest
// exit, and any robots come after them.
pub fn started_cup(drivers: [TestClient], length: Length, robots: Int = 0) -> Text {
  code = gathered(drivers)
  for _ in 0..robots { drivers[0].send(Server.lobby.add_robot(code)) }
  drivers[0].send(Server.lobby.set_length(code, length))
  rig_deal(List.filled(drivers.size + robots, 0))
  drivers[0].send(Server.starting.start(code))
  code
}

pub fn cup_seen_by(viewer: TestClient, code: Str) -> CupView {
  copy (viewer.send(Server.watching.show(code)).cup else panic("not a cup"))
}

// Each row of the cup's table, without its blanks.
pub fn table_on(tab: BrowserTab) -> List<Text> {
  wait(2s)
  List.filled_by(tab.count(css(".cup .driver")), i => {
    tab.texts(css(".cup tbody tr:nth-child({i + 1}) td")).filter(text => text != "").join(" ")
  })
}

test "a cup's race shows the table, and its result says why each car placed where it did" {
  set_time_limit(2m)
  play(() => {
    drivers = ["ann", "bo", "cy", "di"].map(name => joined(name))
    code = started_cup(drivers, :three)
    tab = joined("watcher").open_tab("/races/{code}")
    expect tab.is_visible("Race 1 of 3") and table_on(tab) == ["ann 0", "bo 0", "cy 0", "di 0"]

    drivers[0].send(Server.towing.retire(code))
    drive(code, [
      (copy drivers[1], :stay, :stay),
      (copy drivers[2], :stay, :move_in),
      (copy drivers[3], :move_out, :move_out),
    ])

    expect cup_seen_by(drivers[0], code).scores.is_empty() and table_on(tab)[0] == "ann 0"
    while my_car(drivers[2], code).place is :on(_) {
      move = quickest(drivers[2], code)
      drive(code, [(copy drivers[1], :stay, :stay), (copy drivers[2], move, move)])
    }

    expect table_on(tab) == ["cy 5 5", "bo 2 2", "ann 0 0", "di 0 0"]
    expect tab.texts(css(".placings strong")) == ["cy", "+5", "bo", "+2", "ann", "+0", "di", "+0"]
    expect tab.texts(css(".placings .position")) == ["1", "2", "=3", "=3"]
    expect tab.texts(css(".placings small")) == [
      "Home, with 1 fib told. Two extra for the win.",
      "3 rounds from the exit, with no fibs told.",
      "Retired.",
      "Took a wrong exit.",
    ]
  })
}
