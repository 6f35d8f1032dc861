// What's in the window, on a phone of any size.
import test_tabs { BoundingBox, BrowserTab, css }
import server/scenarios { wait }
import ./driving
import ./main { play }
import ./starting { started }
import ./watching { people_called, tap }

with scenarios, test_tabs

// The width and height of a window.
pub type Screen = (Int, Int)

// There are this many, and all of each is in the window, below the header. None covers another.
pub fn expect_in_sight(tab: BrowserTab, screen: Screen, selector: Str, count: Int) {
  header = tab.bounding_box(css("header"))
  boxes = tab.bounding_boxes(css(selector))
  expect boxes.size == count
  for i, box in boxes {
    expect box.x >= 0.0 and box.x + box.width <= F64(screen.0)
    expect box.y >= header.y + header.height and box.y + box.height <= F64(screen.1)
    expect not boxes[..i].any(other => other.overlaps(box))
  }
}

// The roundabout, the exit, three moves, the fibs of five rivals, and any button that seals.
fn expect_whole_turn(tab: BrowserTab, screen: Screen, may_seal: Bool) {
  tab.resize(screen.0, screen.1)
  parts = ".board, .sat-nav, .move, .rivals .fibs, .seal"
  expect_in_sight(tab, screen, parts, if may_seal { 11 } else { 10 })
  expect not tab.overflows_horizontally(css("html, .turn, .move"))
}

test "the first turn in a race of six fits on common phones, upright or on their side" {
  set_time_limit(2m)
  screens = [(360, 640), (375, 667), (390, 800), (640, 360), (667, 375), (844, 390), (932, 430)]
  play(() => {
    drivers = people_called(["Ann", "Bo", "Cy", "Di", "Ed", "Flo"])
    code = started(drivers)
    tab = drivers[0].open_tab("/races/{code}")
    for screen in screens { expect_whole_turn(tab, screen, false) }

    for driver in drivers { driver.send(Server.driving.signal(code, 1, :stay)) }
    wait(2s)
    expect tab.is_visible("Seal my move")
    for screen in screens { expect_whole_turn(tab, screen, true) }

    tap(tab, "Move in")
    expect tab.is_visible("Seal it, and spend a fib")
    for screen in screens { expect_whole_turn(tab, screen, true) }
  })
}
