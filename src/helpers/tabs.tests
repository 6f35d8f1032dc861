// Opens a race's page, works it and measures what's in the window.
import test_tabs { BrowserTab, css, open_blank_tab }
import server/scenarios { TestClient, wait }

// The width and height of a window.
pub type Screen = (Int, Int)

pub const laptop: Screen = (1280, 800)
pub const phone: Screen = (390, 800)

// These phones have the least room, the last because its header is taller.
pub const tightest: List<Screen> = [(360, 640), (640, 360), (896, 360)]

// A touch screen has larger text and buttons. Only one person in a scene can have one.
pub fn opened_on(
  screen: Screen,
  person: TestClient,
  code: Str,
  has_touch: Bool = false,
) -> BrowserTab {
  tab = if has_touch { touch_tab(person, code) } else { person.open_tab("/races/{code}") }
  tab.resize(screen.0, screen.1)
  tab
}

fn touch_tab(person: TestClient, code: Str) -> BrowserTab {
  person.open_tab("/", browser: "device").close()  // which signs that browser in
  tab = open_blank_tab("device")
  tab.add_touch_screen()
  tab.visit("/races/{code}")
  tab
}

// Clicks, once the other drivers' changes have had time to show.
pub fn tap(tab: BrowserTab, label: Str) {
  wait(2s)
  tab.click(label)
  wait(2s)
}

pub fn scroll_to_foot(tab: BrowserTab) { tab.scroll_by(css("header"), 0.0, 9000.0) }

// Scrolls the first match to just below the header, or as near to it as the page goes.
pub fn scroll_to(tab: BrowserTab, selector: Str) {
  tab.scroll_by(css("header"), 0.0, tab.bounding_boxes(css(selector))[0].y - 70.0)
}

// There are this many, and all of each is in the window, below the header. None covers another.
pub fn expect_in_sight(tab: BrowserTab, screen: Screen, selector: Str, count: Int) {
  header = tab.bounding_box(css("header"))
  boxes = tab.bounding_boxes(css(selector))
  expect boxes.size == count
  for i, box in boxes {
    expect box.x >= 0.0 and box.x + box.width <= F64(screen.0)
    expect box.y >= header.y + header.height and box.y + box.height <= F64(screen.1)
    expect not boxes[..i].any(other => other.overlaps(box))
  }
}

pub fn expect_no_overflow(tab: BrowserTab) {
  wait(2s)
  expect not tab.overflows_horizontally(css("html, dialog"))
}

// Each row of the cup's table, without its blanks.
pub fn table_on(tab: BrowserTab) -> List<Text> {
  wait(2s)
  List.filled_by(tab.count(css(".cup .driver")), i => {
    tab.texts(css(".cup tbody tr:nth-child({i + 1}) td")).filter(text => text != "").join(" ")
  })
}

// The cells of the first screen's standings: each name, and then its wins, cups, races and fibs.
pub fn standings_on(tab: BrowserTab) -> List<Text> {
  tab.texts(css("tbody td")).filter(text => text != "")
}
