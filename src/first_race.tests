// The first race that README.md takes a newcomer through.
import test_tabs { BrowserTab, css, open_tab }
import server/scenarios
import ../share/roundabout { Move }
import ./account { join_by_form }
import ./helpers/tabs { tap }
import ./main { play }

with scenarios, test_tabs

fn drive_on_course(tab: BrowserTab) {
  while tab.is_visible("Show your signal") {
    best = tab.texts(css(".verdict")).find_where(it => it == "On course" or it == "Your exit!")
    tap(tab, Move.all[best else panic("some move is always on course")].title)
    tap(tab, "Seal my move")
  }
}

test "a newcomer who follows README.md beats a robot, if not at the first try" {
  set_time_limit(5m)
  play(() => {
    tab = open_tab("/")
    join_by_form(tab, "Ann")
    tap(tab, "Host a race")
    for _ in 0..20 {
      for label in ["Add a robot", "Start the race"] { tap(tab, label) }
      drive_on_course(tab)
      if tab.is_visible("You win!") { break }
      tap(tab, "Race again")
    }

    expect tab.is_visible("You win!") and tab.texts(css(".who strong")) == ["Ann (you)", "Gasket"]
  })
}
