// The masks that stand for a driver's fibs.
import test_tabs { BrowserTab, css }
import server/scenarios { wait }
import ../share/roundabout { Move }
import ./account { joined }
import ./helpers/races { all_retire, drive, started }
import ./main { play }

with scenarios, test_tabs

// A high-contrast theme replaces every color, so this counts the masks whatever theirs is.
fn masks_in(tab: BrowserTab, list: Str) -> List<Int> {
  List.filled_by(tab.count(css("{list} li")), i => {
    tab.count(css("{list} li:nth-child({i + 1}) .fibs svg"))
  })
}

test "a spent fib has no mask for a high-contrast theme to show" {
  play(() => {
    (ann, bo, cy) = (joined("Ann"), joined("Bo"), joined("Cy"))
    code = started([copy ann, copy bo, copy cy])
    drive(code, [(copy ann, :stay, :stay), (copy bo, :move_in, :stay), (copy cy, :move_in, :stay)])
    drive(code, [(copy ann, :stay, :stay), (copy bo, :move_in, :stay), (copy cy, :stay, :stay)])
    tab = ann.open_tab("/races/{code}")
    expect masks_in(tab, ".drivers") == [2, 0, 1]
    tab.resize(390, 800)
    expect masks_in(tab, ".rivals") == [0, 1]
  })
}

test "every mask on a race's screen is a fib that's left, for everyone and at every stage" {
  set_time_limit(2m)
  (anns_fibs, bos_fibs) = (each(0..=2), each(0..=2))
  play(() => {
    (ann, bo) = (joined("Ann"), joined("Bo"))
    code = started([copy ann, copy bo])
    (driver, watcher) = (ann.open_tab("/races/{code}"), joined("Di").open_tab("/races/{code}"))
    for round in 1..=2 {
      drive(code, [(copy ann, anns_fibs), (copy bo, bos_fibs)].map(((person, fibs)) => {
        (copy person, if round <= fibs { Move.move_in } else { Move.stay }, Move.stay)
      }))

      wait(2s)
      left = [anns_fibs, bos_fibs].map(fibs => 2 - min(fibs, round))
      expect masks_in(driver, ".drivers") == left and masks_in(watcher, ".drivers") == left
      expect masks_in(driver, ".rivals") == [left[1]]
    }

    all_retire([copy ann, copy bo], code)
    wait(2s)
    expect masks_in(watcher, ".drivers") == [2 - anns_fibs, 2 - bos_fibs]
  })
}
