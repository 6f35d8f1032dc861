import test_tabs { css, open_tab }
import server/scenarios { anonymous, kill }
import ./account { join_by_form, joined }
import ./garage
import ./main { play }

with scenarios

test "a race is opened once, even if that's asked again after a restart" {
  play(() => {
    ann = joined("ann")
    same_call = ann.with_header("idempotency-key", "k1")
    code = same_call.send(Server.lobby.host())
    kill()
    scenarios.start([])
    expect same_call.send(Server.lobby.host()) == code
    expect ann.send(Server.garage.my_races()).map(race => race.code) == [code]
    expect anonymous().send(Server.lobby.host()) fails e and e.kind is :signed_out
  })
}

test "a newcomer hosts a race, and a sign-out clears every tab" with test_tabs {
  play(() => {
    tab = open_tab("/")
    join_by_form(tab, "ann")
    tab.click("Host a race")
    expect tab.is_visible("ann’s race")
    open_tab("/").click("Sign out")
    expect tab.is_visible("Sign in") and not tab.is_visible("ann’s race")
  })
}
