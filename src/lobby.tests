import tasks
import test_tabs { css, open_tab }
import server/scenarios { TestClient, anonymous, becomes_true, kill, wait }
import ./account { join_by_form, joined }
import ./garage
import ./helpers/races { all_retire, cars_seen_by, gathered, started }
import ./helpers/tabs { tap }
import ./main { play }
import ./starting
import ./watching

with scenarios

fn names_in(code: Str, viewer: TestClient) -> List<Text> {
  viewer.send(Server.watching.show(code)).cars.map(car => car.name)
}

test "a race is opened once, even if that's asked again after a restart" {
  play(() => {
    ann = joined("ann")
    same_call = ann.with_header("idempotency-key", "k1")
    code = same_call.send(Server.lobby.host())
    kill()
    scenarios.start([])
    expect same_call.send(Server.lobby.host()) == code
    expect ann.send(Server.garage.my_races()).map(race => race.code) == [code]
    expect anonymous().send(Server.lobby.host()) fails e and e.kind is :signed_out
  })
}

// How many codes there could be, going by the letters that were seen in each position.
fn possibilities(codes: [Text]) -> F64 {
  var count = 1.0
  for position in 0..codes[0].size { count *= F64(Set.of(codes.map(code => code[position])).size) }
  count
}

test "a stranger who guesses at codes for a year isn't likely to find a race" {
  set_time_limit(2m)
  play(() => {
    ann = joined("ann")
    codes = List.filled_by(200, _ => {
      wait(1s)
      ann.send(Server.lobby.host())
    })

    (saved_races, guesses_a_second) = (10_000.0, 60_000.0)
    expect saved_races * guesses_a_second * 86_400.0 * 365.0 / possibilities(codes) < 0.5
  })
}

// The first 500 are a race a minute for over eight hours, which is more than anyone plays.
test "one account can't fill the server with races" {
  set_time_limit(5m)
  play(() => {
    (ann, bo) = (joined("ann"), joined("bo"))
    over = started([copy ann, copy bo])
    all_retire([copy ann, copy bo], over)
    for _ in 1..500 {
      wait(1s)
      _ = ann.send(Server.lobby.host())
    }

    for call in [Server.lobby.host(), Server.lobby.race_again(over)] {
      expect ann.send(call) fails e and e.message.contains("500 races")
    }

    // Others can still host, and she can join them.
    rematch = bo.send(Server.lobby.race_again(over))
    expect ann.send(Server.lobby.race_again(over)) == rematch

    wait(24h)
    _ = ann.send(Server.lobby.host())
  })
}

test "a driver joins once, and can leave, but the host can't" {
  play(() => {
    (ann, bo) = (joined("ann"), joined("bo"))
    code = ann.send(Server.lobby.host())
    for _ in 0..2 { bo.send(Server.lobby.join(code)) }
    expect names_in(code, ann) == ["ann", "bo"]
    bo.send(Server.lobby.leave(code))
    expect ann.send(Server.lobby.leave(code)) fails e and e.message.contains("host can’t leave")
    expect names_in(code, bo) == ["ann"]
  })
}

test "four people go for the last two places, and exactly two get in" {
  play(() => {
    simulate(only: [], () => {
      ann = joined("ann")
      code = ann.send(Server.lobby.host())
      for _ in 0..3 { ann.send(Server.lobby.add_robot(code)) }
      friends = ["bo", "cy", "di", "ed"].map(name => joined(name))
      replies = tasks.map_index(friends.size, i => friends[i].post_call(Server.lobby.join(code)))
      expect replies.count(reply => reply.contains("This race is full")) == 2
      expect ann.send(Server.watching.show(code)).cars.map(car => car.paint) == Paint.all
    })
  })
}

test "only the host adds robots, removes drivers or calls the race off" {
  play(() => {
    (ann, bo) = (joined("ann"), joined("bo"))
    code = ann.send(Server.lobby.host())
    ann.send(Server.lobby.add_robot(code))
    bo.send(Server.lobby.join(code))
    removal = Server.lobby.remove(code, Seen.of(Entrant { paint: :blue, name: "Gasket" }))
    for call in [Server.lobby.add_robot(code), copy removal, Server.lobby.call_off(code)] {
      expect bo.send(call) fails e and e.message == "Only the host can do that."
    }

    ann.send(removal)
    expect names_in(code, bo) == ["ann", "bo"]
    ann.send(Server.lobby.call_off(code))
    expect names_in(code, bo) fails e and e.kind is :not_found
    expect bo.send(Server.garage.my_races()).is_empty()
  })
}

test "a host whose screen is behind doesn't remove whoever has that paint now" {
  play(() => {
    (ann, cy) = (joined("ann"), joined("cy"))
    code = ann.send(Server.lobby.host())
    cy.send(Server.lobby.join(code))
    removal = Server.lobby.remove(code, Seen.of(Entrant { paint: :blue, name: "bo" }))
    expect ann.send(removal) fails e and e.code == "changed_elsewhere"
  })
}

test "drivers who ask to race again at the same time end up in one race" {
  play(() => {
    simulate(only: [], () => {
      drivers = [joined("ann"), joined("bo")]
      code = started(drivers)
      again = Server.lobby.race_again(code)
      expect drivers[0].send(again) fails e and e.message == "This race isn’t over yet."
      all_retire(drivers, code)
      expect joined("cy").send(again) fails e and e.kind is :forbidden

      codes = tasks.map_index(2, i => drivers[i].send(again))
      expect codes[0] == codes[1] and names_in(codes[0], drivers[0]).sorted() == ["ann", "bo"]
    })
  })
}

test "if a rematch is called off, asking again opens another" {
  play(() => {
    (ann, bo) = (joined("ann"), joined("bo"))
    code = started([copy ann, copy bo])
    all_retire([copy ann, copy bo], code)
    ann.send(Server.lobby.call_off(ann.send(Server.lobby.race_again(code))))
    expect not bo.send(Server.watching.show(code)).has_rematch
    expect names_in(bo.send(Server.lobby.race_again(code)), bo) == ["bo"]
  })
}

test "only the host picks a cup, and only until the start" {
  play(() => {
    (ann, bo) = (joined("ann"), joined("bo"))
    code = gathered([copy ann, copy bo])
    expect bo.send(Server.watching.show(code)).length is :single
    for length in [Length.five, :five, :single, :three] {
      ann.send(Server.lobby.set_length(code, length))
      expect bo.send(Server.watching.show(code)).length == length
    }

    change = Server.lobby.set_length(code, each(Length.single, Length.five))
    expect bo.send(change) fails e and e.message == "Only the host can do that."
    ann.send(Server.starting.start(code))
    expect ann.send(change) fails e and e.message == "That race has already started."
    expect bo.send(Server.watching.show(code)).length is :three
  })
}

// ## Through the page

test "the host picks a cup, which a guest sees and can't change" with test_tabs {
  play(() => {
    (ann, bo) = (joined("ann"), joined("bo"))
    code = gathered([copy ann, copy bo])
    (host_tab, guest) = (ann.open_tab("/races/{code}"), bo.open_tab("/races/{code}"))
    expect host_tab.texts(css("[aria-pressed=true]")) == ["Single race"]
    host_tab.click("Cup of three")
    expect becomes_true(2s, () => guest.texts(css(".length")) == ["Cup of three"])
    expect host_tab.texts(css("[aria-pressed=true]")) == ["Cup of three"]
    expect not guest.is_visible("Cup of five")

    for label in ["Call off", "Call it off"] { host_tab.click(label) }
    expect host_tab.address() == "/"
  })
}

test "a newcomer hosts a race, and a sign-out clears every tab" with test_tabs {
  play(() => {
    tab = open_tab("/")
    join_by_form(tab, "ann")
    tab.click("Host a race")
    expect tab.is_visible("ann’s race")
    open_tab("/").click("Sign out")
    expect tab.is_visible("Sign in") and not tab.is_visible("ann’s race")
  })
}

test "a friend follows the link and joins, and both see the grid fill" with test_tabs {
  play(() => {
    host_tab = joined("ann").open_tab("/")
    host_tab.click("Host a race")
    expect host_tab.is_disabled("Start the race")
    host_tab.click("Copy link")
    link = host_tab.copied() else ""
    expect link.starts_with("http") and link.ends_with(host_tab.address())

    friend = open_tab(host_tab.address(), browser: "bo's phone")
    join_by_form(friend, "bo")
    friend.click("Join this race")
    expect friend.is_visible("Waiting for ann to start the race.")
      and not friend.is_visible("Start the race")
    wait(2s)
    host_tab.click("Add a robot")
    expect becomes_true(2s, () => friend.texts(css(".entries .name")) == ["ann", "bo", "Hubcap"])
    expect friend.is_visible("3 of 6")

    host_tab.click("Remove bo")
    expect becomes_true(2s, () => friend.is_visible("Join this race"))
    host_tab.click("Call off")
    host_tab.click("Call it off")
    expect host_tab.address() == "/"
    expect becomes_true(2s, () => friend.screen().contains("may have been called off"))
  })
}

test "someone who misses the rematch can open another" with test_tabs {
  set_time_limit(2m)
  play(() => {
    (ann, bo) = (joined("Ann"), joined("Bo"))
    code = started([copy ann, copy bo], robots: 1)
    all_retire([copy ann, copy bo], code)
    anns = ann.open_tab("/races/{code}")
    rematch = bo.send(Server.lobby.race_again(code))
    expect cars_seen_by(bo, rematch).map(car => "{car.name} {car.paint.name}") == ["Bo red"]
    wait(2s)
    expect anns.is_visible("Join the rematch")

    bo.send(Server.lobby.add_robot(rematch))
    bo.send(Server.starting.start(rematch))
    tap(anns, "Race again")
    expect anns.is_visible("Ann’s race") and anns.texts(css(".entries .name")) == ["Ann"]
  })
}
