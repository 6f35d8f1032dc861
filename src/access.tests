import calls { Seen }
import server/access_test { Customer }
import server/request_search
import server/scenarios { TestClient, anonymous }
import server/two_worlds
import ../share/cars { Paint }
import ../share/roundabout { Move }
import ./account { joined, signed_in }
import ./driving
import ./helpers/cups { rig_next_deal }
import ./helpers/races { all_retire, drive, fetch_truck, gathered, rig_deal, started }
import ./lobby { Entrant }
import ./main { play }
import ./next_race
import ./people { invited }
import ./starting
import ./towing
import ./watching

// This fails if a user can see or change what's another's, or use what's only for staff. It finds
// each export by itself.
test "each route keeps users apart" with scenarios {
  set_time_limit(5m)
  access_test.run(play, set_up_users, [
    :shared("/_calls/account/join"),
    :shared("/_calls/reset/*"),
    // A race's code is an invitation, which works for whoever has it.
    :shared_input("/_calls/watching/* /_calls/lobby/join /_calls/lobby/leave", "code"),
    :shared_input("/_calls/towing/truck /_calls/next_race/waiting", "code"),
  ])
}

// The first test can't count on a car being beside an exit, or on a race having all six paints.
test "an outsider can't make any move, call the truck or tow any car" with scenarios {
  play(() => {
    drivers = List.filled_by(6, seat => joined("driver{seat}"))
    (code, outsiders) = (started(drivers), [joined("watcher"), signed_in("admin")])
    drivers[0].send(Server.driving.signal(code, 1, :stay))
    if each(false, true) {
      for driver in drivers[1..] { driver.send(Server.driving.signal(code, 1, :stay)) }
      drivers[0].send(Server.driving.choose(code, 1, :stay))
    }

    scenarios.wait(1m)
    fetch_truck(drivers[0], code)
    attempts = Move.all.map(move => Server.driving.signal(code, 1, move))
      + Move.all.map(move => Server.driving.choose(code, 1, move))
      + Paint.all.map(paint => Server.towing.tow(code, 1, paint))
      + [Server.towing.call_truck(code, 1)]

    for outsider in outsiders {
      for attempt in attempts {
        expect outsider.send(attempt) fails e and e.kind is :forbidden
      }
    }
  })
}

test "no request breaks a rule, panics or gets a 500" (seed: request_search.Seed) with scenarios {
  set_time_limit(5m)
  request_search.run(play, seed, set_up_users)
}

// The first test lets a `:shared` route send anything. This one plays a scene twice, changing only
// a secret, and fails if any route then sends an outsider something different.
test "only staff can tell what a member's email address is" with scenarios {
  set_time_limit(5m)
  two_worlds.run(play, worlds => {
    (admin, (bo, _)) = (signed_in("admin"), invited("bo"))
    _ = worlds.secretly_either(
      owner: admin,
      outsiders: [bo, anonymous()],
      () => admin.post_call(Server.people.invite("Ann", "ann@example.com", :member)),
      () => admin.post_call(Server.people.invite("Ann", "amy@example.com", :member)),
    )
  })
}

test "nobody else can tell whether a sealed move is a fib" with scenarios {
  set_time_limit(5m)
  two_worlds.run(play, worlds => {
    (ann, bo, cy) = (joined("ann"), joined("bo"), joined("cy"))
    drivers = [copy bo, copy ann, cy]
    code = started(drivers)
    for driver in drivers { driver.send(Server.driving.signal(code, 1, :stay)) }
    outsiders = [copy bo, signed_in("admin")]
    _ = worlds.secretly_either(
      owner: ann,
      outsiders: outsiders,
      () => ann.post_call(Server.driving.choose(code, 1, :stay)),
      () => ann.post_call(Server.driving.choose(code, 1, :move_in)),
    )

    bo.send(Server.driving.choose(code, 1, :move_in))
    _ = bo.send(Server.watching.find(code))
    for outsider in outsiders { remove_a_robot(outsider) }
  })
}

// Any code can ask whether two saved secrets are equal, without opening either. So in the next two
// tests, each of Ann's earlier moves is the same as her new one in one world, and not in the other.
test "nobody else can tell whether a sealed move is the same as the last" with scenarios {
  set_time_limit(5m)
  two_worlds.run(play, worlds => {
    (ann, bo, watcher) = (joined("ann"), joined("bo"), joined("watcher"))
    code = stay_in_lane_until(2, [copy ann, copy bo])
    outsiders = [bo, watcher]
    seal_either(edit worlds, ann, outsiders, code, 2)
    for outsider in outsiders { look_around(outsider, code) }
  })
}

test "nobody else can tell whether it's like any earlier move, even once the truck has come"
    with scenarios {
  set_time_limit(5m)
  two_worlds.run(play, worlds => {
    (ann, bo, cy, di) = (joined("ann"), joined("bo"), joined("cy"), joined("di"))
    _ = stay_in_lane_until(4, [copy ann, copy bo])
    code = stay_in_lane_until(3, [copy ann, copy bo, copy cy, di, joined("ed")])
    outsiders = [copy bo, copy cy]
    seal_either(edit worlds, ann, outsiders, code, 3)

    cy.send(Server.driving.choose(code, 3, :stay))
    scenarios.wait(1m)
    cy.send(Server.towing.call_truck(code, 3))
    scenarios.wait(1m)
    for outsider in outsiders {
      _ = outsider.post_call(Server.towing.tow(code, 3, :purple))
      look_around(outsider, code)
    }
  })
}

// Starts a race in which everyone stays in lane, until they've all signaled that for this round.
fn stay_in_lane_until(round: Int, drivers: [TestClient]) -> Text {
  code = started(drivers)
  for _ in 1..round {
    drive(code, drivers.map(driver => (copy driver, Move.stay, Move.stay)))
  }

  for driver in drivers { driver.send(Server.driving.signal(code, round, :stay)) }
  code
}

fn seal_either(
  edit worlds: two_worlds.Worlds,
  owner: TestClient,
  outsiders: [TestClient],
  code: Str,
  round: Int,
) {
  _ = worlds.secretly_either(
    owner: owner,
    outsiders: outsiders,
    () => owner.post_call(Server.driving.choose(code, round, :stay)),
    () => owner.post_call(Server.driving.choose(code, round, :move_in)),
  )
}

// Shows two_worlds the calls whose arguments it can't guess.
fn look_around(outsider: TestClient, code: Str) {
  _ = outsider.send(Server.watching.find(code))
  remove_a_robot(outsider)
}

// The robot's signals and moves are compared too, so it can't be going by Ann's exit.
test "nobody else can tell which exit a driver was dealt" with scenarios {
  set_time_limit(5m)
  two_worlds.run(play, worlds => {
    (ann, bo, cy) = (joined("ann"), joined("bo"), joined("cy"))

    // In one world she gets the exit that she had in this race, which everyone has been shown.
    over = started([copy ann, copy bo], deal: :exits([0, 1]))
    all_retire([copy ann, copy bo], over)

    drivers = [copy ann, copy bo, cy]
    code = gathered(drivers, robots: 1)
    _ = worlds.secretly_either(
      owner: ann,
      outsiders: [copy bo, signed_in("admin")],
      () => start_with_exit(ann, code, 0),
      () => start_with_exit(ann, code, 2),
    )

    for driver in drivers { driver.send(Server.driving.signal(code, 1, :stay)) }
    for driver in drivers { driver.send(Server.driving.choose(code, 1, :stay)) }

    // Her own race is over now, but the others' isn't.
    ann.send(Server.towing.retire(code))
    _ = bo.send(Server.watching.find(code))
  })
}

// The cup's table is worked out from exits, so it could give away those of the race under way.
test "nobody else can tell which exit a driver was dealt in a cup's later race" with scenarios {
  set_time_limit(5m)
  two_worlds.run(play, worlds => {
    (ann, bo) = (joined("ann"), joined("bo"))
    first = started([copy ann, copy bo], :three, deal: :nearest)
    all_retire([copy ann, copy bo], first)
    bo.send(Server.next_race.ready(first))
    _ = worlds.secretly_either(
      owner: ann,
      outsiders: [copy bo],
      () => ready_with_exit(ann, first, 0),
      () => ready_with_exit(ann, first, 2),
    )

    look_around(bo, first)
  })
}

fn ready_with_exit(driver: TestClient, code: Str, distance: Int) -> scenarios.Reply {
  rig_next_deal(2, [distance, 1])
  driver.post_call(Server.next_race.ready(code))
}

fn start_with_exit(host: TestClient, code: Str, distance: Int) -> scenarios.Reply {
  rig_deal([distance, 1, 1, 1])
  host.post_call(Server.starting.start(code))
}

// List what a lower role may use after `except`, so that a route that's added later is refused too.
const only_for_admins = """
  /_calls/people/* except /_calls/people/list /_calls/people/invite /_calls/people/withdraw
  /_calls/people/set_disabled
  """

// This is called for each of two users, on one server. If the test can't make an export work, it
// prints a line to add here, and a release waits for that.
fn set_up_users(name: Str) -> Customer {
  (user, signed_out, admin) = (joined(name), joined("old-{name}"), signed_in("admin"))
  expect signed_out.post("/_calls/sign_out", "").status() == 204
  ((clerk, _), (leaver, leaver_id)) =
    (invited("clerk-{name}", :staff), invited("left-{name}", :staff))
  set_up_cups(user, clerk)
  set_up_races(user, clerk)
  Customer {
    people: [user],
    staff: [copy admin, copy clerk],  // They may see every user's data.
    staff_only: ["/_calls/people/*"],
    refused: [(signed_out, "/_calls/account/my_name"), (clerk, only_for_admins)],
    leavers: [(leaver, admin.new_call(Server.people.set_disabled(leaver_id, true)))],
  }
}

// Shows the test one call that works, for each export whose arguments it can't guess.
fn set_up_races(user: TestClient, friend: TestClient) {
  theirs = friend.send(Server.lobby.host())
  user.send(Server.lobby.join(theirs))
  user.send(Server.lobby.leave(theirs))

  remove_a_robot(user)

  over = started([copy user, copy friend])
  all_retire([copy friend, copy user], over)
  _ = user.send(Server.lobby.race_again(over))

  // The test repeats its calls on new servers, so the same roads have to be open on each.
  running = started([copy user, copy friend], deal: :nearest)
  for driver in [copy friend, copy user] { driver.send(Server.driving.signal(running, 1, :stay)) }
  user.send(Server.driving.choose(running, 1, :move_in))

  // The friend is towed from one race, and could still be towed from the one that's running.
  abandoned = started([copy user, copy friend])
  user.send(Server.driving.signal(abandoned, 1, :stay))
  scenarios.wait(1m)
  user.send(Server.towing.call_truck(running, 1))
  fetch_truck(user, abandoned)
  user.send(Server.towing.tow(abandoned, 1, :blue))
}

// The user goes on from one cup without the friend and ends another, and could still do each again.
fn set_up_cups(user: TestClient, friend: TestClient) {
  drivers = [copy user, copy friend]
  codes = [1, 0, 1, 0].map(robots => started(drivers, :three, robots, deal: :nearest))
  for code in codes {
    all_retire(drivers, code)
    user.send(Server.next_race.ready(code))
  }

  scenarios.wait(1m)
  user.send(Server.next_race.start_without_rest(codes[0]))
  user.send(Server.next_race.end_cup(codes[1]))
}

fn remove_a_robot(user: TestClient) {
  waiting = user.send(Server.lobby.host())
  for _ in 0..2 { user.send(Server.lobby.add_robot(waiting)) }
  user.send(Server.lobby.remove(waiting, Seen.of(Entrant { paint: :blue, name: "Gasket" })))
}
