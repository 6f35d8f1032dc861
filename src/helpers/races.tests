// Sets a race up, plays it and reads it back, by calling the server as the page would.
import server/scenarios { TestClient, wait }
import ../../share/lengths { Length }
import ../../share/roundabout { Move }
import ../../share/route
import ../driving
import ../lobby
import ../starting
import ../towing
import ../watching { Car }

// ## Starting

// Opens a lobby that the first of the drivers hosts, and returns its code. Any robots come last.
pub fn gathered(drivers: [TestClient], length: Length = :single, robots: Int = 0) -> Text {
  code = drivers[0].send(Server.lobby.host())
  for driver in drivers[1..] { driver.send(Server.lobby.join(code)) }
  for _ in 0..robots { drivers[0].send(Server.lobby.add_robot(code)) }
  if length is not :single { drivers[0].send(Server.lobby.set_length(code, length)) }
  code
}

// Unless it's random, the host starts at the back, and each seat gets the nearest of its exits, or
// the one that's listed as for `rig_deal`.
pub type Deal = random | nearest | exits(List<Int>)

// The same as `gathered`, and then the host starts the race.
pub fn started(
  drivers: [TestClient],
  length: Length = :single,
  robots: Int = 0,
  deal: Deal = :random,
) -> Text {
  code = gathered(drivers, length, robots)
  match deal {
    :random => {}
    :nearest => rig_deal(List.filled(drivers.size + robots, 0))
    :exits(distances) => rig_deal(distances)
  }

  drivers[0].send(Server.starting.start(code))
  code
}

// Returns the code, then the driver who starts on outer space 1, and then the one who is on 2.
pub fn started_pair(host: TestClient, guest: TestClient) -> (Text, TestClient, TestClient) {
  code = started([copy host, copy guest])
  is_host_behind = cars_seen_by(host, code)[0].place == :on(:outer(1))
  if is_host_behind { (code, host, guest) } else { (code, guest, host) }
}

// Has the next start put the host at the back, and deal each seat the nearest of its three exits
// (0), the middle one (1) or the farthest (2). `shift` moves the host that far up the queue.
pub fn rig_deal(distances: [Int], shift: Int = 0) {
  Random.below.answer_next(shift)
  for distance in distances { Random.below.answer_next(distance) }
}

// ## Looking

pub fn cars_seen_by(viewer: TestClient, code: Str) -> List<Car> {
  copy viewer.send(Server.watching.show(code)).cars
}

pub fn my_car(driver: TestClient, code: Str) -> Car {
  copy (cars_seen_by(driver, code).first_where(car => car.is_mine) else panic("not driving"))
}

pub fn quickest(driver: TestClient, code: Str) -> Move {
  car = my_car(driver, code)
  route.sensible_moves(car.exit else never, car.place.space() else never)[0]
}

// ## Driving

// Plays one round, in which each driver gives a signal and then a move.
pub fn drive(code: Str, orders: [(TestClient, Move, Move)]) {
  round = orders[0].0.send(Server.watching.show(code)).round
  for (driver, shown, _) in orders { driver.send(Server.driving.signal(code, round, shown)) }
  for (driver, _, move) in orders { driver.send(Server.driving.choose(code, round, move)) }
}

// Each driver has a letter for each round: i moves in, o moves out and s stays in lane. S stays in
// lane too, but as a fib.
pub fn drive_by_script(code: Str, scripts: [(TestClient, Str)]) {
  for round in 0..scripts[0].1.size {
    drive(code, scripts.map(((driver, script)) => match script[round] {
      'i' => (copy driver, Move.move_in, Move.move_in)
      'o' => (copy driver, Move.move_out, Move.move_out)
      'S' => (copy driver, Move.move_out, Move.stay)
      else => (copy driver, Move.stay, Move.stay)
    }))
  }
}

// Has `winner` take the quickest way home while the others dawdle in the outer lane.
pub fn race_home(code: Str, winner: TestClient, others: [TestClient]) {
  dawdling = others.map(other => (copy other, Move.stay, Move.stay))
  while my_car(winner, code).place is :on(_) {
    move = quickest(winner, code)
    drive(code, [(copy winner, move, move)] + dawdling)
  }
}

// ## Leaving the road

pub fn all_retire(drivers: [TestClient], code: Str) {
  for driver in drivers { driver.send(Server.towing.retire(code)) }
}

// Calls the tow truck in round 1, and waits for it to arrive.
pub fn fetch_truck(caller: TestClient, code: Str) {
  caller.send(Server.towing.call_truck(code, 1))
  wait(1m)
}

// Waits to call the truck, waits for it to arrive, and tows all who are holding up this turn.
pub fn tow_everyone_slow(caller: TestClient, code: Str) {
  seen = caller.send(Server.watching.show(code))
  if seen.stage is :finished { return }
  wait(1m)
  caller.send(Server.towing.call_truck(code, seen.round))
  wait(1m)
  for car in seen.cars {
    has_answered = if seen.stage is :choosing { car.has_chosen } else { car.signal is not none }
    if car.place is :on(_) and not has_answered {
      caller.send(Server.towing.tow(code, seen.round, car.paint))
    }
  }
}
