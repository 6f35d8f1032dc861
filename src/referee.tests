import random
import server/scenarios { wait }
import ../share/cars { Paint }
import ../share/roundabout { Move }
import ./account { joined }
import ./driving
import ./lobby
import ./main { play }
import ./starting
import ./towing
import ./watching { RaceView }

fn waits_for_a_person(race: RaceView) -> Bool {
  race.cars.any(car => {
    is_done = if race.stage is :choosing { car.has_chosen } else { car.signal is not none }
    not car.is_robot and car.place is :on(_) and not is_done
  })
}

// A broken rule or a panic would be a 500.
test "whatever three people press, the race keeps its rules and never gets stuck" with scenarios {
  set_time_limit(2m)
  seed = each(0..12)
  play(() => {
    people = ["ann", "bo", "cy"].map(name => joined(name))
    code = people[0].send(Server.lobby.host())
    for person in people {
      person.send(Server.lobby.join(code))
      people[0].send(Server.lobby.add_robot(code))
    }

    people[0].send(Server.starting.start(code))
    var dice = random.new(u64(seed))
    loop {
      seen = people[0].send(Server.watching.show(code))
      if seen.stage is :finished { break }
      expect waits_for_a_person(seen)
      move = Move.all[dice.below(3)]
      call = match dice.below(200) {
        0 => Server.towing.retire(code)
        1..=9 => Server.towing.tow(code, seen.round, Paint.all[dice.below(6)])
        10..=19 => Server.towing.call_truck(code, seen.round)
        20..=99 => Server.driving.signal(code, seen.round, move)
        else => Server.driving.choose(code, seen.round, move)
      }

      expect people[dice.below(3)].post_call(call).status() is 200 | 400
      wait(10s)
    }
  })
}
