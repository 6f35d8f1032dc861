import server/scenarios
import ./account { joined }
import ./driving
import ./helpers/races { drive, my_car, race_home, started_pair }
import ./main { play }
import ./watching

// A race under way, with a driver in each of these places who has told this many fibs.
pub fn race_with(cars: [(Place, FibCount)]) -> Race {
  drivers = List.filled_by(cars.size, seat => {
    (place, fibs_told) = cars[seat]
    Driver { user_id: "{seat}", name: "Someone", paint: Paint.all[seat], place, fibs_told }
  })

  opened = Moment.epoch()
  Race { host_id: "0", opened, drivers, has_started: true, stage_began: opened }
}

fn who_wins(cars: [(Place, FibCount)]) -> List<Bool> {
  race = race_with(cars)
  race.drivers.map(driver => race.is_winner(driver))
}

test "a driver who is home wins, however many fibs that took" {
  expect who_wins([(:on(:outer(3)), 0), (:home(:zoo), 2), (:wrong_exit(:beach), 0)])
    == [false, true, false]
}

test "in a photo finish the fewest fibs win, and equals share the win" {
  expect who_wins([(:home(:zoo), 2), (:home(:beach), 1), (:home(:castle), 1)])
    == [false, true, true]
}

test "the first to take their exit wins, which ends the race and shows every exit" with scenarios {
  play(() => {
    (ann, bo) = (joined("ann"), joined("bo"))
    (code, _, _) = started_pair(ann, bo)
    race_home(code, bo, [copy ann])
    seen = joined("cy").send(Server.watching.show(code))
    expect seen.stage is :finished and seen.cars.map(car => car.is_winner) == [false, true]
    expect seen.cars.all(car => car.exit is not none)
    expect ann.send(Server.driving.signal(code, seen.round, :stay)) fails e
      and e.message == "The race is over."
  })
}

test "a driver who takes the wrong exit is out, and the race goes on" with scenarios {
  play(() => {
    (code, back, front) = started_pair(joined("ann"), joined("bo"))
    drive(code, [(copy back, :stay, :stay), (copy front, :move_out, :move_out)])
    expect my_car(front, code).place == :wrong_exit(:harbor)
    expect front.send(Server.driving.signal(code, 2, :stay)) fails e
      and e.message == "You’re out of this race."
    drive(code, [(copy back, :stay, :stay)])
    expect my_car(back, code).place == :on(:outer(3)) and not my_car(back, code).is_winner
  })
}

test "if nobody gives way, the race ends after 30 rounds with no winner" with scenarios {
  play(() => {
    (code, back, front) = started_pair(joined("ann"), joined("bo"))
    for _ in 0..30 {
      drive(code, [(copy back, :move_in, :move_in), (copy front, :move_in, :move_in)])
    }

    seen = back.send(Server.watching.show(code))
    expect seen.stage is :finished and seen.cars.all(car => not car.is_winner)
  })
}
