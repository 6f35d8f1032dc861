import server/scenarios
import ./account { joined }
import ./helpers/races { drive, quickest, started }
import ./main { play }
import ./watching

test "robots never keep a person waiting, and someone gets home" with scenarios {
  robot_count = each(1, 3, 5)
  play(() => {
    ann = joined("ann")
    for _ in 0..5 {
      code = started([copy ann], robots: robot_count)
      while ann.send(Server.watching.show(code)).stage is not :finished {
        move = quickest(ann, code)
        drive(code, [(copy ann, move, move)])
      }

      expect ann.send(Server.watching.show(code)).cars.any(car => car.is_winner)
    }
  })
}
