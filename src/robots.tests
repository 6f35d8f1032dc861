import server/scenarios
import ./account { joined }
import ./driving { drive }
import ./lobby
import ./main { play }
import ./race { quickest }
import ./starting
import ./watching

test "robots never keep a person waiting, and someone gets home" with scenarios {
  robot_count = each(1, 3, 5)
  play(() => {
    ann = joined("ann")
    for _ in 0..5 {
      code = ann.send(Server.lobby.host())
      for _ in 0..robot_count { ann.send(Server.lobby.add_robot(code)) }
      ann.send(Server.starting.start(code))
      while ann.send(Server.watching.show(code)).stage is not :finished {
        move = quickest(ann, code)
        drive(code, [(copy ann, move, move)])
      }

      expect ann.send(Server.watching.show(code)).cars.any(car => car.is_winner)
    }
  })
}
