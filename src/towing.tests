import server/scenarios { wait }
import ./account { joined }
import ./driving { my_car }
import ./main { play }
import ./race { race_home }
import ./starting { started }
import ./watching

with scenarios

test "a driver is towed only after two minutes, by one who is waiting for them" {
  play(() => {
    (ann, bo, cy) = (joined("ann"), joined("bo"), joined("cy"))
    code = started([copy ann, copy bo, copy cy])
    tow_ann = Server.towing.tow(code, 1, :red)
    bo.send(Server.driving.signal(code, 1, :stay))
    wait(115s)
    expect not bo.send(Server.towing.may_tow(code))
    expect bo.send(tow_ann) fails e and e.message.contains("two minutes")

    wait(5s)
    expect bo.send(Server.towing.may_tow(code)) and not cy.send(Server.towing.may_tow(code))
    expect cy.send(tow_ann) fails e and e.message == "Take your own turn first."
    expect joined("di").send(tow_ann) fails e and e.kind is :forbidden
    bo.send(tow_ann)
    expect my_car(ann, code).place is :towed
  })
}

test "a driver who answers at last can't be towed, and gets two more minutes to choose" {
  play(() => {
    (ann, bo, cy) = (joined("ann"), joined("bo"), joined("cy"))
    code = started([copy ann, copy bo, copy cy])
    tow_bo = Server.towing.tow(code, 1, :blue)
    ann.send(Server.driving.signal(code, 1, :stay))
    wait(10m)
    bo.send(Server.driving.signal(code, 1, :stay))
    expect ann.send(tow_bo) fails e and e.message.contains("isn’t waiting for that driver")

    cy.send(Server.driving.signal(code, 1, :stay))
    ann.send(Server.driving.choose(code, 1, :stay))
    expect ann.send(tow_bo) fails e and e.message.contains("two minutes")
  })
}

test "the first driver back after an outage can't tow the others at once" {
  play(() => {
    (ann, bo, cy) = (joined("ann"), joined("bo"), joined("cy"))
    code = started([copy ann, copy bo, copy cy])
    wait(10s)
    scenarios.kill()
    wait(590s)
    scenarios.start([])
    ann.send(Server.driving.signal(code, 1, :stay))
    expect ann.send(Server.towing.tow(code, 1, :blue)) fails e and e.kind is :invalid
  })
}

test "the round is played when the last to choose retires, and the race ends when all have" {
  play(() => {
    (ann, bo) = (joined("ann"), joined("bo"))
    code = started([copy ann, copy bo])
    for driver in [copy ann, copy bo] { driver.send(Server.driving.signal(code, 1, :move_in)) }
    ann.send(Server.driving.choose(code, 1, :move_in))
    bo.send(Server.towing.retire(code))
    expect my_car(ann, code).place == :on(:inner(1)) and my_car(bo, code).place is :retired

    ann.send(Server.towing.retire(code))
    seen = ann.send(Server.watching.show(code))
    expect seen.stage is :finished and seen.cars.all(car => not car.is_winner)
    expect ann.send(Server.towing.retire(code)) fails e and e.message == "The race is over."
  })
}

test "nobody is told that they may tow once the race is over" {
  play(() => {
    (ann, bo) = (joined("ann"), joined("bo"))
    code = started([copy ann, copy bo])
    race_home(code, bo, ann)
    wait(2m)
    expect not ann.send(Server.towing.may_tow(code))
  })
}
