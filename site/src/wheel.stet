// What a driver's buttons and keys do.
import widgets/dialog
import ../../share/roundabout { Move }
import ../../src/driving
import ../../src/watching { Car, RaceView }
import ./advice

pub type Control = steer(Move) | seal

pub helper wheel(race: RaceView) {
  // A move that hasn't been sealed yet, with the round that it was picked for.
  var picked: (Int, Move)? = none

  live my_car = race.cars.first_where(car => car.is_mine and car.place is :on(_))

  // What the driver will do, as things stand.
  pub live intended: Move? = race.my_sealed_move
    else if @picked is some((round, move)) and round == race.round {
      some(move)
    } else {
      @my_car?.signal
    }

  pub fn use(control: Control) {
    match control {
      :steer(move) => steer(move)
      :seal => seal()
    }
  }

  // Picking a move doesn't seal it. Otherwise a change of signal that came a moment too late would
  // spend a fib.
  action steer(move: Move) {
    overlap if running  // The page sends its mutations in order.

    car = @my_car else return
    is_on_its_way = Server.driving.signal.pending_for(race.code)?.move == move
    if is_on_its_way or not advice.is_open(race, car, move) { return }
    if race.stage is :choosing {
      @picked = (race.round, move)
    } else if car.fibs_left > 0 or await is_sure(car, move) {
      await Server.driving.signal(race.code, race.round, move)
    }
  }

  action seal() {
    skip if running

    (some(car), some(move)) = (@my_car, @intended) else return
    if race.stage is :choosing and not car.has_chosen and await is_sure(car, move) {
      await Server.driving.choose(race.code, race.round, move)
    }
  }
}

// Asks before a driver commits to an exit that isn't theirs.
fn is_sure(car: Car, move: Move) -> Bool {
  exit = advice.wrong_exit(car, move) else return true
  await dialog.confirm(
    "Leave at the {exit.title}?",
    detail: "That isn’t your exit, so you’d be out of the race.",
    accept: "Take the wrong exit",
    decline: "Keep driving",
    is_destructive: true,
  )
}
