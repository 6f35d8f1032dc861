// Who was really ahead after a round.
import ../../share/finish { Finish }
import ../../share/running_order
import ../../src/watching { RaceView }
import ./car_art { CarIcon }
import ./words

// It draws nothing until the race is over, since the exits are secret until then.
pub view OrderList(race: RaceView, round: Int, ...ol) {
  if race.stage is not :finished { return }

  exits = race.cars.map(car => car.exit else panic("a finished race shows every exit"))
  order = running_order.after(race.history[..round], exits)
  positions = order.map(runner => runner.position)

  // The log reads out what's new in it, and every round's order arrives at once.
  <ol class="order" aria-label="The order after round {round}" aria-live="off" ...>
    for runner in order {
      car = race.cars[runner.seat]
      <li>
        <span class="position">{words.position(runner.position, positions)}</span>
        <CarIcon paint={car.paint}/>
        <span class="name">{car.name}</span>
        <span class="to-go">{to_go(runner.finish)}</span>
      </li>
    }
  </ol>
}

fn to_go(finish: Finish) -> Text {
  match finish {
    :home(_) => "home"
    :on_road(rounds, _) => "{rounds} to go"
    :out => "out"
  }
}
