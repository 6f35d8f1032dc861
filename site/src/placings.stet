// Why each car placed where it did in a cup's race, and what that scored.
import ../../src/cup_view { Placing }
import ../../src/watching { Car, RaceView }
import ./car_art { CarIcon }
import ./words

pub view Placings(race: RaceView, placings: List<Placing>) {
  positions = placings.map(placing => placing.position)

  <ol class="list placings" aria-label="Placings">
    for placing in placings.sorted_by(it => it.position) {
      car = race.cars.first_where(it => it.paint == placing.paint) else continue
      <li>
        <span class="position">{words.position(placing.position, positions)}</span>
        <CarIcon paint={car.paint}/>
        <div class="who"><strong>{car.name}</strong><small>{reason(car, placing)}</small></div>
        <strong class="gain">"+{placing.points}"</strong>
      </li>
    }
  </ol>
}

fn reason(car: Car, placing: Placing) -> Text {
  match placing.finish {
    :home(fibs) if car.is_winner => "Home, with {told(fibs)}. Two extra for the win."
    :home(fibs) => "Home, with {told(fibs)}."
    :on_road(rounds, fibs) => {
      "{rounds.with_noun("round", "rounds")} from the exit, with {told(fibs)}."
    }
    :out if car.place is :retired => "Retired."
    :out if car.place is :towed => "Towed away."
    :out => "Took a wrong exit."
  }
}

fn told(fibs: Int) -> Text {
  if fibs == 0 { "no fibs told" } else { "{fibs.with_noun("fib", "fibs")} told" }
}
