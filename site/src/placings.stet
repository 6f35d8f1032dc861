// Why each car placed where it did in a cup's race, and what that scored.
import ../../src/scoring { Score }
import ../../src/watching { Car, RaceView }
import ./car_art { CarIcon }

pub view Placings(race: RaceView, scores: List<Score>) {
  <ol class="list placings" aria-label="Placings">
    for score in scores.sorted_by(it => it.position) key score.paint {
      car = race.cars.first_where(it => it.paint == score.paint) else continue
      is_level = scores.count(other => other.position == score.position) > 1
      <li>
        <span class="position">
          if is_level { "=" } "{score.position}"
        </span>
        <CarIcon paint={car.paint}/>
        <div class="who"><strong>{car.name}</strong><small>{reason(car, score)}</small></div>
        <strong class="gain">"+{score.points}"</strong>
      </li>
    }
  </ol>
}

fn reason(car: Car, score: Score) -> Text {
  match score.finish {
    :home(fibs) if score.is_winner => "Home, with {told(fibs)}. Two extra for the win."
    :home(fibs) => "Home, with {told(fibs)}."
    :on_road(rounds, fibs) => {
      "{rounds.with_noun("round", "rounds")} from the exit, with {told(fibs)}."
    }
    :out if car.place is :retired => "Retired."
    :out if car.place is :towed => "Towed away."
    :out => "Took a wrong exit."
  }
}

fn told(fibs: Int) -> Text {
  if fibs == 0 { "no fibs told" } else { "{fibs.with_noun("fib", "fibs")} told" }
}
