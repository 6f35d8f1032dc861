// Every driver's signal, fibs and state.
import icons { Icon }
import ../../share/cars { max_fibs }
import ../../share/roundabout { Exit, Space }
import ../../share/stages { Stage }
import ../../src/watching { Car, RaceView }
import ./car_art { CarIcon }
import ./symbols { move_icon }

pub view DriversPanel(race: RaceView) {
  <section class="card" aria-label="Drivers">
    <ul class="drivers">
      for car in race.cars { <DriverRow car={car} stage={race.stage}/> }
    </ul>
  </section>
}

view DriverRow(car: Car, stage: Stage) {
  <li>
    <CarIcon paint={car.paint}/>
    <div class="who">
      <strong>
        {car.name} if car.is_mine { " (you)" }
      </strong>
      <small class="state">{state_of(car, stage)}</small>
      if car.place is :on(space) { <span class="sr-only">{whereabouts(space)}</span> }
    </div>
    if car.place is :on(_) and stage is not :finished and car.signal is some(signal) {
      <span class="signal"><Icon name={move_icon(signal)}/>{signal.title}</span>
    }
    <Fibs car={car}/>
  </li>
}

// On a phone the list of drivers is out of sight, so this goes beside the moves.
pub view RivalsFibs(race: RaceView) {
  <ul class="rivals" aria-label="Your rivals’ fibs">
    for car in race.cars if not car.is_mine {
      <li><small>{car.name}</small><CarIcon paint={car.paint}/><Fibs car={car}/></li>
    }
  </ul>
}

view Fibs(car: Car) {
  <span
    class="fibs"
    role="img"
    aria-label="{car.name} has {car.fibs_left.with_noun("fib", "fibs")} left"
    data-tip="Fibs left"
  >
    for i in 0..max_fibs {
      <span class="token" class.spent={i >= car.fibs_left}>
        if i < car.fibs_left { <Icon name={icons.venetian_mask}/> }
      </span>
    }
  </span>
}

fn state_of(car: Car, stage: Stage) -> Text {
  match car.place {
    :home(exit) => "Made it to the {exit.title}"
    :wrong_exit(exit) => "Got lost at the {exit.title}"
    :retired => "Retired"
    :towed => "Towed away"
    _ if stage is :finished and car.exit is some(exit) => "Was heading for the {exit.title}"
    _ if car.has_chosen => "Move sealed"
    _ if stage is :choosing => "Choosing…"
    _ if car.signal is none => "Yet to signal…"
    else => "Has signaled"
  }
}

// For someone who can't see the board.
fn whereabouts(space: Space) -> Text {
  match space {
    :inner(n) => "Inner lane, level with the {Exit.all[n].title}"
    :outer(n) if n % 2 == 0 => "Outer lane, at the {Exit.all[n / 2].title}"
    :outer(n) => "Outer lane, just past the {Exit.all[n / 2].title}"
  }
}

expect whereabouts(:inner(2)) == "Inner lane, level with the Airport"
expect whereabouts(:outer(2)) == "Outer lane, at the Harbor"
expect whereabouts(:outer(15)) == "Outer lane, just past the Funfair"
