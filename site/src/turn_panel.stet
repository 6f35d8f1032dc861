// Where a driver signals, and then seals their real move.
import icons { Icon }
import widgets/shortcuts { KeyCaps }
import ../../share/roundabout { Move }
import ../../src/watching { Car, RaceView }
import ./advice
import ./drivers_panel { RivalsFibs }
import ./keys { commands }
import ./symbols { exit_icon, move_icon }
import ./wheel { Control }

pub view TurnPanel(race: RaceView, car: Car, intended: Move?, on.use: Control) {
  <section class="card stack turn">
    <SatNav car={car}/>
    <hgroup aria-live="polite"><Prompt race={race} car={car}/></hgroup>
    <RivalsFibs race={race}/>
    <div class="moves" role="group" aria-label="Your moves">
      for move in Move.all key move {
        <MoveButton
          race={race}
          car={car}
          move={move}
          aria-pressed={intended == move}
          on.click={on.use(:steer(move))}
        />
      }
    </div>
    if intended is some(move) {
      <p class="forecast muted">{advice.forecast(race, move)}</p>
    }
    if race.stage is :choosing and not car.has_chosen {
      label = if intended == car.signal { "Seal my move" } else { "Seal it, and spend a fib" }
      <button class="primary seal" aria-label={label} on.click={on.use(:seal)}>
        <Icon name={icons.lock}/>{label}<Key control={:seal}/>
      </button>
    }
  </section>
}

view SatNav(car: Car) {
  (some(exit), some(rounds)) = (car.exit, advice.rounds_left(car)) else return

  <div class="sat-nav">
    <Icon name={exit_icon(exit)} class="emblem"/>
    <p><small>"Your secret exit"</small><strong>{exit.title}</strong></p>
    <p class="distance">
      <small>"On a clear road"</small><strong>{rounds.with_noun("round", "rounds")}</strong>
    </p>
  </div>
}

view Prompt(race: RaceView, car: Car) {
  if car.has_chosen {
    <h2>"Your move is sealed"</h2>
    <p>"Nobody sees it until every driver has chosen."</p>
  } else if race.stage is :choosing {
    <h2>"Now choose your real move"</h2>
    if car.fibs_left > 0 {
      <p>"Keep your word, or fib. You have {car.fibs_left.with_noun("fib", "fibs")} left."</p>
    } else {
      <p>"You’re out of fibs, so you have to keep your word."</p>
    }
  } else if car.signal is none {
    <h2>"Show your signal"</h2>
    <p>"Everyone sees it. You’ll choose your real move next."</p>
  } else {
    <h2>"Your signal is on"</h2>
    <p>"You can change it until the last driver has signaled."</p>
  }
}

view MoveButton(race: RaceView, car: Car, move: Move, ...button) {
  live has_road = car.place.space()?.allows(move) == true

  <button
    class="move"
    class.fib={race.stage is :choosing and car.signal != move}
    aria-label={move.title}
    aria-describedby="about-{move.name}"
    disabled={not advice.is_open(race, car, move)}
    ...
  >
    <Key control={:steer(move)}/>
    <Icon name={move_icon(move)} class="pointer"/>
    <strong>{move.title}</strong>
    <span class="about" id="about-{move.name}">
      <span class="verdict">{advice.verdict(car, move)}</span>
      if race.stage is :choosing and @has_road {
        <span class="cost">
          if car.signal == move { "As signaled" } else { "A fib" }
        </span>
      }
    </span>
  </button>
}

view Key(control: Control) {
  command = commands.first_where(it => it.id == control) else return

  <span class="key wide-only"><KeyCaps keys={command.keys}/></span>
}
