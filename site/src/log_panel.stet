// The rounds so far, with the newest first. Each can be shown again on the board.
import icons { Icon }
import ../../src/watching { RaceView }
import ./commentary
import ./order_list { OrderList }

pub view LogPanel(race: RaceView, on.replay: Int) {
  live names = race.cars.map(car => car.name)

  if race.history.is_empty() { return }
  <section class="card" aria-label="The race so far">
    <ol class="log" aria-live="polite">
      for i, turns in reverse race.history key i {
        <li>
          <strong>"Round {i + 1}"</strong>
          <p>{commentary.describe(@names, turns).join(" ")}</p>
          <button
            class="ghost icon small"
            aria-label="Replay round {i + 1}"
            data-tip="Replay"
            on.click={on.replay(i + 1)}
          >
            <Icon name={icons.play}/>
          </button>
          <OrderList race={race} round={i + 1}/>
        </li>
      }
    </ol>
    if race.stage is not :finished {
      <small class="muted">"Each round’s running order is shown once the race is over."</small>
    }
  </section>
}
