// How a race ended, and the way to the next one.
import icons { Icon }
import router
import ../../share/stages { max_rounds }
import ../../src/lobby
import ../../src/watching { RaceView }
import ./placings { Placings }
import ./words

pub view ResultPanel(race: RaceView, on.replay) {
  live has_winner = race.cars.any(car => car.is_winner)

  <section class="card stack result">
    <Icon name={if @has_winner { icons.trophy } else { icons.traffic_cone }} class="emblem"/>
    <hgroup role="status"><h2>{headline(race)}</h2><p>{explanation(race)}</p></hgroup>
    <div class="row">
      if race.cars.any(car => car.is_mine) {
        <button
          class="primary"
          on.click={
            next = await Server.lobby.race_again(race.code)
            router.push("/races/{next}")
          }
        >
          if race.has_rematch { "Join the rematch" } else { "Race again" }
        </button>
      }
      if not race.history.is_empty() {
        <button on.click={on.replay()}><Icon name={icons.play}/>"Watch the replay"</button>
      }
    </div>
    if race.cup is some(cup) { <Placings race={race} scores={cup.scores}/> }
  </section>
}

fn headline(race: RaceView) -> Text {
  winners = race.cars.filter(car => car.is_winner)
  match winners {
    [] => if race.history.size >= max_rounds { "Gridlock!" } else { "Race abandoned" }
    [only] => if only.is_mine { "You win!" } else { "{only.name} wins!" }
    else => "{words.listed(winners.map(car => car.name))} share the win!"
  }
}

fn explanation(race: RaceView) -> Text {
  rounds = race.history.size
  home = race.cars.filter(car => car.place is :home(_))
  if home.is_empty() {
    return if rounds >= max_rounds {
      "Nobody got home in {rounds} rounds."
    } else {
      "Every person has left the road."
    }
  }

  if home.size == 1 { return "First to the right exit, in {rounds} rounds." }
  if home.all(car => car.is_winner) {
    return "Home together in {rounds} rounds, and level on fibs."
  }

  "A photo finish in round {rounds}, won by the fewest fibs."
}
