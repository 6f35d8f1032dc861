// How a race ended, and the way to the next one.
import icons { Icon }
import router
import ../../share/stages { max_rounds }
import ../../src/lobby
import ../../src/watching { RaceView }
import ./champion { Champion }
import ./placings { Placings }
import ./roll_call { RollCall }
import ./viewer
import ./words

pub view ResultPanel(race: RaceView, on.replay) {
  live has_winner = race.cars.any(car => car.is_winner)
  live is_the_end = if race.cup is some(cup) {
    cup.is_over and cup.number == cup.races.size
  } else {
    true
  }

  <section class="card stack result" class.in-cup={race.cup is not none}>
    if race.cup is some(cup) and @is_the_end {
      <Champion cup={cup}/>
    } else {
      <Icon name={if @has_winner { icons.trophy } else { icons.traffic_cone }} class="emblem"/>
    }
    <hgroup role="status"><h2>{headline(race)}</h2><p>{explanation(race)}</p></hgroup>
    if race.cup is some(cup) and not cup.is_over and cup.races.last() is some(latest) {
      <RollCall code={latest} cup={cup}/>
    }
    <div class="row">
      if @is_the_end and viewer.takes_part(race) {
        <button
          class="primary"
          on.click={
            next = await Server.lobby.race_again(race.code)
            router.push("/races/{next}")
          }
        >
          if race.has_rematch { "Join the rematch" } else { "Race again" }
        </button>
      }
      if not race.history.is_empty() {
        <button on.click={on.replay()}><Icon name={icons.play}/>"Watch the replay"</button>
      }
    </div>
    if race.cup is some(cup) { <Placings race={race} placings={cup.placings}/> }
  </section>
}

fn headline(race: RaceView) -> Text {
  winners = race.cars.filter(car => car.is_winner)
  match winners {
    [] => if race.history.size >= max_rounds { "Gridlock!" } else { "Race abandoned" }
    [only] => if only.is_mine { "You win!" } else { "{only.name} wins!" }
    else => "{words.listed(winners.map(car => car.name))} share the win!"
  }
}

fn explanation(race: RaceView) -> Text {
  rounds = race.history.size
  home = race.cars.filter(car => car.place is :home(_))
  if home.is_empty() {
    return if rounds >= max_rounds {
      "Nobody got home in {rounds} rounds."
    } else {
      "Every person has left the road."
    }
  }

  if home.size == 1 { return "First to the right exit, in {rounds} rounds." }
  if home.all(car => car.is_winner) {
    return "Home together in {rounds} rounds, and level on fibs."
  }

  "A photo finish in round {rounds}, won by the fewest fibs."
}
