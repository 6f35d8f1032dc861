// The first screen, where someone hosts a race, finds a friend's, or goes back to one of theirs.
import icons { Icon }
import router
import extra/data_table
import widgets/relative_time { RelativeTime }
import ../../src/garage { ListedRace, Standing }
import ../../src/lobby
import ../../src/watching
import ./car_art { CarIcon }
import ./layout { Shell }
import ./poster { Pitch, Poster }
import ./words

view HomeScreen() at "/" in Shell {
  live races = await Server.garage.my_races()
  live standings = await Server.garage.standings()

  <main class="flow">
    <div class="hero">
      <div class="stack"><Pitch/><WaysIn/></div>
      <div class="wide-only"><Poster/></div>
    </div>
    <div class="columns">
      <section>
        <h2>"Your races"</h2>
        if @races.is_empty() {
          <p class="empty">"The races that you host or join will be here."</p>
        }
        <ul class="list races">
          for race in @races { <RaceRow race={race}/> }
        </ul>
      </section>
      <section><h2>"You and your rivals"</h2><Standings standings={@standings}/></section>
    </div>
  </main>
}

view WaysIn() {
  fn go_to(code: Str) { router.push("/races/{code}") }

  <button class="primary host" on.click={go_to(await Server.lobby.host())}>
    <Icon name={icons.flag}/>"Host a race"
  </button>
  <form class="row" on.submit={go_to(await Server.watching.find(form))}>
    <div>
      <input
        name="code"
        aria-label="Race code"
        placeholder="Or enter a friend’s code"
        required
        autocomplete="off"
        autocapitalize="characters"
        data-never-store=""
      />
    </div>
    <button>"Find race"</button>
  </form>
}

view RaceRow(race: ListedRace) {
  <li>
    <CarIcon paint={race.my_paint}/>
    <div class="title">
      <a href="/races/{race.code}">{words.title(race.host_name, race.length)}</a>
      <small>
        if race.length is not :single and race.stage is not :lobby and not race.is_over {
          "Race {race.number} of {race.length.races} · "
        }
        "{race.car_count.with_noun("car", "cars")} · "
        <RelativeTime at={race.time} is_past={true}/>
      </small>
    </div>
    <span class="badge" class.warning={race.is_my_turn}>{progress(race)}</span>
  </li>
}

fn progress(race: ListedRace) -> Text {
  match race.stage {
    :lobby => "On the grid"
    _ if race.is_my_turn => "Your turn"
    :finished if not race.is_over => "Between races"
    :finished if race.winners.is_empty() => "No winner"
    :finished => "Won by {words.listed(race.winners)}"
    else => "Round {race.round}"
  }
}

view Standings(standings: List<Standing>) {
  live columns = [
    data_table.column("name", "Driver", cell_class: "wrap"),
    data_table.column("wins", "Wins"),
    data_table.column("cups", "Cups"),
    data_table.column("races", "Races"),
    data_table.column("fibs", "Fibs"),
  ]
  live table = data_table.table(
    standings,
    row => "{row.number}",
    @columns,
    default_sort: "-wins",
    is_paged: false,
  )

  if standings.is_empty() {
    <p class="empty">"Finish a race to see who wins most, and who fibs most."</p>
  } else {
    <data_table.Table
      table={@table}
      label="Standings"
      cards={false}
      class="standings"
      style.max-height="26rem"
    />
  }
}
