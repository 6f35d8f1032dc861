// What's beside the roundabout until the race starts.
import browser
import calls
import icons { Icon }
import page { Clipboard }
import router
import widgets/dialog
import widgets/toasts
import ../../share/cars { max_cars, min_cars }
import ../../share/lengths { Length }
import ../../src/lobby { Entrant }
import ../../src/starting
import ../../src/watching { Car, RaceView }
import ./car_art { CarIcon }

pub view LobbyPanel(race: RaceView) {
  live is_host = race.cars.any(car => car.is_mine and car.is_host)

  <Invitation code={race.code}/>
  <section class="card stack">
    <h2>"On the grid " <small class="muted">"{race.cars.size} of {max_cars}"</small></h2>
    <ul class="list entries" tabindex="-1">
      for car in race.cars {
        <EntryRow code={race.code} car={car} may_remove={@is_host and not car.is_host}/>
      }
    </ul>
    if @is_host {
      <LengthPicker race={race}/>
      <HostButtons race={race}/>
    } else {
      <p class="length" role="status"><Icon name={icons.trophy}/>{race.length.title}</p>
      <GuestButtons race={race}/>
    }
  </section>
}

view Invitation(code: Text) {
  action copy_link() {
    skip if running

    if await Clipboard.write("{window.origin}/races/{code}") {
      toasts.show("The link has been copied.", kind: :success)
    } else {
      toasts.show("The link couldn’t be copied. Share this page’s address.", kind: :warning)
    }
  }

  <section class="card stack">
    <p class="muted">"Give your friends this code, or send them the link."</p>
    <div class="row">
      <strong class="plate">{in_fours(code)}</strong>
      <button class="end" on.click={copy_link()}><Icon name={icons.link}/>"Copy link"</button>
    </div>
  </section>
}

// That's easier to read out, and `watching.find` ignores the spaces.
fn in_fours(code: Str) -> Text {
  code.bytes.chunks(4).map(group => group.utf8_lossy()).join(" ")
}

expect in_fours("BCDFGHJKMNPQ") == "BCDF GHJK MNPQ"

view EntryRow(code: Text, car: Car, may_remove: Bool) {
  live decision = calls.deciding_on(Entrant { paint: car.paint, name: car.plain_name })

  <li>
    <CarIcon paint={car.paint}/>
    <div class="name">{car.name}</div>
    if car.is_mine { <span class="badge primary">"You"</span> }
    if car.is_host { <span class="badge">"Host"</span> }
    if car.is_robot { <span class="badge">"Robot"</span> }
    if may_remove {
      <button
        class="ghost icon small"
        aria-label="Remove {car.name}"
        on.click={await Server.lobby.remove(code, @decision.seen)}
      >
        <Icon name={icons.x}/>
      </button>
    }
  </li>
}

view LengthPicker(race: RaceView) {
  <div class="segmented" role="group" aria-label="How many races">
    for length in Length.all key length {
      <button
        aria-pressed={length == race.length}
        on.click={await Server.lobby.set_length(race.code, length)}
      >
        {length.title}
      </button>
    }
  </div>
}

view HostButtons(race: RaceView) {
  action call_off() {
    skip if running

    if await dialog.confirm(
      "Call off this race?",
      accept: "Call it off",
      decline: "Keep it",
      is_destructive: true,
    ) {
      await Server.lobby.call_off(race.code)
      router.replace("/")
    }
  }

  if race.cars.size < min_cars {
    <p class="muted">
      "You need someone to race. It’s best with four or more, and robots can fill the gaps."
    </p>
  }
  <button
    class="primary"
    disabled={race.cars.size < min_cars}
    on.click={await Server.starting.start(race.code)}
  >
    <Icon name={icons.flag}/>"Start the race"
  </button>
  <div class="row">
    <button
      disabled={race.cars.size == max_cars}
      on.click={await Server.lobby.add_robot(race.code)}
    >
      <Icon name={icons.bot}/>"Add a robot"
    </button>
    <button class="ghost end" on.click={call_off()}>"Call off"</button>
  </div>
}

view GuestButtons(race: RaceView) {
  if race.cars.any(car => car.is_mine) {
    <div class="row">
      <p role="status">"Waiting for {race.host_name} to start the race."</p>
      <button class="ghost end" on.click={await Server.lobby.leave(race.code)}>"Leave"</button>
    </div>
  } else if race.cars.size < max_cars {
    <button class="primary" on.click={await Server.lobby.join(race.code)}>"Join this race"</button>
  } else {
    <p role="status">"This race is full, but you can stay and watch."</p>
  }
}
