// What happens when a race has stopped moving, or when a driver has to go.
import icons { Icon }
import widgets/dialog
import ../../src/towing { Countdown }
import ../../src/watching { Car, RaceView }
import ./warning { Warning }
import ./words

pub view TowTruck(race: RaceView) {
  live truck = Server.towing.truck(race.code)
  live slow_cars = race.cars.filter(car => is_holding_up(race, car))

  action tow(car: Car, round: Int) {
    skip if running

    question = "Tow {car.name} out of the race?"
    if await dialog.confirm(
      question,
      accept: "Tow them",
      decline: "Keep waiting",
      is_destructive: true,
    ) {
      await Server.towing.tow(race.code, round, car.paint)
    }
  }

  if @truck?.countdown is some(countdown) {
    <TowWarning race={race} countdown={countdown}/>
  } else if @truck?.may_call == true {
    <div class="alert row">
      <span>"The race is waiting for {words.listed(@slow_cars.map(car => car.name))}."</span>
      <button class="small end" on.click={await Server.towing.call_truck(race.code, race.round)}>
        <Icon name={icons.truck}/>"Call the tow truck"
      </button>
    </div>
  }
  if @truck?.may_tow != true { return }
  for car in @slow_cars {
    <div class="alert warning row">
      <span>"{car.name} is holding up the traffic."</span>
      <button class="small end" aria-label="Tow {car.name}" on.click={tow(car, race.round)}>
        <Icon name={icons.truck}/>"Tow"
      </button>
    </div>
  }
}

// For a driver who is looking at an earlier race of their cup. `code` is its latest. If it
// `is_short`, the caller's name is cut to fit.
pub view DistantTruck(code: Text, is_short: Bool) {
  live truck = Server.towing.truck(code)
  live latest = Server.watching.show(code)

  (some(countdown), some(race)) = (@truck?.countdown, @latest) else return

  if is_waiting_for_me(race) {
    <TowWarning race={race} countdown={countdown} has_link is_short={is_short}/>
  }
}

view TowWarning(
  race: RaceView,
  countdown: Countdown,
  has_link: Bool = false,
  is_short: Bool = false,
) {
  live is_for_me = is_waiting_for_me(race)

  // Someone who is sitting the race out is only in the cup's table.
  live caller = race.cars.first_where(car => car.paint == countdown.caller)?.name
    else race.cup?.lines.first_where(line => line.paint == countdown.caller)?.name
    else panic("the caller is in the race or its cup")

  <Warning
    seconds={countdown.seconds_left}
    when_over="It’s here"
    reminder={if @is_for_me { "Take your turn now, or you’ll be towed." } else { none }}
    class="tow-warning"
    class.danger={@is_for_me}
    class.warning={not @is_for_me}
  >
    <Icon name={icons.truck}/>
    <p role="alert">
      if @is_for_me { <strong>"You’re about to be towed!"</strong> }
      <span class="caller" class.short={is_short}>"{@caller} called the tow truck."</span>
      if @is_for_me {
        <span>
          if race.stage is :choosing { "Seal your move to stay in." } else { "Signal to stay in." }
        </span>
      }
    </p>
    view answer() {
      if has_link and race.cup is some(cup) {
        <a class="button small" href="/races/{race.code}">"Go to race {cup.number}"</a>
      }
    }
  </Warning>
}

fn is_waiting_for_me(race: RaceView) -> Bool {
  race.cars.any(car => car.is_mine and is_holding_up(race, car))
}

fn is_holding_up(race: RaceView, car: Car) -> Bool {
  car.place is :on(_)
    and if race.stage is :choosing { not car.has_chosen } else { car.signal is none }
}

pub view RetireButton(code: Text) {
  action retire() {
    skip if running

    if await dialog.confirm(
      "Retire from this race?",
      detail: "You can keep watching, but you can’t rejoin.",
      accept: "Retire",
      decline: "Keep driving",
      is_destructive: true,
    ) {
      await Server.towing.retire(code)
    }
  }

  <button class="ghost" on.click={retire()}>"Retire from the race"</button>
}
