// What a driver can do when a race has stopped moving, or when they have to go.
import icons { Icon }
import widgets/dialog
import ../../src/towing
import ../../src/watching { Car, RaceView }
import ./words

pub view TowTruck(race: RaceView) {
  live truck = Server.towing.truck(race.code)
  live slow_cars = race.cars.filter(car => is_holding_up(race, car))

  action tow(car: Car, round: Int) {
    skip if running

    question = "Tow {car.name} out of the race?"
    if await dialog.confirm(
      question,
      accept: "Tow them",
      decline: "Keep waiting",
      is_destructive: true,
    ) {
      await Server.towing.tow(race.code, round, car.paint)
    }
  }

  if @truck?.may_call == true {
    <div class="alert row">
      <span>"The race is waiting for {words.listed(@slow_cars.map(car => car.name))}."</span>
      <button class="small end" on.click={await Server.towing.call_truck(race.code, race.round)}>
        <Icon name={icons.truck}/>"Call the tow truck"
      </button>
    </div>
  }
  if @truck?.may_tow != true { return }
  for car in @slow_cars {
    <div class="alert warning row">
      <span>"{car.name} is holding up the traffic."</span>
      <button class="small end" aria-label="Tow {car.name}" on.click={tow(car, race.round)}>
        <Icon name={icons.truck}/>"Tow"
      </button>
    </div>
  }
}

fn is_holding_up(race: RaceView, car: Car) -> Bool {
  car.place is :on(_)
    and if race.stage is :choosing { not car.has_chosen } else { car.signal is none }
}

pub view RetireButton(code: Text) {
  action retire() {
    skip if running

    if await dialog.confirm(
      "Retire from this race?",
      detail: "You can keep watching, but you can’t rejoin.",
      accept: "Retire",
      decline: "Keep driving",
      is_destructive: true,
    ) {
      await Server.towing.retire(code)
    }
  }

  <button class="ghost" on.click={retire()}>"Retire from the race"</button>
}
