// What the page tells a driver about each of their moves.
import ../../share/roundabout { Exit, Move }
import ../../share/route
import ../../share/traffic
import ../../src/watching { Car, RaceView }
import ./words

// Whether the server would take this as the driver's signal, or as their move, right now.
pub fn is_open(race: RaceView, car: Car, move: Move) -> Bool {
  if car.place.space()?.allows(move) != true { return false }
  match race.stage {
    :signaling => true
    :choosing => not car.has_chosen and (car.signal == move or car.fibs_left > 0)
    :lobby | :finished => false
  }
}

pub fn wrong_exit(car: Car, move: Move) -> Exit? {
  some(:exit(exit)) = (try car.place.space()).target(move) else return none
  if exit == car.exit { none } else { exit }
}

pub fn rounds_left(car: Car) -> Int? { route.rounds_to(try car.exit, try car.place.space()) }

// How the move compares with the quickest way home.
pub fn verdict(car: Car, move: Move) -> Text {
  (some(exit), some(space)) = (car.exit, car.place.space()) else return ""
  if not space.allows(move) { return "No road" }
  after = route.rounds_after(move, exit, space) else return "Wrong exit"
  if after == 0 { return "Your exit!" }
  lost = after + 1 - route.rounds_to(exit, space)
  if lost == 0 { "On course" } else { "Loses {lost.with_noun("round", "rounds")}" }
}

pub fn forecast(race: RaceView, move: Move) -> Text {
  seat = race.cars.find_where(car => car.is_mine) else return ""
  plans = race.cars.map(car => {
    traffic.plan(try car.place.space(), if car.is_mine { move } else { try car.signal })
  })

  var rivals = List<Text>()
  for other, car in race.cars {
    if other != seat and plans[other]?.to == plans[seat]?.to { rivals.push(car.name) }
  }

  match traffic.outcomes(plans)[seat] {
    :moved => "By the signals, your way is clear."
    :clashed => "By the signals, you’ll clash with {words.listed(rivals)}."
    :blocked => "By the signals, a stalled car will block you."
  }
}
