import ../../share/cars { Paint, Place }
import ../../src/watching { Car }

fn car(name: Str, place: Place, is_winner: Bool) -> Car {
  Car {
    paint: :red,
    name,
    plain_name: name,
    is_robot: false,
    is_host: false,
    is_mine: false,
    is_winner,
    place,
    signal: none,
    has_chosen: false,
    fibs_left: 0,
    exit: :zoo,
  }
}

fn told(rounds: Int, cars: List<Car>) -> Text {
  race = RaceView {
    code: "R",
    host_name: "Ann",
    length: :single,
    stage: :finished,
    round: rounds + 1,
    cars,
    history: List.filled(rounds, []),
    my_sealed_move: none,
    has_rematch: false,
    cup: none,
  }

  "{headline(race)} {explanation(race)}"
}

test "close finishes and gridlock are explained" {
  ann = car("Ann", :home(:zoo), true)
  expect told(9, [copy ann, car("Bo", :home(:zoo), false)])
    == "Ann wins! A photo finish in round 9, won by the fewest fibs."
  expect told(9, [copy ann, car("Bo", :home(:zoo), true)])
    == "Ann and Bo share the win! Home together in 9 rounds, and level on fibs."
  expect told(30, [ann]) == "Ann wins! First to the right exit, in 30 rounds."
  expect told(30, [car("Bo", :on(:inner(1)), false)]) == "Gridlock! Nobody got home in 30 rounds."
}
