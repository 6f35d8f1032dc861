// The part that whoever is looking has in a race or a cup.
import ../../src/cup_view { CupView }
import ../../src/watching { Car, RaceView }

pub fn my_car(race: RaceView) -> read Car? { race.cars.first_where(car => car.is_mine) }

// That's so even in a race that they're sitting out.
pub fn is_in_field(cup: CupView) -> Bool { cup.lines.any(line => line.is_mine) }

// Whether they have a car in this race, or are in its cup's field.
pub fn takes_part(race: RaceView) -> Bool {
  my_car(race) is not none or (race.cup is some(cup) and is_in_field(cup))
}

pub fn is_driving(race: RaceView) -> Bool {
  race.stage is not :finished and my_car(race)?.place is some(:on(_))
}
