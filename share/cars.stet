// What the server and the page both know about cars.
import ./roundabout { Exit, Space }

// A race knows each of its cars by its paint, so it has room for as many as there are paints.
pub table Paint | color: Literal {
  red           | "#e5484d"
  blue          | "#3e8bff"
  white         | "#f1f3f5"
  green         | "#2fbf71"
  purple        | "#a472f0"
  pink          | "#ff8fc7"
}

pub const min_cars = 2
pub const max_cars = 6
pub const max_fibs = 2

pub type FibCount = Int where 0 <= it <= max_fibs

// A car is parked until the start, and is home once it has taken its own exit.
pub type Place = parked | on(Space) | home(Exit) | wrong_exit(Exit) | retired | towed

pub fn Place.space(self) -> Space? {
  if self is :on(space) { space } else { none }
}

expect Paint.all.size == max_cars
