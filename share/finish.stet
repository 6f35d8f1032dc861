// How cars are placed, in a cup's result and in a round's running order.
import ./cars { FibCount }

// How a car stood when its race ended, or would have if it had ended then.
pub type Finish = home(fibs: FibCount) | on_road(rounds: Int, fibs: FibCount) | out

// A lower one is placed ahead.
pub fn Finish.order(self) -> (Int, Int, Int) {
  match self {
    :home(fibs) => (1, 0, fibs)
    :on_road(rounds, fibs) => (2, rounds, fibs)
    :out => (3, 0, 0)
  }
}

// It counts from 1, and cars that are level have the same one.
pub fn Finish.position_among(self, finishes: [Finish]) -> Int {
  finishes.count(other => other.order() < @order()) + 1
}
