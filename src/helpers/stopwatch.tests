// For a scene that has to act at an exact time, however long its calls have taken.
import server/scenarios { wait }

// Tells the time from when it was made.
pub data Stopwatch { started_ms: Int }

pub fn Stopwatch.new() -> Stopwatch { Stopwatch { started_ms: scenarios.now() } }

pub fn Stopwatch.wait_until(self, time: Duration) {
  wait(time - Duration.from_ms(scenarios.now() - @started_ms))
}
