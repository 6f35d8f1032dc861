// How a race may change. `State.rules` holds every change to these. Each is given the race as it
// was and as it's about to be saved, and none of them calls the code that it checks.
import ./race { Race }

// Anyone may add or remove themselves. Only the host may add a robot, or remove someone else.
pub fn entries_are_allowed(was: Race, now: Race, user_id: Str) -> Bool {
  is_host = user_id == was.host_id
  now.drivers.all(driver => {
    driver.user_id == user_id
      or (is_host and driver.is_robot())
      or was.drivers.any(other => other.user_id == driver.user_id and other.paint == driver.paint)
  })
    and was.drivers.all(driver => {
      driver.user_id == user_id
        or is_host
        or now.drivers.any(other => other.user_id == driver.user_id and other.paint == driver.paint)
    })
}
