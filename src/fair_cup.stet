// How a cup may change. rulebook.stet holds every change to these, and none of them calls the code
// that it checks.
import ./cup { Cup }
import ./race { Race }

// `lobby` is the cup's first race, as it was before the change unless it's new.
pub fn length_is_fair(code: Str, was: Cup?, now: Cup?, lobby: Race?, user_id: Str) -> Bool {
  if was?.length == now?.length { return true }
  if lobby?.has_started != false or lobby?.host_id != user_id { return false }
  picked = now else return true
  picked.length is not :single and picked == Cup { length: picked.length, races: [code] }
}
