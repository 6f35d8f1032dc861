// What a call may do to a race before it hands that to the referee, and what the referee promises
// in return. These are only for proofs. A new kind of call needs a case in `is_fair_act`.
import ./fair_moves
import ./fair_play
import ./race { Driver, Race }
import ./rulebook
import ./sound_race { all_have_signaled, is_awaited }
import ./state { State }

// What `State.rules` asks of every change. A mutation that calls the referee claims this itself,
// which is far quicker than leaving it to be proved there.
pub spec fn is_fair_change(before: State, after: State, user_id: Str, now: Moment) -> Bool {
  rulebook.broken_lock(before, after, user_id) is none
    and if before.is_valid() {
      after.is_valid() and rulebook.broken_rule(before, after, user_id, now) is none
    }
}

pub spec fn is_fair_act(
  was: Race,
  acted: Race,
  field: [Driver],
  user_id: Str,
  now: Moment,
) -> Bool {
  acted == Race { ..was, has_started: true, drivers: acted.drivers }
    and acted.drivers.size == was.drivers.size
    and if was.has_started {
      sound_race.is_under_way(was) and every seat in 0..was.drivers.size {
        is_fair_to_driver(was, was.drivers[seat], acted.drivers[seat], field, user_id, now)
      }
    } else {
      sound_race.cars_are_apart(acted) and every seat in 0..was.drivers.size {
        is_lined_up(was.drivers[seat], acted.drivers[seat])
      }
    }
}

pub spec fn is_lined_up(before: Driver, after: Driver) -> Bool {
  after.place is :on(:outer(_)) and after == Driver { ..before, place: after.place }
}

spec fn is_fair_to_driver(
  was: Race,
  before: Driver,
  after: Driver,
  field: [Driver],
  user_id: Str,
  now: Moment,
) -> Bool {
  if after == before { return true }
  if after == Driver { ..before, place: :towed } {
    return is_awaited(was, before)
      and fair_play.is_kept_waiting(was, field, user_id, now)
      and fair_play.has_given_warning(was, now)
  }

  if before.user_id != user_id or not before.is_racing() { return false }
  if after == Driver { ..before, place: :retired } { return true }
  if all_have_signaled(was) { return after == Driver { ..before, has_chosen: true } }
  after.signal is some(move)
    and before.can_steer(move)
    and after == Driver { ..before, signal: move }
}

// The rules that look only at the race, and not at its secrets.
pub spec fn keeps_the_rules(
  was: Race,
  saved: Race,
  field: [Driver],
  user_id: Str,
  now: Moment,
) -> Bool {
  sound_race.is_sound(saved)
    and fair_play.keeps_its_drivers(was, saved)
    and fair_play.cars_keep_their_looks(was, saved)
    and fair_play.entries_are_allowed(was, saved, user_id)
    and fair_play.drives_only_own_car(was, saved, user_id)
    and fair_play.removals_are_fair(was, saved, field, user_id, now)
    and fair_play.tow_call_is_fair(was, saved, field, user_id, now)
    and fair_play.clock_is_fair(was, saved, now)
    and fair_play.choices_stand(was, saved)
    and fair_play.round_begins_afresh(was, saved)
    and fair_play.fibs_add_up(was, saved)
    and fair_moves.cars_start_level(was, saved)
    and fair_moves.history_only_grows(was, saved)
    and fair_moves.cars_follow_history(was, saved)
    and fair_moves.stalls_are_right(was, saved)
}
