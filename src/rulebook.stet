// The game's rules for a change to the tables. `State.rules` tests every change against them, and
// has each route prove that it passes.
import server/private_rows { Private }
import ../share/roundabout { Move }
import ./cup { Cup }
import ./fair_cup
import ./fair_moves
import ./fair_play
import ./fair_points
import ./race { Race, robot_owner }
import ./sealed_play
import ./state { State }

// Who may settle something, and that it then stays settled. Returns the first rule that's broken.
pub fn broken_lock(before: State, after: State, caller: Str) -> Literal? {
  hosts_own = after.races.all_changes(before.races, (_, old_race, new_race) => {
    now = new_race else return true
    was = old_race else return now.host_id == caller or now.first_of_cup is not none
    now.host_id == was.host_id and now.first_of_cup == was.first_of_cup
  })

  if not hosts_own {
    return "a race's host is whoever opened it or its cup, and neither changes"
  }

  host_starts = after.races.all_changes(before.races, (_, was, now) => {
    fair_play.start_is_allowed(was, now, caller)
  })

  if not host_starts { return "only the host starts the race, and not alone" }

  same_drivers =
    after.races.all_changes(before.races, (_, was, now) => fair_play.keeps_its_drivers(was, now))
  if not same_drivers { return "a race that has started keeps its drivers" }

  if not after.exit_rows().all_old_rows(before.exit_rows(), _ => false) {
    return "an exit never changes"
  }

  if not after.move_rows().all_old_rows(before.move_rows(), _ => false) {
    return "a sealed move never changes"
  }

  if not all_edits(before, after, fair_play.signals_stay_locked) {
    return "no signal changes once the choosing has begun"
  }

  if not all_edits(before, after, fair_play.result_stands) { return "a result never changes" }
  if not after.scores.all_old_rows(before.scores, _ => false) { return "points never change" }
  none
}

// The same for the other rules, which a route only has to keep if the saved races are sound.
pub fn broken_rule(before: State, after: State, caller: Str, time: Moment) -> Literal? {
  broken_for_drivers(before, after, caller, time)
    else broken_for_rounds(before, after)
    else broken_for_secrets(before, after, caller)
    else broken_for_cups(before, after, caller, time)
    else broken_for_points(before, after)
}

// What one person may do to another's car.
pub fn broken_for_drivers(before: State, after: State, caller: Str, time: Moment) -> Literal? {
  host_alone = after.races.all_changes(before.races, (_, was, now) => {
    fair_play.opens_with_host_alone(was, now)
  })

  if not host_alone { return "a race opens with nobody in it but its host" }

  host_calls_off = after.races.all_changes(before.races, (_, was, now) => {
    fair_play.call_off_is_allowed(was, now, caller)
  })

  if not host_calls_off { return "only the host calls a race off" }

  if not all_edits(before, after, (was, now) => fair_play.entries_are_allowed(was, now, caller)) {
    return "people enter themselves, and only the host removes others or adds robots"
  }

  if not all_edits(before, after, (was, now) => fair_play.drives_only_own_car(was, now, caller)) {
    return "nobody signals or chooses for another person"
  }

  if not all_edits(before, after, fair_play.cars_keep_their_looks) {
    return "from the start, a car keeps its name and its paint"
  }

  fair_removals = all_edits(before, after, (was, now) => {
    fair_play.removals_are_fair(was, now, fair_cup.field_of(before, was), caller, time)
  })

  if not fair_removals {
    return "nobody is retired by someone else, or towed but by one they hold up, after a warning"
  }

  fair_calls = all_edits(before, after, (was, now) => {
    fair_play.tow_call_is_fair(was, now, fair_cup.field_of(before, was), caller, time)
  })

  if not fair_calls {
    return "the tow truck is called by one who's kept waiting, and the call lasts for that turn"
  }

  if not all_edits(before, after, (was, now) => fair_play.clock_is_fair(was, now, time)) {
    return "the two minutes begin exactly when the drivers are asked to signal or to choose"
  }

  none
}

// How a round is played.
pub fn broken_for_rounds(before: State, after: State) -> Literal? {
  as_sealed = all_edits_by_code(before, after, (code, was, now) => {
    sealed_play.plays_sealed_moves(after, code, was, now)
  })

  if not as_sealed {
    return "a round is played only when every driver has sealed a move, and with those moves"
  }

  if not all_edits(before, after, fair_play.choices_stand) {
    return "a driver who has chosen stays so until the round is played"
  }

  if not all_edits(before, after, fair_play.round_begins_afresh) {
    return "a round begins with no person's signal, and nobody's choice"
  }

  if not all_edits(before, after, fair_play.fibs_add_up) {
    return "a move that differs from its signal costs a fib, and nothing else does"
  }

  own_exits = all_edits_by_code(before, after, (code, was, now) => {
    sealed_play.exits_are_judged_right(after, code, was, now)
  })

  if not own_exits { return "a driver gets home only by their own exit" }

  if not all_edits(before, after, fair_moves.cars_start_level) {
    return "every car starts on the outer lane, with both of its fibs"
  }

  if not all_edits(before, after, fair_moves.history_only_grows) {
    return "the history is never rewritten, and grows by one round at a time"
  }

  if not all_edits(before, after, fair_moves.cars_follow_history) {
    return "a car moves only when a round is played, and just as the history tells"
  }

  if not all_edits(before, after, fair_moves.stalls_are_right) {
    return "a car stalls exactly when it clashes or is blocked"
  }

  none
}

// Whose a new secret is, and when it may be made.
pub fn broken_for_secrets(before: State, after: State, caller: Str) -> Literal? {
  // A race's code is all that keeps strangers out of it.
  long_codes = after.races.all_changes(before.races, (code, was, now) => {
    was is not none or now is none or code.size >= 12
  })

  if not long_codes { return "a new race's code is too long to guess" }

  all_dealt = all_edits_by_code(before, after, (code, was, now) => {
    sealed_play.deals_every_car(after, code, was, now)
  })

  if not all_dealt { return "the start deals every car an exit" }

  exits_owned = after.exit_rows().all_changes(before.exit_rows(), ((code, seat), _, new_row) => {
    dealt = new_row else return true
    sealed_play.belongs_to_seat(after, code, seat, dealt.owner)
  })

  if not exits_owned { return "an exit belongs to the driver in its seat" }

  moves_owned = all_sealed(before, after, (code, _, seat, sealed) => {
    sealed_play.belongs_to_seat(after, code, seat, sealed.owner)
      and (sealed.owner == caller or sealed.owner == robot_owner)
  })

  if not moves_owned {
    return "a move belongs to the driver in its seat, and nobody seals one for another person"
  }

  in_turn = all_sealed(before, after, (code, round, seat, _) => {
    sealed_play.is_sealed_in_turn(before, after, code, round, seat)
  })

  none_missing = all_edits_by_code(before, after, (code, was, now) => {
    sealed_play.choices_are_sealed(after, code, was, now)
  })

  if not in_turn or not none_missing { return "a move is sealed exactly when its driver chooses" }

  playable = all_sealed(before, after, (code, _, seat, sealed) => {
    sealed_play.can_be_played(before, code, seat, sealed)
  })

  if not playable {
    return "no move is sealed that leaves the road, or is a third fib"
  }

  none
}

// How a cup is set up, and goes from race to race.
pub fn broken_for_cups(before: State, after: State, caller: Str, time: Moment) -> Literal? {
  host_picks = after.cups.all_changes(before.cups, (code, was, now) => {
    lobby = if before.races.has(code) { before.races.get(code) } else { after.races.get(code) }
    fair_cup.length_is_fair(code, was, now, lobby, caller)
  })

  if not host_picks {
    return "only the host picks a cup, and it's fixed at the start"
  }

  between_races = all_cup_edits(before, after, (code, was, now) => {
    now == was or fair_cup.is_open_to(before, code, was, caller)
  })

  if not between_races {
    return "a cup moves on only between its races, and only by its field"
  }

  if not all_cup_edits(
    before,
    after,
    (_, was, now) => fair_cup.roll_call_is_fair(was, now, caller, time),
  ) {
    return "people say Ready for themselves, for good, and the first of them starts the countdown"
  }

  one_by_one = all_cup_edits(before, after, (code, was, now) => {
    fair_cup.races_only_grow(before, after, code, was, now)
  })

  if not one_by_one {
    return "a cup keeps its races, and gains one new race at a time"
  }

  fair_entries = all_cup_edits(before, after, (code, was, now) => {
    fair_cup.entries_are_fair(before, after, code, was, now, caller, time)
  })

  if not fair_entries {
    return "a later race has those who are ready, and leaves nobody out until the countdown is over"
  }

  fair_ending = all_cup_edits(before, after, (code, was, now) => {
    fair_cup.ending_is_fair(before, code, was, now, caller, time)
  })

  if not fair_ending {
    return "a cup is ended early only by its one ready car, after the countdown"
  }

  afresh = after.races.all_changes(before.races, (code, old_race, new_race) => {
    (none, some(now)) = (old_race, new_race) else return true
    fair_cup.later_race_is_fair(before, after, code, now, time)
  })

  if not afresh {
    return "a later race is its cup's next, and starts as any race does"
  }

  none
}

// When a race's points are saved, and what they are.
pub fn broken_for_points(before: State, after: State) -> Literal? {
  earned = after.scores.all_changes(before.scores, (code, _, new_row) => {
    scores = new_row else return true
    race = after.races.get(code) else return false
    fair_points.is_due(after, code, race) and fair_points.are_right(after, code, race, scores)
  })

  if not earned {
    return "a car scores just what a cup's finished race gives it"
  }

  none_missing = all_edits_by_code(before, after, (code, was, now) => {
    was.stage() is :finished or not fair_points.is_due(after, code, now) or after.scores.has(code)
  })

  if not none_missing { return "a cup's race is scored as it ends" }
  none
}

// Tests each cup that a change has edited, unless that was to pick another length.
fn all_cup_edits(before: State, after: State, is_fair: fn(Str, Cup, Cup) -> Bool) -> Bool {
  after.cups.all_changes(before.cups, (code, old_cup, new_cup) => match (old_cup, new_cup) {
    (some(was), some(now)) if now.length == was.length => is_fair(code, was, now)
    else => true
  })
}

// Tests each race that a change has edited, and not those that it has added or removed.
fn all_edits(before: State, after: State, is_fair: fn(Race, Race) -> Bool) -> Bool {
  all_edits_by_code(before, after, (_, was, now) => is_fair(was, now))
}

fn all_edits_by_code(before: State, after: State, is_fair: fn(Str, Race, Race) -> Bool) -> Bool {
  after.races.all_changes(before.races, (code, old_race, new_race) => match (old_race, new_race) {
    (some(was), some(now)) => is_fair(code, was, now)
    else => true
  })
}

// Tests each move that a change has sealed, with its code, round and seat.
fn all_sealed(
  before: State,
  after: State,
  is_fair: fn(Str, Int, Int, Private<Move>) -> Bool,
) -> Bool {
  after.move_rows()
    .all_changes(before.move_rows(), ((code, round, seat), _, new_row) => match new_row {
      some(sealed) => is_fair(code, round, seat, sealed)
      none => true
    })
}
