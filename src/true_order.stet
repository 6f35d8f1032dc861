// Proofs that a round's running order tells just how the cars stood after it. Nothing calls them.
import ../share/finish { Finish }
import ../share/roundabout { Exit }
import ../share/running_order { fibs_told, finish_after }
import ./fair_moves
import ./fair_play
import ./fair_points
import ./race { Race }
import ./sealed_play
import ./state { State }

// The running order compares cars just as the rulebook does for a cup's points.
pub proof fn cars_are_compared_as_in_a_cup(one: Finish, other: Finish) {
  claim (one.order() < other.order()) == fair_points.is_ahead(one, other)
}

// This follows one car through any change to a started race that the rulebook allows. A race starts
// with no history and no fibs, so the first claim carries the last `require` from change to change.
pub proof fn history_tells_how_a_car_stood(
  db: State,
  code: Str,
  was: Race,
  now: Race,
  seat: Int,
  exit: Exit,
) {
  require was.has_started and 0 <= seat < was.drivers.size
  require sealed_play.holds(db.exit_rows().row((code, seat)), exit)
  require fair_moves.history_only_grows(was, now)
    and fair_moves.cars_follow_history(was, now)
    and fair_play.fibs_add_up(was, now)
    and sealed_play.plays_sealed_moves(db, code, was, now)
    and sealed_play.exits_are_judged_right(db, code, was, now)
  require was.stage() is not :finished
  require fibs_told(was.history, seat) == was.drivers[seat].fibs_told

  claim fibs_told(now.history, seat) == now.drivers[seat].fibs_told
  claim if now.round() > was.round() {
    fair_points.is_true_finish(now.drivers[seat], exit, finish_after(now.history, seat, exit))
  }
}
