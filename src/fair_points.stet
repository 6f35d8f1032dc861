// What a cup's race has to give each car. rulebook.stet holds every change to these, and none of
// them calls the code that it checks. Only `State.rules` and claims may use those that open an
// exit.
import server/private_rows
import ../share/finish { Finish }
import ../share/roundabout { Exit }
import ../share/route
import ./race { Driver, Race }
import ./scoring { Score }
import ./state { State }

// Points that were saved any sooner would give the race's exits away.
pub fn is_due(db: State, code: Str, race: Race) -> Bool {
  race.stage() is :finished and db.cups.has(race.first_of_cup else Text(code))
}

pub fn are_right(db: State, code: Str, race: Race, scores: [Score]) -> Bool {
  add_up(race, scores) and every seat, score in scores {
    db.exit_rows().get((code, seat)) is some(dealt)
      and dealt.read(private_rows.read_as(dealt.owner)) is some(exit)
      and is_true_finish(race.drivers[seat], exit, score.finish)
  }
}

pub fn is_true_finish(driver: Driver, exit: Exit, finish: Finish) -> Bool {
  match finish {
    :home(fibs) => driver.place is :home(_) and fibs == driver.fibs_told
    :on_road(rounds, fibs) => {
      driver.place is :on(space)
        and rounds == route.rounds_to(exit, space)
        and fibs == driver.fibs_told
    }
    :out => driver.place is not :home(_) | :on(_)
  }
}

pub fn add_up(race: Race, scores: [Score]) -> Bool {
  scores.size == race.drivers.size and every seat, score in scores {
    score.paint == race.drivers[seat].paint
      and score.is_winner == race.is_winner(race.drivers[seat])
      and score.position == scores.count(other => is_ahead(other.finish, score.finish)) + 1
      and score.points
        == scores.count(other => is_ahead(score.finish, other.finish))
          + (if score.is_winner { 2 } else { 0 })
  }
}

pub fn is_ahead(one: Finish, other: Finish) -> Bool {
  match (one, other) {
    (:home(fibs), :home(their_fibs)) => fibs < their_fibs
    (:on_road(rounds, fibs), :on_road(their_rounds, their_fibs)) => {
      rounds < their_rounds or (rounds == their_rounds and fibs < their_fibs)
    }
    (:home(_), _) | (:on_road(_, _), :out) => true
    else => false
  }
}
