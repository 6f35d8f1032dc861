// Moves a race on, after a driver has done something.
part proofs/referee

import server/backend { User }
import ./access
import ./acts
import ./fair_cup
import ./fair_play
import ./fair_points
import ./playing { Choice }
import ./race { Race, robot_owner }
import ./robots
import ./scoring
import ./sealed_play
import ./sound_race { is_sound }
import ./state { State }

// Has the robots take their turns, plays the round if nobody is left to choose, and saves the race,
// with its points if that ends it. `user` is the caller, whom only the claims need.
pub fn carry_on(user: User, edit db: State, code: Str, take race: Race, now: Moment) {
  spec acted = old race
  proved require if db.is_valid() and db.races.row(code) is some(was) {
    acts.is_fair_act(was, race, fair_cup.field_of(db, was), user.id, now)
      and sealed_play.choices_are_sealed(db, code, was, race)
  }

  claim db.races.differs_only_at(old db.races, code)
  claim if succeeds and old db.is_valid() {
    (old db.races.row(code), db.races.row(code)) is (some(was), some(saved))
      and acts.keeps_the_rules(was, saved, fair_cup.field_of(old db, was), user.id, now)
      and sealed_play.plays_sealed_moves(db, code, was, saved)
      and sealed_play.exits_are_judged_right(db, code, was, saved)
      and sealed_play.choices_are_sealed(db, code, was, saved)
      and fair_play.choices_stand(acted, saved)
      and (saved.round() == was.round() or was.stage() is :choosing)
      and tows_nobody(acted, saved)
  }

  claim if succeeds {
    db.races.row(code) is some(saved)
      and saved.host_id == acted.host_id
      and saved.first_of_cup == acted.first_of_cup
      and fair_play.keeps_its_drivers(acted, saved)
      and fair_play.signals_stay_locked(acted, saved)
  }

  // Unless a round is played, only the robots, the clock and the call for the truck change.
  claim if succeeds and old db.is_valid() and db.races.row(code) is some(saved) {
    saved.round() > acted.round() or robots.have_taken_turns(acted, with_clock_of(acted, saved))
  }

  // Those two change only with the stage.
  claim if succeeds and (old db.races.row(code), db.races.row(code)) is (some(was), some(saved)) {
    saved.stage() != was.stage() or saved == with_clock_of(acted, saved)
  }

  claim if succeeds { is_scored(old db, db, code) }
  claim robots.keeps_old_moves(old db, db)
  claim if succeeds and old db.is_valid() { only_robots_have_sealed(old db, db) }

  // The `spec` lines never run. They keep the race as it was at each step, for the proof below.
  was = access.race(db, code)
  robots.take_turns(edit db, code, edit race)
  db.races.put(code, race)  // `unseal` goes only by what's saved.
  spec var played_round: Round? = none
  if access.unseal(db, code) is some(choices) {
    spec chosen = race
    playing.play_round(edit race, choices)
    spec played_round = Round { chosen, choices, played: race }
    robots.take_turns(edit db, code, edit race)
  }

  spec answered = race
  if race.stage() != was.stage() {
    race.stage_began = now
    race.tow_call = none
  }

  spec saved = race
  db.races.put(code, race)
  save_scores(edit db, code)

  proof if old db.is_valid() {
    call = Call { code, user_id: user.id, now, field: fair_cup.field_of(old db, was), was, acted }
    robots_can_follow(call)
    if played_round is some(round) {
      robots_chose_earlier(call, round.chosen)
      prove robots.robots_arent_last(round.played) and round.played.stage() is not :choosing
      round_follows_the_secrets(call, db, round, answered)
    } else {
      prove sealed_play.exits_are_judged_right(db, code, was, answered)
    }

    call_keeps_the_rules(call, played_round, answered, saved)
    robots_seal_in_turn(call, old db, db, saved)
  }
}

// Does nothing unless this is a cup's race, and it's over.
fn save_scores(edit db: State, code: Str) {
  claim if succeeds { is_scored(old db, db, code) }

  race = access.race(db, code)
  if race.stage() is not :finished or not access.is_in_cup(db, code) { return }
  exits = List.filled_by(race.drivers.size, seat => {
    access.exit_after_finish(db, code, seat) else panic("the race is over")
  })

  db.scores.insert(code, scoring.scores(race, exits))
}

// This race has been given its points if they're due, and no other points have changed.
pub spec fn is_scored(before: State, after: State, code: Str) -> Bool {
  race = after.races.row(code) else return false
  if not fair_points.is_due(after, code, race) { return identical(after.scores, before.scores) }
  after.scores.differs_only_at(before.scores, code)
    and before.scores.row(code) is none
    and after.scores.row(code) is some(scores)
    and fair_points.are_right(after, code, race, scores)
}

pub spec fn with_clock_of(other: Race, race: Race) -> Race {
  Race { ..race, stage_began: other.stage_began, tow_call: other.tow_call }
}

pub spec fn tows_nobody(acted: Race, saved: Race) -> Bool {
  every seat, driver in acted.drivers {
    (saved.drivers.get(seat)?.place == :towed) == (driver.place is :towed)
  }
}

// Each move that's new is a robot's own, sealed in its turn, and one that it may play.
pub spec fn only_robots_have_sealed(before: State, after: State) -> Bool {
  every key: (Text, Int, Int) {
    if before.move_rows().row(key) is none and after.move_rows().row(key) is some(sealed) {
      sealed.owner == robot_owner
        and sealed_play.belongs_to_seat(after, key.0, key.2, robot_owner)
        and sealed_play.is_sealed_in_turn(before, after, key.0, key.1, key.2)
        and sealed_play.can_be_played(before, key.0, key.2, sealed)
    }
  }
}
