// The lemmas behind `carry_on`'s claims. A race has the same name here and there at each step:
// - `was`, as it was saved before the call
// - `acted`, with what the caller did
// - `chosen` and `played`, just before and just after a round, if one is played
// - `answered`, once the robots have taken their last turns
// - `saved`, with its clock set
//
// A lemma knows only what it requires, so each one repeats the facts that it needs from those
// steps.
part of referee

import ../fair_moves
import ../race { Driver }

// What `carry_on` is given. `field` comes from `fair_cup.field_of`.
data Call { code: Text, user_id: Text, now: Moment, field: List<Driver>, was: Race, acted: Race }

spec fn Call.is_fair(self) -> Bool {
  is_sound(@was) and acts.is_fair_act(@was, @acted, @field, @user_id, @now)
}

// The round that a call has played.
data Round { chosen: Race, choices: List<Choice?>, played: Race }

// Either someone has yet to choose and only the robots have acted, or that round was played.
spec fn Call.leads_to(self, round: Round?, answered: Race) -> Bool {
  some(Round { choices, played, .. }) =
    round else return robots.have_taken_turns(@acted, answered) and not all_have_chosen(answered)

  @was.stage() is :choosing
    and all_have_chosen(@acted)
    and choices.size == @acted.drivers.size
    and (every seat in 0..choices.size {
      (choices[seat] is not none) == @acted.drivers[seat].is_racing()
    })
    and playing.is_played(@acted, choices, played)
    and robots.have_taken_turns(played, answered)
}

spec fn all_have_chosen(race: Race) -> Bool {
  race.stage() is :choosing
    and every driver in race.drivers { driver.has_chosen or not driver.is_racing() }
}

spec fn Call.with_clock(self, answered: Race) -> Race {
  if answered.stage() == @was.stage() {
    answered
  } else {
    Race { ..answered, stage_began: @now, tow_call: none }
  }
}

proof fn robots_can_follow(call: Call) {
  require call.is_fair()
  claim robots.robots_arent_last(call.acted)
}

// A round is never played in the change that brings its last signal.
proof fn robots_chose_earlier(call: Call, chosen: Race) {
  require call.is_fair()
  require robots.have_taken_turns(call.acted, chosen) and all_have_chosen(chosen)
  claim call.was.stage() is :choosing and chosen == call.acted
}

proof fn round_follows_the_secrets(call: Call, db: State, round: Round, answered: Race) {
  require call.is_fair() and call.leads_to(round, answered)
  require every seat in 0..round.choices.size {
    access.is_what_was_sealed(db, call.code, call.acted, seat, round.choices[seat])
  }

  claim sealed_play.plays_sealed_moves(db, call.code, call.was, answered)
  claim sealed_play.exits_are_judged_right(db, call.code, call.was, answered)
}

proof fn call_keeps_the_rules(call: Call, round: Round?, answered: Race, saved: Race) {
  require call.is_fair() and call.leads_to(round, answered) and saved == call.with_clock(answered)
  claim acts.keeps_the_rules(call.was, saved, call.field, call.user_id, call.now)
  claim tows_nobody(call.acted, saved)

  Call { user_id, now, field, was, acted, .. } = call
  if round is some(Round { played, .. }) {
    prove sound_race.cars_are_apart(acted)
    prove sound_race.cars_are_apart(played)
    prove every seat in 0..saved.drivers.size {
      saved.drivers[seat].place == played.drivers[seat].place
    }
  }

  // The prover doesn't find the first claim in one search, so it's given the rules one at a time.
  prove sound_race.host_drives(saved)
  prove sound_race.drivers_differ(saved)
  prove sound_race.signals_follow_the_road(saved)
  prove sound_race.nobody_chooses_early(saved)
  prove sound_race.waits_only_for_people(saved)
  prove sound_race.cars_are_apart(saved)
  prove fair_play.cars_keep_their_looks(was, saved)
  prove fair_play.entries_are_allowed(was, saved, user_id)
  prove fair_play.drives_only_own_car(was, saved, user_id)
  prove fair_play.removals_are_fair(was, saved, field, user_id, now)
  prove fair_play.clock_is_fair(was, saved, now)
  prove fair_play.choices_stand(was, saved)
  prove fair_play.round_begins_afresh(was, saved)
  prove fair_play.fibs_add_up(was, saved)
  prove fair_moves.history_only_grows(was, saved)
  prove fair_moves.cars_follow_history(was, saved)
  prove fair_moves.stalls_are_right(was, saved)
}

proof fn robots_seal_in_turn(call: Call, before: State, after: State, saved: Race) {
  require call.is_fair()
  require before.races.row(call.code) == call.was and after.races.row(call.code) == saved
  require robots.has_sealed(before, after, call.code, call.acted, call.acted.drivers.size)
  require sealed_play.choices_are_sealed(before, call.code, call.was, call.acted)
  require if saved.round() > call.was.round() {
    all_have_chosen(call.acted) and fair_play.round_begins_afresh(call.was, saved)
  } else {
    robots.have_taken_turns(call.acted, with_clock_of(call.acted, saved))
  }

  claim only_robots_have_sealed(before, after)
  claim sealed_play.choices_are_sealed(after, call.code, call.was, saved)
  claim fair_play.choices_stand(call.acted, saved)
}
