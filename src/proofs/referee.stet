// The lemmas behind `carry_on`'s claims. Each follows a race from how it `was` saved, through what
// the caller has `acted`, to how it's saved `now`.
part of referee

import ../fair_moves
import ../race { Driver }

proof fn robots_can_follow(was: Race, acted: Race, field: [Driver], user_id: Str, time: Moment) {
  require is_sound(was) and acts.is_fair_act(was, acted, field, user_id, time)
  claim robots.robots_arent_last(acted)
}

proof fn waiting_keeps_the_rules(
  was: Race,
  acted: Race,
  ready: Race,
  now: Race,
  field: [Driver],
  user_id: Str,
  time: Moment,
) {
  require is_sound(was) and acts.is_fair_act(was, acted, field, user_id, time)
  require robots.have_taken_turns(acted, ready) and not all_have_chosen(ready)
  require now == with_clock(was, ready, time)
  claim acts.keeps_the_rules(was, now, field, user_id, time)
  claim tows_nobody(acted, now)

  prove sound_race.host_drives(now)
  prove sound_race.drivers_differ(now)
  prove sound_race.signals_follow_the_road(now)
  prove sound_race.nobody_chooses_early(now)
  prove sound_race.waits_only_for_people(now)
  prove sound_race.cars_are_apart(now)
  prove fair_play.cars_keep_their_looks(was, now)
  prove fair_play.entries_are_allowed(was, now, user_id)
  prove fair_play.drives_only_own_car(was, now, user_id)
  prove fair_play.removals_are_fair(was, now, field, user_id, time)
  prove fair_play.clock_is_fair(was, now, time)
  prove fair_play.choices_stand(was, now)
  prove fair_play.round_begins_afresh(was, now)
  prove fair_play.fibs_add_up(was, now)
  prove fair_moves.history_only_grows(was, now)
  prove fair_moves.cars_follow_history(was, now)
  prove fair_moves.stalls_are_right(was, now)
}

// A round is never played in the change that brings its last signal.
proof fn robots_chose_earlier(
  was: Race,
  acted: Race,
  ready: Race,
  field: [Driver],
  user_id: Str,
  time: Moment,
) {
  require is_sound(was) and acts.is_fair_act(was, acted, field, user_id, time)
  require robots.have_taken_turns(acted, ready) and all_have_chosen(ready)
  claim was.stage() is :choosing and ready == acted
}

spec fn all_have_chosen(race: Race) -> Bool {
  race.stage() is :choosing
    and every driver in race.drivers { driver.has_chosen or not driver.is_racing() }
}

spec fn with_clock(was: Race, race: Race, time: Moment) -> Race {
  if race.stage() == was.stage() {
    race
  } else {
    Race { ..race, stage_began: time, tow_call: none }
  }
}

proof fn playing_keeps_the_rules(
  was: Race,
  acted: Race,
  choices: [Choice?],
  played: Race,
  ready: Race,
  now: Race,
  field: [Driver],
  user_id: Str,
  time: Moment,
) {
  require is_sound(was) and acts.is_fair_act(was, acted, field, user_id, time)
  require was.stage() is :choosing and all_have_chosen(acted)
  require choices.size == acted.drivers.size
  require every seat in 0..choices.size {
    (choices[seat] is not none) == acted.drivers[seat].is_racing()
  }

  require playing.is_played(acted, choices, played) and robots.have_taken_turns(played, ready)
  require now == with_clock(was, ready, time)
  claim acts.keeps_the_rules(was, now, field, user_id, time)
  claim tows_nobody(acted, now)

  prove sound_race.cars_are_apart(acted)
  prove sound_race.cars_are_apart(played)
  prove every seat in 0..now.drivers.size { now.drivers[seat].place == played.drivers[seat].place }
  prove sound_race.host_drives(now)
  prove sound_race.drivers_differ(now)
  prove sound_race.signals_follow_the_road(now)
  prove sound_race.nobody_chooses_early(now)
  prove sound_race.waits_only_for_people(now)
  prove sound_race.cars_are_apart(now)
  prove fair_play.cars_keep_their_looks(was, now)
  prove fair_play.entries_are_allowed(was, now, user_id)
  prove fair_play.drives_only_own_car(was, now, user_id)
  prove fair_play.removals_are_fair(was, now, field, user_id, time)
  prove fair_play.clock_is_fair(was, now, time)
  prove fair_play.choices_stand(was, now)
  prove fair_play.round_begins_afresh(was, now)
  prove fair_play.fibs_add_up(was, now)
  prove fair_moves.history_only_grows(was, now)
  prove fair_moves.cars_follow_history(was, now)
  prove fair_moves.stalls_are_right(was, now)
}

proof fn playing_follows_the_secrets(
  db: State,
  code: Str,
  was: Race,
  acted: Race,
  choices: [Choice?],
  played: Race,
  ready: Race,
  field: [Driver],
  user_id: Str,
  time: Moment,
) {
  require acts.is_fair_act(was, acted, field, user_id, time)
    and was.has_started
    and all_have_chosen(acted)
  require playing.is_played(acted, choices, played) and robots.have_taken_turns(played, ready)
  require every seat in 0..choices.size {
    access.is_what_was_sealed(db, code, acted, seat, choices[seat])
  }

  claim sealed_play.plays_sealed_moves(db, code, was, ready)
  claim sealed_play.exits_are_judged_right(db, code, was, ready)
}

proof fn robots_seal_in_turn(
  before: State,
  after: State,
  code: Str,
  was: Race,
  acted: Race,
  now: Race,
  field: [Driver],
  user_id: Str,
  time: Moment,
) {
  require before.races.row(code) == was and is_sound(was)
  require acts.is_fair_act(was, acted, field, user_id, time)
  require robots.has_sealed(before, after, code, acted, acted.drivers.size)
  require sealed_play.choices_are_sealed(before, code, was, acted)
  require after.races.row(code) == now
  require if now.round() > was.round() {
    all_have_chosen(acted) and fair_play.round_begins_afresh(was, now)
  } else {
    robots.have_taken_turns(acted, with_clock_of(acted, now))
  }

  claim only_robots_have_sealed(before, after)
  claim sealed_play.choices_are_sealed(after, code, was, now)
  claim fair_play.choices_stand(acted, now)
}
