// What the server saves, and the rules that it follows. Rows are held in memory, and each change is
// synced to a log on disk before the reply is sent.
import server/members
import server/private_rows { Private }
import server/saved_state
import server/store
import ../share/roundabout { Exit, Move }
import ./fair_moves
import ./fair_play
import ./race { Race, robot_owner }
import ./roles { Role }
import ./sealed_play
import ./sound_race

// A form shows the message that follows each `where`.
pub type UserName = Text
  where not it.is_blank() and it.char_count() <= 100, "Enter a name of up to 100 characters."

pub data RaceIndexes { driver: store.Index<Text> }

pub RaceIndexes is store.Indexes<Text, Race> {
  fn add_keys(edit self, _code: Text, race: Race) {
    for driver in race.drivers {
      if driver.user_id is some(id) { @driver.add(id) }
    }
  }
}

pub type State {
  // By user id. Show these to others, and not email addresses.
  pub names: store.Table<Text, UserName> = store.Table(),
  pub races: store.Table<Text, Race, store.InMemory, RaceIndexes> = store.Table(),  // by code

  // By the race's code and the driver's seat.
  pub exits: store.Table<(Text, Int), Private<Exit>> = store.Table(),

  // By the race's code, the round and the driver's seat.
  pub moves: store.Table<(Text, Int, Int), Private<Move>> = store.Table(),
}

pub State is store.Tables

pub const database = saved_state.Database<State>.new()

// Users sign in with an email address that they've shown is theirs. Their session is in a cookie.
pub const store_options: saved_state.Options = saved_state.Options {
  members: members.Options {
    token_transport: :cookie,
    names: :confirmed_emails,
    // So that an admin who leaves can be removed by another. Any admin can then demote or disable
    // the rest, so say that in your README.
    top_role: Role.admin.rank(),
  },
}

pub State is saved_state.Stored {
  keeps_members = true
  keeps_jobs = true
  staff_role = Role.staff.rank()  // The lowest rank for an export that takes `Staff`.

  // This runs after every change, whichever mutation, job or sign-up made it. If a rule is broken,
  // nothing is saved. state.tests breaks each of them on purpose.
  fn rules(before: State, after: State, edit tx: saved_state.Tx) {
    State { names, races, exits, moves } = after

    only_own_name = names.all_changes(before.names, (member_id, _, _) => member_id == tx.user_id)
    tx.guard_rule(
      "only staff can set someone else's name",
      only_own_name or tx.role >= Role.staff.rank(),
    )

    hosts_own = races.all_new_values(before.races, race => race.host_id, id => id == tx.user_id)
      and all_edits(before, after, (was, now) => now.host_id == was.host_id)
    kept_hosts = tx.keeps_rule("a race's host is whoever opened it", hosts_own)
    proved require kept_hosts

    host_starts = races.all_changes(before.races, (_, was, now) => {
      fair_play.start_is_allowed(was, now, tx.user_id)
    })

    kept_starts = tx.keeps_rule("only the host starts the race, and not alone", host_starts)
    proved require kept_starts

    same_drivers =
      races.all_changes(before.races, (_, was, now) => fair_play.keeps_its_drivers(was, now))
    kept_drivers = tx.keeps_rule("a race that has started keeps its drivers", same_drivers)
    proved require kept_drivers

    same_exits = exits.all_old_rows(before.exits, _ => false)
    kept_exits = tx.keeps_rule("an exit never changes", same_exits)
    proved require kept_exits

    same_moves = moves.all_old_rows(before.moves, _ => false)
    kept_moves = tx.keeps_rule("a sealed move never changes", same_moves)
    proved require kept_moves

    same_signals = all_edits(before, after, fair_play.signals_stay_locked)
    kept_signals = tx.keeps_rule("no signal changes once the choosing has begun", same_signals)
    proved require kept_signals

    same_results = all_edits(before, after, fair_play.result_stands)
    kept_results = tx.keeps_rule("a result never changes", same_results)
    proved require kept_results

    guard_drivers(before, after, edit tx)
    guard_rounds(before, after, edit tx)
    guard_secrets(before, after, edit tx)
  }

  // These are also tested, as the server starts, on the races that an earlier release saved.
  fn invariants(before: State, after: State, edit checks: saved_state.Checks) {
    checks.guard_rule(
      "a race has at most six cars",
      all_saved(before, after, sound_race.has_at_most_six_cars),
    )
    checks.guard_rule("the host is a driver", all_saved(before, after, sound_race.host_drives))
    checks.guard_rule(
      "no two cars have the same driver or the same paint",
      all_saved(before, after, sound_race.drivers_differ),
    )
    checks.guard_rule(
      "nobody moves, signals, chooses or fibs before the start",
      all_saved(before, after, sound_race.nobody_jumps_the_start),
    )
    checks.guard_rule(
      "nobody chooses until the last signal is in",
      all_saved(before, after, sound_race.nobody_chooses_early),
    )
    checks.guard_rule(
      "a race that's under way waits for a person, and never for a robot",
      all_saved(before, after, sound_race.waits_only_for_people),
    )
  }
}

// What one person may do to another's car.
fn guard_drivers(before: State, after: State, edit tx: saved_state.Tx) {
  (caller, time) = (tx.user_id, tx.now)
  tx.guard_rule(
    "a race opens with nobody in it but its host",
    after.races.all_changes(
      before.races,
      (_, was, now) => fair_play.opens_with_host_alone(was, now),
    ),
  )
  tx.guard_rule(
    "only the host calls a race off",
    after.races.all_changes(before.races, (_, was, now) => {
      fair_play.call_off_is_allowed(was, now, caller)
    }),
  )
  tx.guard_rule(
    "people enter themselves, and only the host removes others or adds robots",
    all_edits(before, after, (was, now) => fair_play.entries_are_allowed(was, now, caller)),
  )
  tx.guard_rule(
    "nobody signals or chooses for another person",
    all_edits(before, after, (was, now) => fair_play.drives_only_own_car(was, now, caller)),
  )
  tx.guard_rule(
    "nobody is retired by someone else, or towed but by a driver they've held up for two minutes",
    all_edits(before, after, (was, now) => fair_play.removals_are_fair(was, now, caller, time)),
  )
  tx.guard_rule(
    "the two minutes begin exactly when the drivers are asked to signal or to choose",
    all_edits(before, after, (was, now) => fair_play.clock_is_fair(was, now, time)),
  )
}

// How a round is played.
fn guard_rounds(before: State, after: State, edit tx: saved_state.Tx) {
  tx.guard_rule(
    "a round is played only when every driver has sealed a move, and with those moves",
    all_edits_by_code(before, after, (code, was, now) => {
      sealed_play.plays_sealed_moves(after, code, was, now)
    }),
  )
  tx.guard_rule(
    "a driver who has chosen stays so until the round is played",
    all_edits(before, after, fair_play.choices_stand),
  )
  tx.guard_rule(
    "a round begins with no person's signal, and nobody's choice",
    all_edits(before, after, fair_play.round_begins_afresh),
  )
  tx.guard_rule(
    "a move that differs from its signal costs a fib, and nothing else does",
    all_edits(before, after, fair_play.fibs_add_up),
  )
  tx.guard_rule(
    "two cars are never on the same space",
    all_edits(before, after, (_, now) => fair_play.cars_are_apart(now)),
  )
  tx.guard_rule(
    "a driver gets home only by their own exit",
    after.races.all_changes(before.races, (code, _, now) => {
      sealed_play.exits_are_judged_right(after, code, now)
    }),
  )
  tx.guard_rule(
    "the history is never rewritten, and grows by one round at a time",
    all_edits(before, after, fair_moves.history_only_grows),
  )
  tx.guard_rule(
    "a car moves only when a round is played, and just as the history tells",
    all_edits(before, after, fair_moves.cars_follow_history),
  )
  tx.guard_rule(
    "a car stalls exactly when it clashes or is blocked",
    all_edits(before, after, fair_moves.stalls_are_right),
  )
}

// Whose a new secret is, and when it may be made.
fn guard_secrets(before: State, after: State, edit tx: saved_state.Tx) {
  caller = tx.user_id
  tx.guard_rule(
    "the start deals every car an exit",
    all_edits_by_code(before, after, (code, was, now) => {
      sealed_play.deals_every_car(after, code, was, now)
    }),
  )
  tx.guard_rule(
    "an exit belongs to the driver in its seat",
    after.exits.all_changes(before.exits, ((code, seat), _, new_row) => {
      dealt = new_row else return true
      sealed_play.belongs_to_seat(after, code, seat, dealt.owner)
    }),
  )
  tx.guard_rule(
    "a move belongs to the driver in its seat, and nobody seals one for another person",
    all_sealed(before, after, (code, _, seat, sealed) => {
      sealed_play.belongs_to_seat(after, code, seat, sealed.owner)
        and (sealed.owner == caller or sealed.owner == robot_owner)
    }),
  )
  tx.guard_rule(
    "a move is sealed exactly when its driver chooses",
    all_sealed(before, after, (code, round, seat, _) => {
      sealed_play.is_sealed_in_turn(before, after, code, round, seat)
    })
      and all_edits_by_code(before, after, (code, was, now) => {
        sealed_play.choices_are_sealed(after, code, was, now)
      }),
  )
  tx.guard_rule(
    "no move is sealed that leaves the road, or is a third fib",
    all_sealed(before, after, (code, _, seat, sealed) => {
      sealed_play.can_be_played(before, code, seat, sealed)
    }),
  )
}

// Tests each race that a change has edited, and not those that it has added or removed.
fn all_edits(before: State, after: State, is_fair: fn(Race, Race) -> Bool) -> Bool {
  all_edits_by_code(before, after, (_, was, now) => is_fair(was, now))
}

fn all_edits_by_code(before: State, after: State, is_fair: fn(Str, Race, Race) -> Bool) -> Bool {
  after.races.all_changes(before.races, (code, old_race, new_race) => match (old_race, new_race) {
    (some(was), some(now)) => is_fair(code, was, now)
    else => true
  })
}

// Tests each move that a change has sealed, with its code, round and seat.
fn all_sealed(
  before: State,
  after: State,
  is_fair: fn(Str, Int, Int, Private<Move>) -> Bool,
) -> Bool {
  after.moves.all_changes(before.moves, ((code, round, seat), _, new_row) => match new_row {
    some(sealed) => is_fair(code, round, seat, sealed)
    none => true
  })
}

// Tests each race that a change has added or edited.
fn all_saved(before: State, after: State, is_sound: fn(Race) -> Bool) -> Bool {
  after.races.all_changes(before.races, (_, _, new_race) => match new_race {
    some(now) => is_sound(now)
    none => true
  })
}
