// What the server saves, and the rules that it follows. Rows are held in memory, and each change is
// synced to a log on disk before the reply is sent.
import server/members
import server/private_rows { Private }
import server/saved_state
import server/store
import ../share/roundabout { Exit, Move }
import ./cup { Cup }
import ./race { Race }
import ./roles { Role }
import ./rulebook
import ./scoring { Score }
import ./sound_race

// A form shows the message that follows each `where`.
pub type UserName = Text
  where not it.is_blank() and it.char_count() <= 100, "Enter a name of up to 100 characters."

pub data RaceIndexes { driver: store.Index<Text>, opened_by: store.Index<(Text, Moment)> }

pub RaceIndexes is store.Indexes<Text, Race> {
  fn add_keys(edit self, _code: Text, race: Race) {
    if not race.is_later_race() { @opened_by.add((race.host_id, race.opened)) }
    for driver in race.drivers {
      if driver.user_id is some(id) { @driver.add(id) }
    }
  }
}

pub type State {
  // By user id. Show these to others, and not email addresses.
  pub names: store.Table<Text, UserName> = store.Table(),
  pub races: store.Table<Text, Race, store.InMemory, RaceIndexes> = store.Table(),  // by code
  pub cups: store.Table<Text, Cup> = store.Table(),  // by the first race's code

  // What each of a cup's finished races gave its cars, by its code and then by seat.
  pub scores: store.Table<Text, List<Score>> = store.Table(),

  // By the race's code and the driver's seat.
  exits: store.Table<(Text, Int), Private<Exit>> = store.Table(),

  // By the race's code, the round and the driver's seat.
  moves: store.Table<(Text, Int, Int), Private<Move>> = store.Table(),
}

pub State is store.Tables

// Code that has two secret rows can tell whether they're equal, without opening either. So these
// tables are private, and main.stet lists who may read them.
pub fn State.exit_rows(self) -> read store.Table<(Text, Int), Private<Exit>> { @exits }
pub fn State.move_rows(self) -> read store.Table<(Text, Int, Int), Private<Move>> { @moves }

pub fn State.deal(edit self, code: Str, seat: Int, take exit: Private<Exit>) {
  @exits.insert((code, seat), exit)
}

pub fn State.seal(edit self, code: Str, round: Int, seat: Int, take move: Private<Move>) {
  @moves.insert((code, round, seat), move)
}

// These are for the proofs in secrecy.stet. The rules would refuse to save such a change.
pub fn State.swap_exit(edit self, key: (Text, Int), take exit: Private<Exit>) {
  claim identical(@exits.row(key), some(old exit))

  @exits.put(key, exit)
}

pub fn State.swap_move(edit self, key: (Text, Int, Int), take move: Private<Move>) {
  claim identical(@moves.row(key), some(old move))

  @moves.put(key, move)
}

// Races are kept for good, so without this one account could fill the server.
pub const max_races_a_day = 500

// A race that was called off takes no room, and isn't counted. Nor are a cup's later races.
pub fn State.races_opened_in_last_day(self, host_id: Str, now: Moment) -> Int {
  @races.all_by(it => it.opened_by).under(host_id).after((host_id, now - 24h)).count()
}

pub spec fn State.is_valid(self) -> Bool {
  every code: Text {
    if @races.row(code) is some(race) { sound_race.is_sound(race) }
  }
}

pub proof fn new_state_is_valid() { claim State {}.is_valid() }

pub const database = saved_state.Database<State>.new()

// Users sign in with an email address that they've shown is theirs. Their session is in a cookie.
pub const store_options: saved_state.Options = saved_state.Options {
  members: members.Options {
    token_transport: :cookie,
    names: :confirmed_emails,
    // So that an admin who leaves can be removed by another. Any admin can then demote or disable
    // the rest, so say that in your README.
    top_role: Role.admin.rank(),
  },
}

pub State is saved_state.Stored {
  keeps_members = true
  keeps_jobs = true
  staff_role = Role.staff.rank()  // The lowest rank for an export that takes `Staff`.

  // This runs after every change, whichever mutation, job or sign-up made it. If a rule is broken,
  // nothing is saved. state.tests and the rulebook's tests break each of them on purpose.
  fn rules(before: State, after: State, edit tx: saved_state.Tx) {
    State { names, races, cups: _, scores: _, exits: _, moves: _ } = after

    only_own_name = names.all_changes(before.names, (member_id, _, _) => member_id == tx.user_id)
    tx.guard_rule(
      "only staff can set someone else's name",
      only_own_name or tx.role >= Role.staff.rank(),
    )

    within_quota = races.all_new_values(
      before.races,
      race => (race.opened, race.is_later_race()),
      ((opened, is_later_race)) => {
        opened == tx.now
          and (is_later_race
            or after.races_opened_in_last_day(tx.user_id, opened) <= max_races_a_day)
      },
    )

    tx.guard_rule("each new race counts toward its host's limit for the day", within_quota)

    // The game's rules are in rulebook.stet.
    broken_lock = rulebook.broken_lock(before, after, tx.user_id)
    if broken_lock is some(rule) { tx.guard_rule(rule, false) }
    broken_rule = rulebook.broken_rule(before, after, tx.user_id, tx.now)
    if broken_rule is some(rule) { tx.guard_rule(rule, false) }

    // Every change has to prove that it breaks none of those, and none of the invariants below.
    if not tx.skips_proof {
      proved require broken_lock is none
      proved require if before.is_valid() { broken_rule is none }
      proved require if before.is_valid() { after.is_valid() }
    }
  }

  // These are also tested, as the server starts, on the races that an earlier release saved.
  fn invariants(before: State, after: State, edit checks: saved_state.Checks) {
    checks.guard_rule(
      "a race has at most six cars",
      all_saved(before, after, sound_race.has_at_most_six_cars),
    )
    checks.guard_rule("the host is a driver", all_saved(before, after, sound_race.host_drives))
    checks.guard_rule(
      "no two cars have the same driver or the same paint",
      all_saved(before, after, sound_race.drivers_differ),
    )
    checks.guard_rule(
      "nobody moves, signals, chooses or fibs before the start",
      all_saved(before, after, sound_race.nobody_jumps_the_start),
    )
    checks.guard_rule(
      "every signal follows the road",
      all_saved(before, after, sound_race.signals_follow_the_road),
    )
    checks.guard_rule(
      "nobody chooses until the last signal is in",
      all_saved(before, after, sound_race.nobody_chooses_early),
    )
    checks.guard_rule(
      "a race that's under way waits for a person, and never for a robot",
      all_saved(before, after, sound_race.waits_only_for_people),
    )
    checks.guard_rule(
      "two cars are never on the same space",
      all_saved(before, after, sound_race.cars_are_apart),
    )
    checks.guard_rule(
      "the tow truck is only called a minute or more into a turn",
      all_saved(before, after, sound_race.truck_is_not_called_early),
    )
    prove if before.is_valid() and checks.have_passed() {
      every code: Text {
        if after.races.row(code) is some(race) { sound_race.drivers_differ(race) }
      }
    }

    proved require if before.is_valid() and checks.have_passed() { after.is_valid() }
  }
}

// Tests each race that a change has added or edited.
fn all_saved(before: State, after: State, is_sound: fn(Race) -> Bool) -> Bool {
  after.races.all_changes(before.races, (_, _, new_race) => match new_race {
    some(now) => is_sound(now)
    none => true
  })
}
