// The game as NOTES.md tells it, written plainly and without the server's code, and a test that the
// server plays the same one. The proofs would allow a server that refused everything. This doesn't.
import random
import server/scenarios { TestClient, wait }
import ../share/cars { Paint, Place }
import ../share/roundabout { Exit, Move }
import ../share/route
import ../share/running_order
import ../share/stages { Stage }
import ./account { joined }
import ./driving
import ./helpers/cups { start_with_just }
import ./helpers/races { all_retire, my_car, started }
import ./main { play }
import ./towing
import ./watching

// One who is sitting out a cup's race stays parked, and comes after those who drive.
data Player { place: Place, exit: Exit, signal: Move? = none, move: Move? = none, fibs: Int = 0 }

data Game {
  players: List<Player>,
  round: Int = 1,
  waited: Duration = 0s,
  warned: Duration? = none,       // how long ago the truck was called, while that call stands
  past: List<List<Player>> = [],  // the drivers, just after each round
}

type Act = signal(Move) | choose(Move) | retire | call_truck | tow(seat: Int)

fn Game.stage(self) -> Stage {
  racing = @players.filter(player => player.place is :on(_))
  is_won = @players.any(player => player.place is :home(_))
  if is_won or racing.is_empty() or @round > 30 { return :finished }
  if racing.all(player => player.signal is not none) { :choosing } else { :signaling }
}

fn Game.awaits(self, seat: Int) -> Bool {
  player = @players[seat]
  answer = if @stage() is :signaling { player.signal } else { player.move }
  player.place is :on(_) and answer is none
}

fn Game.has_won(self, player: Player) -> Bool {
  finishers = @players.filter(other => other.place is :home(_))
  player.place is :home(_) and finishers.map(other => other.fibs).min() == player.fibs
}

// Where the move would take this player, on a clear road.
fn Player.destination(self, move: Move) -> Place? {
  match (@place, move) {
    (:on(:inner(n)), :stay) => Place.on(:inner((n + 1) % 8))
    (:on(:inner(n)), :move_out) => Place.on(:outer((2 * n + 2) % 16))
    (:on(:outer(n)), :stay) => Place.on(:outer((n + 1) % 16))
    (:on(:outer(n)), :move_in) => Place.on(:inner((n + 1) / 2 % 8))
    (:on(:outer(n)), :move_out) if n == 2 * Int(@exit) => Place.home(@exit)
    (:on(:outer(n)), :move_out) if n % 2 == 0 => Place.wrong_exit(Exit.all[n / 2])
    else => none
  }
}

fn Game.allows(self, seat: Int, act: Act) -> Bool {
  me = @players[seat]
  if @stage() is :finished { return false }
  if me.place is not :on(_) and act is not :call_truck | :tow(_) { return false }
  match act {
    :signal(move) => @stage() is :signaling and me.destination(move) is not none
    :choose(move) => {
      is_affordable = me.signal == move or me.fibs < 2
      @stage() is :choosing and @awaits(seat) and me.destination(move) is not none and is_affordable
    }
    :retire => true
    :call_truck => not @awaits(seat) and @waited >= 1m
    :tow(slow) => @awaits(slow) and not @awaits(seat) and @warned is some(time) and time >= 1m
  }
}

fn Game.apply(edit self, seat: Int, act: Act) {
  earlier = @stage()
  match act {
    :signal(move) => @players[seat].signal = move
    :choose(move) => @players[seat].move = move
    :retire => @players[seat].place = :retired
    :call_truck => @warned = @warned else 0s
    :tow(slow) => @players[slow].place = :towed
  }

  all_have_chosen = @players.all(player => player.place is not :on(_) or player.move is not none)
  if @stage() is :choosing and all_have_chosen { @play_round() }
  if @stage() != earlier {
    @waited = 0s
    @warned = none
  }
}

fn Game.pass(edit self, time: Duration) {
  @waited += time
  @warned = if @warned is some(so_far) and so_far + time < 3m { so_far + time } else { none }
}

// Moves every car, and then sends back any that share a space, until none do.
fn Game.play_round(edit self) {
  var ends = @players.map(player => player.destination(player.move else :stay) else player.place)
  for _ in @players {
    ends = List.filled_by(ends.size, seat => {
      is_shared = ends[seat] is :on(_) and ends.count(end => end == ends[seat]) > 1
      if is_shared { @players[seat].place } else { ends[seat] }
    })
  }

  for seat, edit player in @players {
    if player.place is :on(_) and player.move != player.signal { player.fibs += 1 }
    player = Player { place: ends[seat], exit: player.exit, fibs: player.fibs }
  }

  @past.push(@players.filter(player => player.place is not :parked))
  @round += 1
}

fn Game.expect_shown(self, viewer: TestClient, code: Str, my_seat: Int) {
  seen = viewer.send(Server.watching.show(code))
  expect (seen.stage, seen.round, seen.my_sealed_move) == (@stage(), @round, @players[my_seat].move)
  for seat, player in @players {
    if player.place is :parked { continue }
    car = seen.cars[seat]
    expect (car.place, car.signal, car.fibs_left) == (player.place, player.signal, 2 - player.fibs)
    expect (car.has_chosen, car.is_winner) == (player.move is not none, @has_won(player))
    expect car.exit
      == if seat == my_seat or @stage() is :finished { some(player.exit) } else { none }
  }

  if @stage() is :finished { @expect_orders(seen) }

  truck = viewer.send(Server.towing.truck(code))
  expect (truck.countdown is none) == (@warned is none)
  expect truck.may_call == (@warned is none and @allows(my_seat, :call_truck))
  expect truck.may_tow == any slow in 0..@players.size { @allows(my_seat, :tow(slow)) }
}

fn Player.to_go(self) -> Int {
  match @place {
    :home(_) => 0
    :on(space) => route.rounds_to(@exit, space)
    else => 99
  }
}

fn Player.is_ahead_of(self, other: Player) -> Bool {
  if @place is not :home(_) | :on(_) { return false }
  @to_go() < other.to_go() or (@to_go() == other.to_go() and @fibs < other.fibs)
}

// The orders that the page works out from what it's sent are those that the players stood in.
fn Game.expect_orders(self, seen: watching.RaceView) {
  for i, players in @past {
    order = running_order.after(seen.history[..i + 1], seen.cars.map(car => car.exit else never))
    expect order.size == players.size
    for runner in order {
      player = players[runner.seat]
      expect runner.position == 1 + players.count(other => other.is_ahead_of(player))
      expect player.to_go() == match runner.finish {
        :home(_) => 0
        :on_road(rounds, _) => rounds
        :out => 99
      }
    }
  }
}

// Mostly the quickest way home, so that races are won as well as abandoned.
fn Player.pick_act(self, roll: Int, any_move: Move, any_seat: Int) -> Act {
  quickest = if @place is :on(space) { route.sensible_moves(@exit, space)[0] } else { any_move }
  match roll {
    0 => :retire
    1..=12 => :tow(any_seat)
    13..=24 => :call_truck
    25..=40 => :signal(any_move)
    41..=60 => :choose(any_move)
    61..=130 => :signal(quickest)
    131..=170 => :choose(quickest)
    else => :choose(@signal else any_move)
  }
}

// A cup's second race, which only the first few of its field start.
fn later_race(people: [TestClient], starters: Int) -> Text {
  first = started(people, :three, deal: :nearest)
  all_retire(people, first)
  start_with_just(people[..starters], first)
}

test "the server accepts, refuses and shows just what the plain game does" with scenarios {
  set_time_limit(2m)
  (player_count, starters) = each((2, 2), (3, 3), (6, 6), (4, 2))
  seed = each(0..8)
  play(() => {
    people = List.filled_by(player_count, seat => joined("driver{seat}"))
    code = if starters == player_count { started(people) } else { later_race(people, starters) }
    var game = Game {
      players: people[..starters].map(person => {
        car = my_car(person, code)
        Player { place: car.place, exit: car.exit else never }
      }) + List.filled(player_count - starters, Player { place: :parked, exit: :zoo }),
    }

    var dice = random.new(u64(seed * 10 + player_count)), calls_after_finish = 0
    while calls_after_finish < 10 {
      seat = dice.below(player_count)
      act = game.players[seat].pick_act(
        dice.below(200),
        Move.all[dice.below(3)],
        dice.below(player_count),
      )
      call = match act {
        :signal(move) => Server.driving.signal(code, game.round, move)
        :choose(move) => Server.driving.choose(code, game.round, move)
        :retire => Server.towing.retire(code)
        :call_truck => Server.towing.call_truck(code, game.round)
        :tow(slow) => Server.towing.tow(code, game.round, Paint.all[slow])
      }

      is_allowed = game.allows(seat, act)
      refusal = if seat < starters or act is :call_truck | :tow(_) { 400 } else { 403 }
      expect people[seat].post_call(call).status() == if is_allowed { 200 } else { refusal }
      if is_allowed { game.apply(seat, act) }

      viewer = dice.below(player_count)
      game.expect_shown(people[viewer], code, viewer)
      if game.stage() is :finished { calls_after_finish += 1 }

      // Calls take a little time too, so these waits fall well short of each limit, or else reach
      // it.
      if dice.below(3 * player_count) == 0 {
        wait(45s)
        game.pass(45s)
      }
    }
  })
}
