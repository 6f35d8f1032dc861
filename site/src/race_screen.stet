// One race, from its lobby to its result.
import browser
import router
import widgets/shortcuts
import ../../share/cars { max_cars }
import ../../src/watching { RaceView }
import ./board { Board, IslandText, Options }
import ./cup_panel { CupPanel, race_title }
import ./drivers_panel { DriversPanel }
import ./layout { Shell }
import ./lobby_panel { LobbyPanel }
import ./log_panel { LogPanel }
import ./order_list { OrderList }
import ./pieces
import ./result_panel { ResultPanel }
import ./roadside { DistantTruck, RetireButton, TowTruck }
import ./roll_call { ReadyWarning }
import ./turn_panel { Control, TurnPanel, commands }
import ./viewer
import ./wheel { wheel }
import ./words

view RaceScreen(code: Text) at "/races/{code}" in Shell {
  live race = await Server.watching.show(code)
  live title = words.title(@race.host_name, @race.length)
  live my_car = viewer.my_car(@race)
  live is_driving = @race.stage is not :finished and @my_car?.place is some(:on(_))
  live steering = wheel(@race)
  var keys = shortcuts.Listener()
  var replayed: Int? = none
  live shown = if @replayed is some(round) {
    pieces.after_round(@race, round)
  } else {
    pieces.current(@race)
  }

  live latest_code = @race.cup?.races.last() else code
  var latest_on_arrival = @latest_code

  // Someone who has gone back to an earlier race is left to watch it, unless they have to drive.
  task follow_cup {
    restart on @latest_code

    if @latest_code == @latest_on_arrival { return }
    if code == @latest_on_arrival or @race.cup?.is_in_latest == true {
      router.push("/races/{@latest_code}")
    }
  }

  // The lobby's buttons may be far below the board.
  task show_start {
    if @race.stage is not :lobby { return }
    await until @race.stage is not :lobby
    Window.scroll("html", 0, 0)
  }

  action replay(first: Int, last: Int) {
    restart if running

    @replayed = first  // so that the order is there to be scrolled to
    Window.scroll_into_view("track")
    for round in first..=last {
      @replayed = round
      await sleep(if round == last { 3s } else { 1.6s })
    }

    @replayed = none
  }

  fn use(control: Control) {
    match control {
      :steer(move) => @steering.steer(move)
      :seal => @steering.seal()
    }
  }

  // The whole document is listened to, since the focus may be in the header or on a toast.
  fn hear(pressed: KeyboardEvent) {
    if not Window.find("dialog[open]", "open").is_empty() { return }
    control = @keys.press(key_event(pressed), commands) else return
    pressed.prevent_default()
    use(control)
  }

  <title>{@title}</title>
  <main class="race" on.mount={document.on_keydown(key => hear(key))}>
    <div class="track" id="track">
      <Board pieces={@shown} scene="{@race.round} {@replayed else 0}" my_exit={@my_car?.exit}>
        if @replayed is some(round) {
          <IslandText above="Round" main="{round}" below="Replay"/>
        } else {
          <Island race={@race}/>
          if @my_car is some(car) {
            <Options race={@race} car={car} intended={@steering.intended}/>
          }
        }
      </Board>
      if @replayed is some(round) { <OrderList race={@race} round={round}/> }
      if @race.cup is some(cup) { <p class="race-number">{race_title(@race, cup)}</p> }
    </div>
    <div class="panels">
      <h1 class.sr-only={@race.stage is not :lobby}>{@title}</h1>
      if @race.stage is :lobby {
        <LobbyPanel race={@race}/>
      } else {
        if @race.stage is not :finished { <TowTruck race={@race}/> }
        if @race.stage is :finished and @race.cup is some(cup) and not cup.is_over {
          <ReadyWarning code={@latest_code} cup={cup}/>
          if code != @latest_code and cup.is_in_latest { <DistantTruck code={@latest_code}/> }
        }
        if @race.stage is :finished {
          <ResultPanel race={@race} on.replay={replay(1, @race.history.size)}/>
        } else if @is_driving and @my_car is some(car) {
          <TurnPanel race={@race} car={car} intended={@steering.intended} on.use={use(value)}/>
        } else {
          <p class="alert">
            if @my_car is none and viewer.takes_part(@race) {
              "You’re sitting this race out. You keep your points."
            } else if @my_car is none {
              "You’re watching this race."
            } else {
              "You’re out, but you can watch the rest."
            }
          </p>
        }
        // The table matters most once the race is over, and the signals until then.
        if @race.stage is not :finished { <DriversPanel race={@race}/> }
        if @race.cup is some(cup) { <CupPanel race={@race} cup={cup}/> }
        if @race.stage is :finished { <DriversPanel race={@race}/> }
        <LogPanel race={@race} on.replay={replay(value, value)}/>
        if @is_driving { <RetireButton code={code}/> }
      }
    </div>
  </main>
}

fn key_event(pressed: KeyboardEvent) -> KeyEvent {
  KeyEvent {
    key: pressed.key,
    code: pressed.code,
    shift: pressed.shift_key,
    ctrl: pressed.ctrl_key,
    alt: pressed.alt_key,
    meta: pressed.meta_key,
    repeat: pressed.repeat,
    in_text_field: pressed.in_text_field,
  }
}

view Island(race: RaceView) {
  match race.stage {
    :lobby => <IslandText above="On the grid" main="{race.cars.size}" below="of {max_cars} cars"/>
    :signaling => <IslandText above="Round" main="{race.round}" below="Signal!"/>
    :choosing => <IslandText above="Round" main="{race.round}" below="Choose!"/>
    :finished => <IslandText above="Rounds" main="{race.history.size}" below="Race over"/>
  }
}
