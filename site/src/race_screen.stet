// One race, from its lobby to its result.
import ../../share/stages { Stage }
import ../../src/watching { RaceView }
import ./cup_panel { CupPanel, race_title }
import ./drivers_panel { DriversPanel }
import ./following { FollowStarts }
import ./keys { keyboard }
import ./layout { Shell }
import ./lobby_panel { LobbyPanel }
import ./log_panel { LogPanel }
import ./order_list { OrderList }
import ./race_board { RaceBoard }
import ./replay { replayer }
import ./result_panel { ResultPanel }
import ./roadside { DistantTruck, RetireButton, TowTruck }
import ./roll_call { ReadyWarning }
import ./turn_panel { TurnPanel }
import ./viewer
import ./wheel { wheel }
import ./words

// `signals` and `exits` are both the list of drivers, which shows one and then the other.
type Panel = lobby | truck | turn | signals | retire | cup_warnings | result | exits | cup | log

// What each stage shows, from the top. A panel that's in two rows isn't drawn afresh, so the log
// keeps the focus as the race ends, and reads out the last round.
table panels_for(stage: Stage) -> List<Panel> {
  :lobby                  => [:lobby]
  :signaling or :choosing => [:truck, :turn, :signals, :cup, :log, :retire]
  :finished               => [:cup_warnings, :result, :cup, :exits, :log]
}

view RaceScreen(code: Text) at "/races/{code}" in Shell {
  live race = await Server.watching.show(code)
  live title = words.title(@race.host_name, @race.length)
  live steering = wheel(@race)
  live keys = keyboard(on.use: @steering.use(value))
  live replay = replayer("track")

  <title>{@title}</title>
  <FollowStarts race={@race}/>
  <main
    class="race"
    class.driving={viewer.is_driving(@race)}
    class.with-order={@replay.round is not none and @race.stage is :finished}
    on.mount={@keys.listen()}
  >
    <div class="track" id="track">
      <RaceBoard
        class="race-board"
        race={@race}
        replayed={@replay.round}
        intended={@steering.intended}
      />
      if @replay.round is some(round) {
        <OrderList class="replay-order" race={@race} round={round}/>
      }
      if @race.cup is some(cup) { <p class="race-number">{race_title(@race, cup)}</p> }
    </div>
    <div class="panels">
      <h1 class.sr-only={@race.stage is not :lobby}>{@title}</h1>
      for panel in panels_for(@race.stage) key panel {
        <RacePanel panel={panel} race={@race} steering={@steering} replay={@replay}/>
      }
    </div>
  </main>
}

view RacePanel(panel: Panel, race: RaceView, steering: wheel, replay: replayer) {
  match panel {
    :lobby => <LobbyPanel race={race}/>
    :truck => <TowTruck race={race}/>
    :turn => <TurnOrNotice race={race} steering={steering}/>
    :signals | :exits => <DriversPanel race={race}/>
    :retire => if viewer.is_driving(race) { <RetireButton code={race.code}/> }
    :cup_warnings => <CupWarnings race={race} is_replaying={replay.round is not none}/>
    :result => <ResultPanel race={race} on.replay={replay.play(1, race.history.size)}/>
    :cup => if race.cup is some(cup) { <CupPanel race={race} cup={cup}/> }
    :log => <LogPanel race={race} on.replay={replay.play(value, value)}/>
  }
}

view TurnOrNotice(race: RaceView, steering: wheel) {
  if viewer.is_driving(race) and viewer.my_car(race) is some(car) {
    <TurnPanel race={race} car={car} intended={steering.intended} on.use={steering.use(value)}/>
  } else {
    <p class="alert">{why_not_driving(race)}</p>
  }
}

fn why_not_driving(race: RaceView) -> Str {
  if viewer.my_car(race) is not none { return "You’re out, but you can watch the rest." }
  if viewer.takes_part(race) { return "You’re sitting this race out. You keep your points." }
  "You’re watching this race."
}

// This race is over, but its cup may be waiting for whoever is looking at it.
view CupWarnings(race: RaceView, is_replaying: Bool) {
  if race.cup is some(cup) and not cup.is_over and cup.races.last() is some(latest) {
    <ReadyWarning code={latest} cup={cup}/>

    // A long name mustn't make this cover a replay's order.
    if race.code != latest and cup.is_in_latest {
      <DistantTruck code={latest} is_short={is_replaying}/>
    }
  }
}
