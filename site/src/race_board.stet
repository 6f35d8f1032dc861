// A race on the board, as it stands or as it stood after a round that's being replayed.
import ../../share/cars { max_cars }
import ../../share/roundabout { Move }
import ../../src/watching { RaceView }
import ./board { Board, IslandText, Options }
import ./pieces
import ./viewer

pub view RaceBoard(race: RaceView, replayed: Int?, intended: Move?, ...svg) {
  live my_car = viewer.my_car(race)
  live shown = if replayed is some(round) {
    pieces.after_round(race, round)
  } else {
    pieces.current(race)
  }

  <Board pieces={@shown} scene="{race.round} {replayed else 0}" my_exit={@my_car?.exit} ...>
    if replayed is some(round) {
      <IslandText above="Round" main="{round}" below="Replay"/>
    } else {
      <Island race={race}/>
      if @my_car is some(car) { <Options race={race} car={car} intended={intended}/> }
    }
  </Board>
}

view Island(race: RaceView) {
  match race.stage {
    :lobby => <IslandText above="On the grid" main="{race.cars.size}" below="of {max_cars} cars"/>
    :signaling => <IslandText above="Round" main="{race.round}" below="Signal!"/>
    :choosing => <IslandText above="Round" main="{race.round}" below="Choose!"/>
    :finished => <IslandText above="Rounds" main="{race.history.size}" below="Race over"/>
  }
}
