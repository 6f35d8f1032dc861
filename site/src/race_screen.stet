// One race, from its lobby to its result.
import ../../share/cars { max_cars }
import ../../src/watching
import ./board { Board, IslandText }
import ./layout { Shell }
import ./lobby_panel { LobbyPanel }
import ./pieces

view RaceScreen(code: Text) at "/races/{code}" in Shell {
  live race = await Server.watching.show(code)
  live my_car = @race.cars.first_where(car => car.is_mine)

  <title>"{@race.host_name}’s race"</title>
  <main class="race">
    <div class="track">
      <Board pieces={pieces.current(@race)} round={@race.round} my_exit={@my_car?.exit}>
        if @race.stage is :lobby {
          <IslandText above="On the grid" main="{@race.cars.size}" below="of {max_cars} cars"/>
        }
      </Board>
    </div>
    <div class="panels">
      <h1>"{@race.host_name}’s race"</h1>
      if @race.stage is :lobby { <LobbyPanel race={@race}/> }
    </div>
  </main>
}
