// One race, from its lobby to its result.
import ../../src/watching
import ./layout { Shell }
import ./lobby_panel { LobbyPanel }

view RaceScreen(code: Text) at "/races/{code}" in Shell {
  live race = await Server.watching.show(code)

  <title>"{@race.host_name}’s race"</title>
  <main class="race">
    <div class="panels">
      <h1>"{@race.host_name}’s race"</h1>
      if @race.stage is :lobby { <LobbyPanel race={@race}/> }
    </div>
  </main>
}
