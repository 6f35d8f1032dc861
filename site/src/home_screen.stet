// The first screen, where someone hosts a race or goes back to one of theirs.
import router
import widgets/relative_time { RelativeTime }
import ../../src/garage
import ../../src/lobby
import ./layout { Shell }

view HomeScreen() at "/" in Shell {
  live races = await Server.garage.my_races()

  <main class="flow">
    <button
      class="primary"
      on.click={
        code = await Server.lobby.host()
        router.push("/races/{code}")
      }
    >
      "Host a race"
    </button>
    <ul class="list races">
      for race in @races {
        <li>
          <a href="/races/{race.code}">"{race.host_name}’s race"</a>
          <RelativeTime at={race.opened} is_past={true}/>
        </li>
      }
    </ul>
  </main>
}
