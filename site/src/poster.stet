// The game at a glance, for the screens that come before a race.
import ./board { Board, IslandText }
import ./pieces { Piece }

const traffic: List<Piece> = [
  Piece { paint: :red, name: "", at: :space(:inner(5)), signal: :move_out },
  Piece { paint: :blue, name: "", at: :space(:outer(11)), signal: :stay },
  Piece { paint: :white, name: "", at: :space(:outer(5)), signal: :move_in },
  Piece { paint: :pink, name: "", at: :space(:inner(0)), signal: :stay },
]

pub view Poster() {
  <Board pieces={traffic} scene="poster" my_exit={:zoo}>
    <IslandText above="Only" main="2" below="fibs each"/>
  </Board>
}

pub view Pitch() {
  <hgroup>
    <h1>"Mirror, signal, fib."</h1>
    <p>
      "Race your friends round a roundabout to your secret exit. Everyone signals before they move, and everyone may break that promise twice."
    </p>
  </hgroup>
}
