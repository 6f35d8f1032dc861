// The roundabout, with its cars and their signals.
import ../../share/roundabout { Exit, Move }
import ../../share/traffic { Outcome, Plan }
import ../../src/watching { Car, RaceView }
import ./advice
import ./car_art { CarBody }
import ./geometry { Spot, outline, spot_of }
import ./pieces { Piece }
import ./scenery { Scenery }

// The cars act out their turns again whenever `scene` changes. `children` is drawn under them.
pub view Board(pieces: List<Piece>, scene: Text, my_exit: Exit?, children: view(), ...svg) {
  live plans = pieces.map(piece => piece.plan())
  live outcomes = traffic.outcomes(@plans)

  <svg class="board" viewBox="-360 -360 720 720" role="img" aria-label="The roundabout" ...>
    <Scenery my_exit={my_exit}/>
    children()
    for i, piece in pieces {
      plan = @plans[i] else continue
      if plan.to is :space(space) and @outcomes[i] is :clashed {
        <path class="contested" d={outline(space)}/>
      }
      <Arrow plan={plan} color={piece.paint.color}/>
    }
    for piece in pieces { <MovingCar key={scene} piece={piece}/> }
    for piece in pieces { <Callout key={scene} piece={piece}/> }
  </svg>
}

pub view IslandText(above: Str, main: Str, below: Str) {
  <g class="island-text">
    <text y="-38">{above}</text>
    <text class="main" y="22">{main}</text>
    <text y="54">{below}</text>
  </g>
}

// Outlines the spaces that a driver could go to, and fills the one that they mean to.
pub view Options(race: RaceView, car: Car, intended: Move?) {
  if race.stage is :finished { return }
  for move in Move.all if advice.is_open(race, car, move) or move == intended key move {
    if car.place is :on(from) and from.target(move) is some(:space(space)) {
      <path class="option" class.intended={move == intended} d={outline(space)}/>
    }
  }
}

view Arrow(plan: Plan, color: Literal) {
  live end = spot_of(plan.to)
  live start = spot_of(:space(plan.from)).behind(@end)
  live bend = Spot { angle: (@start.angle + @end.angle) / 2.0, radius: @start.radius + 6.0 }

  <g class="arrow" stroke={color}>
    <path d="M{@start.point()} Q{@bend.point()} {@end.point()}"/>
    <circle r="8" transform="translate({@end.point()})"/>
  </g>
}

// A car that moved slides from where it was. One that stalled shudders where it is.
view MovingCar(piece: Piece) {
  live end = spot_of(piece.at)
  live start = if piece.turn is some(turn) { spot_of(:space(turn.from)).behind(@end) } else { @end }
  live heading = if piece.at is :exit(_) { 90.0 } else { 0.0 }

  <g
    class="car {piece.paint.name}"
    class.stalled={piece.turn?.outcome is some(:clashed | :blocked)}
    style.--start-angle="{-@start.angle}deg"
    style.--start-radius="{@start.radius}px"
    style.--end-angle="{-@end.angle}deg"
    style.--end-radius="{@end.radius}px"
    style.--heading="{@heading}deg"
  >
    if piece.is_mine {
      <rect class="halo" x="-28" y="-18" width="56" height="36" rx="14"/>
    }
    <CarBody paint={piece.paint} signal={piece.signal}/>
    <text transform="translate(-2.5 0) rotate({@end.angle - @heading})" y="5">
      {initial(piece.name)}
    </text>
  </g>
}

// Says for a few seconds that a car has fibbed or stalled.
view Callout(piece: Piece) {
  turn = piece.turn else return
  is_fib = turn.move != turn.signal
  word = callout_word(is_fib, turn.outcome) else return

  <g class="callout" class.fib={is_fib} transform="translate({spot_of(piece.at).point()})">
    <path d="M-27 -48h54a13 13 0 0 1 0 26h-20l-7 8l-7 -8h-20a13 13 0 0 1 0 -26z"/>
    <text y="-29.5">{word}</text>
  </g>
}

table callout_word(is_fib: Bool, outcome: Outcome) -> Str? {
  true  | _        => "Fib!"
  false | :clashed => "Clash!"
  false | :blocked => "Stuck"
  false | :moved   => none
}

fn initial(name: Str) -> Text {
  for letter in name.trim().chars { return "{letter}" }
  ""
}
