// The parts of the drawing that don't move.
import icons { Icon }
import ../../share/roundabout { Exit, inner_spaces, outer_spaces }
import ./geometry {
  curb_radius, divider_radius, exit_angle, island_radius, outline, point, spot_of,
}
import ./symbols { exit_icon }

pub view Scenery(my_exit: Exit?) {
  <circle class="curb" r={curb_radius + 6.0}/>
  for exit in Exit.all key exit {
    <g transform="rotate({-exit_angle(exit)})">
      <rect class="curb" x="-33" y="225" width="66" height="290"/>
      <rect class="road" x="-27" y="220" width="54" height="295"/>
      <path class="dashes" d="M0 244V510"/>
    </g>
    <Trees angle={exit_angle(exit) + 22.5}/>
  }
  <Lanes/>
  <circle class="curb" r={island_radius}/>
  <circle class="island" r={island_radius - 7.0}/>
  for exit in Exit.all key exit { <ExitSign exit={exit} is_mine={exit == my_exit}/> }
}

view Lanes() {
  <circle class="road" r={curb_radius}/>
  for n in 0..outer_spaces { <path class="space" d={outline(:outer(n))}/> }
  for n in 0..inner_spaces {
    middle = spot_of(:space(:inner(n)))
    <path class="space inner" d={outline(:inner(n))}/>
    <path
      class="chevrons"
      d="M-11 -9l9 9l-9 9M3 -9l9 9l-9 9"
      transform="rotate({-middle.angle}) translate(0 {middle.radius})"
    />
  }
  <circle class="dashes" r={divider_radius} pathLength="1056"/>
}

view Trees(angle: F64) {
  for i, (turn, radius, size) in [(0.0, 282.0, 19), (-4.0, 336.0, 26), (4.5, 322.0, 16)] key i {
    <g class="tree" transform="translate({point(angle + turn, radius)})">
      <circle r={size}/>
      <circle cx="-3" cy="-4" r={size - 7}/>
    </g>
  }
}

view ExitSign(exit: Exit, is_mine: Bool) {
  // The corners of the drawing have more room than its sides.
  live radius = if Int(exit) % 2 == 0 { 312.0 } else { 335.0 }

  <g class="sign" class.mine={is_mine} transform="translate({point(exit_angle(exit), @radius)})">
    <rect x="-42" y="-33" width="84" height="66" rx="10"/>
    <Icon
      name={exit_icon(exit)}
      x="-14"
      y="-26"
      style.width="28px"
      style.height="28px"
      width="28"
      height="28"
    />
    <text y="23">{exit.title}</text>
  </g>
}
