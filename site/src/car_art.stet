// A car as it's seen from above.
import ../../share/cars { Paint }
import ../../share/roundabout { Move }

// It's centered on the origin and faces right, so its left side, which is the inner one, is on top.
pub view CarBody(paint: Paint, signal: Move? = none) {
  <g>
    <path d="M-16 -14h9v28h-9zM8 -14h9v28h-9z" fill="#14171c"/>
    <rect
      x="-23"
      y="-12.5"
      width="46"
      height="25"
      rx="9"
      fill={paint.color}
      stroke="#14171c"
      stroke-width="1.5"
    />
    <path d="M8 -8.5l5 -1.5q3.5 10 0 20l-5 -1.5zM-13 -8l-4 -1q-2 9 0 18l4 -1z" fill="#1d2733"/>
    <path d="M20 -8l1 4M20 8l1 -4" stroke="#fff7cf" stroke-width="2.5" stroke-linecap="round"/>
    if signal is some(:move_in | :move_out) {
      side = if signal == :move_in { -12 } else { 12 }
      <circle class="blinker" cx="18" cy={side} r="4.5"/>
      <circle class="blinker" cx="-18" cy={side} r="4.5"/>
    }
  </g>
}

// A small car to go beside a driver's name.
pub view CarIcon(paint: Paint) {
  <svg class="car-icon" viewBox="-25 -16 50 32" aria-hidden="true"><CarBody paint={paint}/></svg>
}
