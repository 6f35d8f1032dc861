// Where things are in the drawing of the roundabout, whose center is the origin.
import ../../share/roundabout { Exit, Space, Target }

pub const island_radius = 108.0
pub const lane_width = 62.0
pub const divider_radius = island_radius + lane_width
pub const curb_radius = divider_radius + lane_width

const outer_space_angle = 22.5
const radians_in_a_degree = 3.141592653589793 / 180.0

// The angle is in degrees from the bottom, and grows counterclockwise, as the cars drive.
pub data Spot { angle: F64, radius: F64 }

pub fn Spot.point(self) -> Text {
  radians = @angle * radians_in_a_degree
  "{(@radius * radians.sin()).to_fixed(1)} {(@radius * radians.cos()).to_fixed(1)}"
}

// The same spot, with an angle from which a car turns forward to `goal`, even across zero.
pub fn Spot.behind(self, goal: Spot) -> Spot {
  Spot { ..self, angle: if @angle > goal.angle { @angle - 360.0 } else { @angle } }
}

pub fn exit_angle(exit: Exit) -> F64 { F64(2 * Int(exit)) * outer_space_angle }

pub fn spot_of(target: Target) -> Spot {
  match target {
    :space(:inner(n)) => Spot {
      angle: (F64(2 * n) + 0.5) * outer_space_angle,
      radius: divider_radius - lane_width / 2.0,
    }
    :space(:outer(n)) => Spot {
      angle: F64(n) * outer_space_angle,
      radius: divider_radius + lane_width / 2.0,
    }
    :exit(exit) => Spot { angle: exit_angle(exit), radius: curb_radius + 18.0 }
  }
}

// An SVG path round the edge of a space.
pub fn outline(space: Space) -> Text {
  middle = spot_of(:space(space))
  reach = if space is :inner(_) { outer_space_angle } else { outer_space_angle / 2.0 }
  (start, end) = (middle.angle - reach, middle.angle + reach)
  (near, far) = (middle.radius - lane_width / 2.0, middle.radius + lane_width / 2.0)
  "M{point(start, near)} A{near} {near} 0 0 0 {point(end, near)} L{point(end, far)} A{far} {far} 0 0 1 {point(start, far)}z"
}

pub fn point(angle: F64, radius: F64) -> Text { Spot { angle, radius }.point() }
