// A point on the chart. Distances are in stitch widths, and angles run counterclockwise from the
// top, the way that a right-handed crocheter works.

pub data Spot { angle: F64, radius: F64 }

pub fn Spot.on_page(x: F64, y: F64) -> Spot { Spot { angle: (-x).atan2(-y), radius: x.hypot(y) } }

pub fn Spot.x(self) -> F64 { -@radius * @angle.sin() }

pub fn Spot.y(self) -> F64 { -@radius * @angle.cos() }

pub fn Spot.distance(self, other: Spot) -> F64 { (@x() - other.x()).hypot(@y() - other.y()) }

// Moves along the spot's circle, and then away from the center.
pub fn Spot.moved(self, along: F64, out: F64) -> Spot {
  Spot { angle: @angle + along / @radius, radius: @radius + out }
}

// Moves in a straight line, at this angle from straight out.
pub fn Spot.stepped(self, degrees: Int, distance: F64) -> Spot {
  step = Spot { angle: @angle + F64(degrees).to_radians(), radius: distance }
  Spot.on_page(@x() + step.x(), @y() + step.y())
}

pub fn Spot.turned(self, angle: F64) -> Spot { Spot { ..self, angle: @angle + angle } }

pub fn Spot.toward(self, other: Spot, share: F64) -> Spot {
  Spot {
    angle: @angle + (other.angle - @angle) * share,
    radius: @radius + (other.radius - @radius) * share,
  }
}
