// Where a round's parts settle on their circle. A round of the right length can still pucker, if
// it's crowded in one place and stretched in another, and this is what shows that.
import math { tau }
import ./gauge { Gauge }
import ./motif { Edge, Group, Part }
import ./round { Round }

// Angles are in radians, from where the round before begins.
pub data Placed {
  group: Group,
  under: Part,        // what the group is worked into
  foot: F64,          // the angle of the middle of that
  breadth: F64,       // the angle that it spans
  middle: F64,        // the angle of the middle of the figure's top
  angles: List<F64>,  // the angle of the middle of each of the group's parts
}

// A round's first repeat. `start` is the angle at which the round begins.
pub data Layout { start: F64, groups: List<Placed> }

// The angle at which each part of one repeat begins, and last, the angle at which the repeat ends.
fn boundaries(edge: Edge, gauge: Gauge) -> List<F64> {
  length = edge.parts.sum(part => part.width(gauge)) * edge.repeats
  var angles: List<F64> = [0.0], along = 0
  for part in edge.parts {
    along += part.width(gauge)
    angles.push(tau * F64(along) / F64(length))
  }

  angles
}

// Gives each part its share of the circle, and then turns the round so that its figures lean as
// much one way as the other.
pub fn Layout.new(worked: Round) -> Layout {
  lower = boundaries(worked.below, worked.gauge)
  upper = boundaries(worked.edge(), worked.gauge)
  period = worked.below.parts.size
  var groups = List<Placed>(), first = 0, lean = 0.0
  for group in worked.motif.groups {
    at = group.anchor % period
    foot = F64(group.anchor / period) * lower[period] + (lower[at] + lower[at + 1]) / 2.0
    breadth = lower[at + 1] - lower[at]
    middle = (upper[first] + upper[first + group.figure.size]) / 2.0
    angles =
      List.filled_by(group.parts().size, i => (upper[first + i] + upper[first + i + 1]) / 2.0)
    first += angles.size
    lean += middle - foot
    groups.push(Placed { group, under: worked.below.parts[at], foot, breadth, middle, angles })
  }

  start = -lean / F64(groups.size)
  for edit placed in groups {
    placed.middle += start
    for edit angle in placed.angles { angle += start }
  }

  Layout { start, groups }
}

// How far a stitch's foot can slide either way from the middle of what it's worked into.
fn slide(under: Part, gauge: Gauge) -> F64 {
  share = if under is :arch(_) { 0.3 } else { 0.5 }  // An arch slopes away at its sides.
  share * F64(under.width(gauge))
}

// The farthest that any figure stands from its anchor, in stitch widths. It's none if some stitch
// is too short to reach from its foot to its top, as at the ends of a fan that's too wide.
pub fn strain(worked: Round) -> F64? {
  radius = F64(worked.below.radius)
  var worst = 0.0
  for placed in Layout(worked).groups {
    for at, part in placed.group.figure {
      aside = (placed.angles[at] - placed.foot).abs() * radius - slide(placed.under, worked.gauge)
      if part is :stitch(_) and aside > F64(part.height(worked.gauge)) { return none }
    }

    worst = max(worst, (placed.middle - placed.foot).abs() * radius)
  }

  worst / F64(worked.gauge.width)
}
