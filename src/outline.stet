// Where each part of a repeat lies on the chart: a stitch's foot and top, or the curve of a space's
// chains. Distances are in stitch widths.
import ./cross { Cross }
import ./gauge { Gauge }
import ./layout { Placed }
import ./motif { Part }
import ./round { Round }
import ./spot { Spot }
import ./symbols { Symbol }

// How far a symbol is stretched to suit her sizes: a chain in length, a cluster in width, and a
// single crochet in height.
pub fn stretch(symbol: Symbol, size: Gauge) -> F64 {
  match symbol {
    :chain => size.in_widths(size.chain_length())
    :cluster | :treble_cluster | :first_cluster | :first_treble_cluster =>
      size.in_widths(size.width_of(:cluster))
    :single => Cross(size).stretch()
    :slip | :double | :treble | :picot => 1.0
  }
}

// A straight chain is drawn a little below the tops beside it, and a foot a little above what it's
// worked into, so that the symbols don't touch.
const chain_drop = 0.12
pub const foot_gap = 0.2

// However squat the stitches are, a post needs this much room for its slashes.
const shortest_post = 0.5

// In a space, a fan springs almost from one point, but a block that only fills its chain stands
// along it.
const fan_stance = 0.2
const block_stance = 0.75

// How widely a figure's feet are spread, compared with its tops.
fn stance(placed: Placed, size: Gauge) -> F64 {
  excess = placed.group.figure.sum(part => part.width(size)) - placed.under.width(size)
  match placed.under {
    :chain(_) if placed.group.link is none and excess <= 2 * size.width => block_stance
    :chain(_) | :arch(_) => fan_stance
    :stitch(_) | :picot => 0.0
  }
}

// A foot keeps this many chains from either end of its space.
const end_margin = 0.3

// How far a foot may be from the middle of its anchor, as an angle. Any farther, and it would seem
// to be worked into the stitch beside that.
fn leeway(placed: Placed, size: Gauge) -> F64 {
  // Short chains or narrow clusters bring that stitch nearer.
  margin = end_margin / min(1.0, min(stretch(:chain, size), stretch(:cluster, size)))
  match placed.under {
    :chain(chains) | :arch(chains) => placed.breadth * max(0.5 - margin / F64(chains), 0.0)
    :stitch(_) | :picot => 0.0
  }
}

// A figure that stands off its anchor draws its feet this share of the way after it.
const foot_pull = 0.5

// A stitch that leans doesn't reach as high, which is what rounds a fan. Leaning by its own height
// costs it the first of these shares of that height, and it always keeps the second.
const lean_loss = 0.24
const least_rise = 0.5

// The foot and top of a group's part, if it's a stitch. Its anchor reaches the radius `crest`.
pub fn stand(worked: Round, placed: Placed, at: Int, crest: F64) -> (Spot, Spot)? {
  :stitch(stitch) = placed.group.parts()[at] else return none
  angle = placed.angles[at]
  slide = if stitch is :single {
    angle - placed.foot
  } else {
    foot_pull * (placed.middle - placed.foot)
      + (angle - placed.middle) * stance(placed, worked.gauge)
  }

  most = leeway(placed, worked.gauge)
  anchor = Spot { angle: placed.foot + slide.clamp(-most, most), radius: crest }
  if stitch is :single { return Cross(worked.gauge).ends(anchor, angle) }

  base = worked.gauge.in_widths(worked.below.radius)
  height = worked.gauge.in_widths(worked.gauge.height_of(stitch))
  lean = (angle - anchor.angle) * base / height
  top = Spot { angle, radius: base + height * max(1.0 - lean_loss * lean * lean, least_rise) }
  (Spot { ..anchor, radius: min(crest + foot_gap, top.radius - shortest_post) }, top)
}

// Evenly spaced points along a curve between two spots, whose middle is raised by `bulge`.
fn curve(from: Spot, to: Spot, bulge: F64, pieces: Int) -> List<Spot> {
  samples = 64
  points = List.filled_by(samples + 1, at => {
    share = F64(at) / F64(samples)
    from.toward(to, share).moved(0.0, bulge * 4.0 * share * (1.0 - share))
  })

  var along: List<F64> = [0.0]
  for at in 0..samples { along.push(along[at] + points[at].distance(points[at + 1])) }

  List.filled_by(pieces + 1, piece => {
    wanted = along[samples] * F64(piece) / F64(pieces)
    points[along.find_min_by(length => (length - wanted).abs()) else panic("there are samples")]
  })
}

// The top of the nearest stitch from part `at` on, in the direction of `step`, and which part it
// is.
fn nearest_top(ends: [(Spot, Spot)?], at: Int, step: Int) -> (Spot, Int) {
  var index = at
  loop {
    if ends[index] is some((_, top)) { return (top, index) }
    index += step
  }
}

// How far a picot stands out from the top of its stitch.
pub const picot_height = 1.5

// A space's chains end this share of a stitch's width from the middle of its top, just past its
// bar.
const chain_inset = 0.45

// Each chain after the first lets a space's middle rise by this share of a chain.
const arch_give = 0.5
const straight_give = 0.15

// The spots that a part's symbols lie between, and the radius that it reaches.
pub fn of_part(worked: Round, parts: [Part], ends: [(Spot, Spot)?], at: Int) -> (List<Spot>, F64) {
  if ends[at] is some((foot, top)) { return ([foot, top], top.radius) }

  (before, first) = nearest_top(ends, at, -1)
  (after, last) = nearest_top(ends, at, 1)
  :chain(chains) | :arch(chains) =
    parts[at] else return ([before, before.moved(0.0, picot_height)], before.radius)

  size = worked.gauge
  from = before.moved(chain_inset * size.in_widths(parts[first].width(size)), -chain_drop)
  to = after.moved(-chain_inset * size.in_widths(parts[last % parts.size].width(size)), -chain_drop)
  level = (from.radius + to.radius) / 2.0

  // An arch rises to its own height, and a straight chain toward its round's, if it's long enough.
  (peak, give) = if parts[at] is :arch(_) {
    (worked.below.radius + parts[at].height(size), arch_give)
  } else {
    (worked.radius, straight_give)
  }

  slack = give * F64(chains - 1) * stretch(:chain, size)
  bulge = (size.in_widths(peak) - chain_drop - level).clamp(0.0, slack)

  // Each chain is drawn straight, which cuts inside its circle.
  cut = ((to.angle - from.angle) / F64(2 * chains)).cos()
  (curve(from, to, bulge, chains), (level + bulge) * cut + chain_drop)
}
