// Where the rounds' numbers go on the chart. Distances are in stitch widths.
import ./gauge { Gauge }
import ./marks { Mark }
import ./outline
import ./spot { Spot }

// A spot for each round after the ring, beside the first chain that lifts the hook.
pub fn spots_for(rounds: [List<Mark>], size: Gauge) -> List<Spot> {
  var taken = List<Spot>()
  for at in 1..rounds.size {
    lift = rounds[at].first_where(mark => mark.symbol == :chain) else panic("a round has a lift")
    with_neighbors = rounds[at - 1..].first_items(3).join([])
    taken.push(clearest_spot("{at}".size, lift.to, with_neighbors, taken, size))
  }

  taken
}

// Roughly how far a symbol's ink spreads to either side of the line between its ends.
const thin_spread = 0.2
const broad_spread = 0.5

// Roughly how far a spot is from the ink of a mark.
fn clearance(mark: Mark, spot: Spot, size: Gauge) -> F64 {
  half_breadth = match mark.symbol {
    :chain | :slip | :single | :double | :treble => thin_spread
    :cluster | :treble_cluster | :first_cluster | :first_treble_cluster | :picot =>
      broad_spread * outline.stretch(mark.symbol, size)
  }

  distances = List.filled_by(9, step => spot.distance(mark.at(F64(step) / 8.0)))
  (distances.min() else panic("there are samples")) - half_breadth
}

// Numbers that are any closer than this can be read as one.
const number_spacing = 1.4
const digit_width = 0.6

// A mark that comes no nearer than this to a round's beginning can't crowd its number.
const out_of_the_way = 3.0

// The clearest spot for a number, a stitch width from `center`. It keeps away from the numbers at
// `taken` first, and then from the marks. It never goes straight out, where the next round is.
fn clearest_spot(digits: Size, center: Spot, marks: [Mark], taken: [Spot], size: Gauge) -> Spot {
  nearby =
    marks.filter(mark => mark.from.distance(center) < out_of_the_way + mark.from.distance(mark.to))

  // These are every 15 degrees, from 60 to 300.
  spots = List.filled_by(17, at => center.stepped(60 + 15 * at, 1.0))

  spots.max_by(spot => {
    spacing = taken.map(other => spot.distance(other)).min() else number_spacing
    reach = digit_width * F64(digits - 1) / 2.0
    ends = [-reach, reach].map(offset => Spot.on_page(spot.x() + offset, spot.y()))
    room =
      nearby.flat_map(mark => ends.map(end => clearance(mark, end, size))).min() else F64.infinity()
    (min(spacing, number_spacing), room)
  }) else panic("there are spots")
}
