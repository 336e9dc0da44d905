// Checks that a chart's symbols stand where the test crocheter put her stitches.
import math { tau }
import ./chart_reader { Point, Sign, origin }
import ./crocheter { Worked }
import ./hands { Sizes }

// A stitch's width on the chart, and how far rounding the chart's numbers can move a point.
const width = 10.0
const blur = 0.5

// Something to work into: a stitch's top, or the middles of a space's chains.
pub data Place { name: Text, points: List<Point> }

// A space takes in the gaps between its chains.
fn Place.distance(self, point: Point) -> F64 {
  var least = point.distance(@points[0])
  for at in 1..@points.size {
    least = min(least, point.distance_to_line(@points[at - 1], @points[at]))
  }

  least
}

// The angle from one point to another, counterclockwise on the page.
fn turn(from: Point, to: Point) -> F64 {
  (from.y * to.x - from.x * to.y).atan2(from.x * to.x + from.y * to.y)
}

fn expect_once_around(points: [Point]) {
  turns = List.filled_by(points.size, at => turn(points[at], points[(at + 1) % points.size]))
  expect turns.all(angle => angle > 0.0) and (turns.sum() - tau).abs() < 1e-6
}

fn expect_linked(chains: [Sign]) {
  for at in 1..chains.size { expect chains[at].foot.distance(chains[at - 1].top) < blur }
}

// Returns the ring's one place.
pub fn expect_ring(signs: [Sign], size: Sizes) -> List<Place> {
  chains = signs.filter(sign => sign.name == "ch")
  expect_linked(signs + [signs[0]])
  expect_once_around(chains.map(chain => chain.foot))
  radius = F64(chains.size) * width * size.chain / size.width / tau
  expect chains.all(chain => (chain.foot.distance(origin) - radius).abs() < blur)
  [Place { name: "ring", points: signs.map(sign => sign.foot) }]
}

// No post of the stitch runs through one of these chains, whose ovals are 4 wide.
pub fn expect_beside(chains: [Sign], stitch: Sign) {
  for chain in chains {
    expect stitch.posts.all(point => point.distance(chain.middle()) > 2.0)
  }
}

// The symbols of each of a round's places. Chains that only lead up to its first stitch are left
// out.
fn by_place(signs: [Sign], worked: Worked) -> List<List<Sign>> {
  var found = List.filled(worked.places.size, List<Sign>())
  for at, step in worked.steps {
    if step.place is some(place) { found[place].push(signs[at]) }
  }

  for drawn in found { expect_linked(drawn.filter(sign => sign.name == "ch")) }
  if found[0].last() is some(first) and first.name != "ch" {
    expect found[0][0].foot.distance(first.foot) < 0.7 * width
    expect_beside(found[0].filter(sign => sign.name == "ch"), first)
    found[0] = [first]
  }

  found
}

// A foot is nearer to its anchor than to anything else that it could be worked into, and is level
// with it. It needn't touch, since a fan's feet stand in a level row even on a sloping chain.
fn expect_on_anchor(foot: Point, below: [Place], anchor: Int) {
  heights = below[anchor].points.map(point => foot.distance(origin) - point.distance(origin))
  expect heights.any(above => above < width) and heights.any(above => above > -width)
  expect below.find_min_by(place => place.distance(foot)) == anchor
}

// Spaces hang between the stitches beside them, and a picot sits on the stitch before it.
fn expect_attached(names: [Text], drawn: [List<Sign>], size: Sizes) {
  widths =
    names.map(name => if name.ends_with("cl") { width * size.cluster / size.width } else { width })
  tops = drawn.map(signs => signs[signs.size - 1].top)
  for at, name in names {
    if name == "picot" {
      expect drawn[at][0].foot.distance(tops[at - 1]) < blur
      expect tops[at].distance(origin) > tops[at - 1].distance(origin)
    } else if name.ends_with("sp") {
      before = if names[at - 1] == "picot" { at - 2 } else { at - 1 }
      after = (at + 1) % tops.size
      expect drawn[at][0].foot.distance(tops[before]) < 0.6 * widths[before]
      expect tops[at].distance(tops[after]) < 0.6 * widths[after]
    }
  }
}

// Slip stitches go on from the last join, one on each stitch or chain, and one more closes the
// round.
fn expect_slips(signs: [Sign], below: [Place], first: Place) {
  dots = signs.filter(sign => sign.name == "sl st")
  targets = below[1..].flat_map(place => place.points)[..dots.size - 1] + first.points
  for at, dot in dots { expect dot.middle().distance(targets[at]) < 0.6 * width }
}

// Each slip stitch among these is a dot of the usual size, with paper between it and every other.
pub fn expect_dots_apart(svg: Str, signs: [Sign]) {
  (dots, pen) = (signs.filter(sign => sign.name == "sl st"), chart_reader.pen(svg))
  for at, dot in dots {
    expect dot.ink == 2.6
    for earlier in dots[..at] {
      expect dot.middle().distance(earlier.middle()) > dot.ink + pen + 1e-6
    }
  }
}

// The round lies between two circles, whose radii are in stitch widths. Returns its places.
pub fn expect_round(
  signs: [Sign],
  worked: Worked,
  below: [Place],
  inner: F64,
  outer: F64,
  size: Sizes,
) -> List<Place> {
  drawn = by_place(signs, worked)
  var places = List<Place>(), tall_tops = List<Point>()
  for at, name in worked.places {
    (foot, top) = (drawn[at][0].foot, drawn[at][drawn[at].size - 1].top)
    points = if name.ends_with("sp") { drawn[at].map(chain => chain.middle()) } else { [top] }
    places.push(Place { name, points })
    if name.ends_with("sp") or name == "picot" { continue }

    expect_on_anchor(foot, below, worked.footings[at])
    expect top.distance(origin) > foot.distance(origin)
    if name == "sc" { continue }

    expect inner * width < top.distance(origin) < outer * width + blur
    tall_tops.push(top)
  }

  if not tall_tops.is_empty() { expect_once_around(tall_tops) }
  expect_attached(worked.places, drawn, size)
  expect_slips(signs, below, places[0])
  places
}

// A round fits the page, has nothing painted over it, differs in color from the one before, and is
// numbered where it begins.
pub fn expect_legible(svg: Str, round: Int, signs: [Sign]) {
  room = chart_reader.room(svg)
  expect signs.all(sign => sign.top.distance(origin) < room)
  expect chart_reader.hidden(svg, "round-{round}") == []

  (spot, ink) = chart_reader.label(svg, round)
  expect ink == chart_reader.ink(svg, "round-{round}")
  expect ink != chart_reader.ink(svg, if round == 1 { "ring" } else { "round-{round - 1}" })
  expect ink != chart_reader.paper(svg)
  expect signs.first_where(sign => sign.name == "ch") is some(lift)
    and spot.distance(lift.top) < 1.5 * width
}

pub fn expect_fills_page(svg: Str, edging: [Place]) {
  room = chart_reader.room(svg)
  expect edging.any(place => place.distance(origin) > 0.75 * room)
}

// Whether each stitch lands on one of its kind when `moved` changes its angle from the top.
fn looks_the_same(rounds: [List<Place>], moved: fn(F64) -> F64) -> Bool {
  rounds.all(places => {
    stitches = places.filter(place => not place.name.ends_with("sp"))
    stitches.all(stitch => {
      radius = stitch.points[0].distance(origin)
      angle = moved(turn(Point { x: 0.0, y: -1.0 }, stitch.points[0]))
      image = Point { x: -radius * angle.sin(), y: -radius * angle.cos() }

      // A symbol's angle is rounded to a tenth of a degree, which moves a long post's top.
      slack = blur + radius * 0.1.to_radians()
      stitches.any(twin => twin.distance(image) < slack and twin.name == stitch.name)
    })
  })
}

// One turn, of a fifth or less, and one mirror have to suit all of the rounds at once.
pub fn expect_symmetrical(rounds: [List<Place>], ring_chains: Size) {
  sectors = List.filled_by(8, extra => tau / F64(5 + extra))
  expect sectors.any(sector => looks_the_same(rounds, angle => angle + sector))

  mirrors = List.filled_by(ring_chains, at => tau * F64(at) / F64(2 * ring_chains))
  expect mirrors.any(mirror => looks_the_same(rounds, angle => 2.0 * mirror - angle))
}
