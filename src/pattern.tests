// Checks every rule from the outside, by working the printed instructions and reading the chart.
import math { tau }
import ./chart
import ./chart_reader
import ./composer { Request }
import ./crocheter { Worked }
import ./doily { Doily, NeedsClusters }
import ./gauge { Gauge, Measured }
import ./hands { Hand, Sizes, UsualHeight, Width, her_hand, thread }
import ./instructions
import ./lengths { Unit }
import ./placement { Place }
import ./reach
import ./round { Tolerance }
import ./title { Title }

const untitled = Title { text: "", may_shrink: true }

const full_names: List<(Text, Text)> = [
  ("ch", "chain"),
  ("sl st", "slip stitch"),
  ("sc", "single crochet"),
  ("dc", "double crochet"),
  ("tr", "treble crochet"),
  ("cl", "3-dc cluster"),
  ("tr-cl", "3-tr cluster"),
  ("beg-cl", "2-dc cluster"),
  ("beg-tr-cl", "2-tr cluster"),
  ("picot", "ch-3 picot"),
]

fn drawn(svg: Str, id: Str) -> List<Text> { chart_reader.signs(svg, id).map(sign => sign.name) }

// The chart's key and the written one both explain just the stitches that she made.
fn expect_keys(svg: Str, text: Str, used: Set<Text>) {
  entries = full_names.filter(entry => used.has(entry.0))
  expect drawn(svg, "key") == entries.map(entry => entry.0)
  expect chart_reader.captions(svg) == entries.map(((short, long)) => "{long} ({short})")

  key = (text.cut_text("(US terms)\n").1 else panic("there's a key")).cut_text("\n\n").0
  expect key.lines().map(line => line.cut(':').0.words().list().join(" "))
    == entries.map(((short, long)) => "{short} {long}") + ["sp the space under a chain"]
  expect key.contains("ch-3 picot: ch 3, sl st in top of the stitch just made")
  expect key.count("cluster")
    == key.count("cluster: keep each stitch's last loop on the hook, then draw through all loops")
}

// A round's length and height, by the estimates that README.md gives.
fn measure(places: [Text], size: Sizes) -> (F64, F64) {
  var length = 0.0, highest = 0.0
  for at, place in places {
    (across, up) = match place[..] {
      "picot" => (0.0, 0.0)
      "sc" => (size.width, size.single)
      "dc" => (size.width, size.height)
      "tr" => (size.width, size.treble)
      "cl" => (size.cluster, size.height)
      "tr-cl" => (size.cluster, size.treble)
      else => {
        chain = size.chain * F64(crocheter.chains_in(place) else panic("it's a space"))
        is_arch = places[at - 1] == "sc" or places[(at + 1) % places.size] == "sc"
        if is_arch { (0.8 * chain, size.single + 0.3 * chain) } else { (chain, 0.0) }
      }
    }

    length += across
    highest = max(highest, up)
  }

  (length, highest)
}

fn expect_count(line: Str, worked: Worked) {
  var total = 0
  for entry in line.trim_prefix("  Count: ").trim_suffix(".").split_text(", ") {
    (count, some(name)) = entry.cut(' ') else panic("expected a count and a name")
    found = worked.places.count(place => place == name.trim_suffix("s"))
    expect count.to_int() == found
    total += found
  }

  expect total == worked.places.size
}

// The program rounds each size down to a micrometer, and these tests don't.
const rounding = 0.001

table ruler(unit: Unit) -> (Str, F64) {
  :mm   => ("mm", 1_000.0)
  :cm   => ("cm", 10_000.0)
  :inch => ("in", 25_400.0)
}

// Each # in the wording stands for one of the sizes, to the nearest hundredth of the unit.
fn expect_sizes(line: Str, wording: Str, microns: [F64], unit: Unit) {
  (suffix, scale) = ruler(unit)
  expected = wording.replace("#", "# {suffix}")
  words = line.words().list()
  expect words.size == expected.words().count()

  var found = 0
  for at, word in expected.words().list() {
    if word == "#" {
      size = microns[found] / scale
      expect words[at].to_float() is some(shown) and (shown - size).abs() <= 0.005 + size * rounding
      found += 1
    } else {
      expect words[at] == word
    }
  }
}

fn gives_dc_alone(given: Gauge) -> Bool {
  [given.chain, given.cluster_width, given.sc_height, given.tr_height].all(each => each is none)
}

fn expect_gauge(line: Str, given: Gauge, unit: Unit) {
  size = hands.sizes(given)
  if gives_dc_alone(given) {
    wording = "Gauge: 10 dc or 10 ch are # long, and 10 rows of dc are # high."
    expect_sizes(line, wording, [10.0 * size.width, 10.0 * size.height], unit)
  } else {
    expect_sizes(
      line,
      "Gauge: 10 dc are # long, 10 ch #, and 10 cl #. 10 rows of dc are # high, of sc #, and of tr #.",
      [size.width, size.chain, size.cluster, size.height, size.single, size.treble].map(
        one => 10.0 * one
      ),
      unit,
    )
  }
}

fn expect_heading(lines: [Str], request: Request, radius: F64, rounds: Int, unit: Unit) {
  expect_sizes(lines[2], "Size: about # across, in {rounds} rounds.", [2.0 * radius], unit)
  expect_gauge(lines[3], request.gauge, unit)
  expect lines[4]
    == "Flatness: each round's estimated length is within {request.tolerance}% of its circle."
}

fn work_through(request: Request, unit: Unit = :cm) {
  expect_sound(composer.compose(request), request, unit)
}

fn expect_sound(piece: Doily, request: Request, unit: Unit) {
  svg = chart.svg(piece, untitled)
  text = instructions.write(piece, "", unit, lists_every_size: not gives_dc_alone(request.gauge))
  expect text.contains("Ring: Ch {piece.ring_chains}, join")
  expect drawn(svg, "ring") == List<Text>.filled(piece.ring_chains, "ch") + ["sl st"]
  expect chart_reader.hidden(svg, "ring") == []

  rounds = crocheter.work_pattern(text)
  expect rounds.size == piece.rounds.size and rounds.size == svg.count("id=\"round-")
  expect reach.steep_drops(rounds, request.gauge) == []

  sizes = hands.sizes(request.gauge)
  var radius = F64(piece.ring_chains) * sizes.chain / tau
  var used = Set<Text>(), all_signs = chart_reader.signs(svg, "ring")
  var charted: List<List<Place>> = [placement.expect_ring(all_signs, sizes)]
  for at, printed in rounds {
    worked = printed.worked
    made = worked.steps.map(step => step.name)
    signs = chart_reader.signs(svg, "round-{at + 1}")
    expect signs.map(sign => sign.name) == made
    expect_count(printed.count_line, worked)
    used.extend(made)
    all_signs.extend(signs)

    meant = piece.rounds[at]
    anchors = List
      .filled_by(meant.repeats, repeat => repeat * meant.motif.span)
      .flat_map(start => meant.motif.groups.map(group => start + group.anchor))
    if at > 0 { expect worked.anchors == anchors }

    (length, height) = measure(worked.places, sizes)
    radius += height
    expect (length / (tau * radius) - 1.0).abs() <= F64(request.tolerance) / 100.0 + rounding
    expect_sizes(printed.length_line, "Length: #, on a circle of #.", [length, tau * radius], unit)

    (inner, outer) = ((radius - height) / sizes.width, radius / sizes.width)
    charted.push(placement.expect_round(signs, worked, charted[at], inner, outer, sizes))
    placement.expect_legible(svg, at + 1, signs)
  }

  expect_heading(text.lines(), request, radius, rounds.size, unit)
  expect_keys(svg, text, used)
  placement.expect_dots_apart(svg, all_signs)
  placement.expect_fills_page(svg, charted[rounds.size])
  placement.expect_symmetrical(charted, piece.ring_chains)
  expect (2.0 * radius - F64(request.diameter)).abs()
    <= F64(request.gauge.height) + 2.0 * radius * rounding
}

// Diameters, in dc heights. A small one may have no room for a doily.
type FewHeightsAcross = Int where 4 <= it <= 24
type HeightsAcross = Int where 14 <= it <= 50

test "a pattern can be worked as it's written, lies flat and matches its chart" (
  width: Width,
  percent: UsualHeight,
  across: HeightsAcross,
  seed: Int,
  unit: Unit,
) {
  set_time_limit(120s)
  height = width * percent / 100
  size = Gauge { width, height }
  work_through(Request { diameter: height * across, gauge: size, tolerance: 5, seed }, unit)
}

test "a large pattern is sound, at a narrow or a wide tolerance" {
  set_time_limit(120s)
  size = Gauge { width: 2_000, height: 6_000 }

  // At 3%, only about half of all seeds find this one.
  (tolerance, seed) = each((3, 5), (3, 13), (5, 5), (5, 7), (99, 5), (99, 7))
  work_through(Request { diameter: 480_000, gauge: size, tolerance, seed })
}

test "a pattern with a round of more than a thousand repeats is sound" {
  set_time_limit(120s)
  size = Gauge { width: 2_000, height: 15_640 }
  work_through(Request { diameter: 750_720, gauge: size, tolerance: 99, seed: 561 })
}

type OddHeight = Int where 200 <= it <= 20_000

test "any tolerance, in squat or lanky stitches, gives a sound pattern or none" (
  height: OddHeight,
  across: FewHeightsAcross,
  tolerance: Tolerance,
  seed: Int,
) {
  set_time_limit(120s)
  size = Gauge { width: 2_000, height }
  request = Request { diameter: height * across, gauge: size, tolerance, seed }
  work_through(request) catch composer.NothingFits {} {}
}

test "any hand that she can measure gives a sound pattern or none" (
  hand: Hand,
  across: FewHeightsAcross,
  tolerance: Tolerance,
  seed: Int,
) {
  set_time_limit(120s)
  size = hand.gauge()
  request = Request { diameter: size.height * across, gauge: size, tolerance, seed }
  work_through(request) catch composer.NothingFits {} {}
}

type Slightly = Int where 0 <= it <= 15

test "the low stitches and short chains that crowd slip stitches most give a sound pattern or none" (
  above_least: [Slightly; 3],
  cluster: hands.HalfToTwice,
  across: HeightsAcross,
  tolerance: Tolerance,
  seed: Int,
) {
  set_time_limit(120s)
  size = Hand {
    width: 2_000,
    height: 101 + above_least[0],
    chain: 50 + above_least[1],
    cluster,
    single: 20 + above_least[2],
    treble: none,
  }.gauge()

  request = Request { diameter: size.height * across, gauge: size, tolerance, seed }
  work_through(request) catch composer.NothingFits {} {}
}

test "symbols stand on their anchors in charts that once had them astray" {
  (diameter, height, tolerance, seed) = each(
    (56_000, 5_600, 5, 146),     // Figures floated over the lower arches of an uneven net.
    (205_200, 5_400, 5, 4),      // A block's outer feet stood on the stitches beside its space.
    (114_080, 2_480, 5, 42),     // So did a single crochet.
    (17_500, 700, 25, 261),      // A post was too short to hold its slash.
    (275_940, 13_140, 99, 181),  // A slip stitch missed a long chain.
    (42_000, 3_000, 5, 28),      // A cluster leaned across its beginning chains.
    (93_562, 13_366, 45, 8),     // Long beginning chains curved across their cluster.
  )
  work_through(Request { diameter, gauge: Gauge { width: 2_000, height }, tolerance, seed })
}

test "symbols stand on their anchors in short chains, between narrow clusters" {
  (diameter, height, treble, seed) =
    each((348_462, 8_000, 8_007, 625), (142_635, 5_412, 10_824, 718))
  size = Gauge {
    width: 2_000,
    height,
    chain: each(1_000, 1_304),
    cluster_width: 1_000,
    tr_height: Measured(treble),
  }

  work_through(Request { diameter, gauge: size, tolerance: 99, seed })
}

test "symbols stand on their anchors in short arches, between tall single crochets" {
  size = Gauge { width: 2_000, height: 4_391, chain: 1_000, sc_height: 4_386, tr_height: 8_782 }
  work_through(Request { diameter: 192_928, gauge: size, tolerance: 5, seed: 211 })
}

test "a doily in four sizes of her own is sound" {
  work_through(Request { diameter: 300_000, gauge: her_hand, tolerance: 5, seed: 1 })
}

test "a round's three slip stitches are three dots, even where a short sc is joined" {
  size = Gauge {
    width: 2_000,
    height: 5_500,
    chain: 1_500,
    cluster_width: 2_300,
    sc_height: 1_700,
    tr_height: 7_100,
  }

  (seed, number) = each((446, 8), (145, 10), (197, 8))
  svg = chart.svg(
    composer.compose(Request { diameter: 280_000, gauge: size, tolerance: 5, seed }),
    untitled,
  )
  signs = chart_reader.signs(svg, "round-{number}")
  expect signs.count(sign => sign.name == "sl st") == 3
  placement.expect_dots_apart(svg, signs)
}

test "slip stitches over a bunched chain each find room beside their places" {
  size = Gauge { width: 2_000, height: 2_112, chain: 1_000, cluster_width: 4_000, tr_height: 2_113 }
  work_through(Request { diameter: 78_144, gauge: size, tolerance: 99, seed: 511 })
}

// What she makes of each round, from the printed words.
fn as_worked(piece: Doily) -> List<Worked> {
  crocheter.work_pattern(instructions.write(piece, "", :cm, lists_every_size: false))
    .map(printed => printed.worked)
}

fn in_plain_stitches(places: [Text]) -> List<Text> {
  places.map(place => place.replace("tr-cl", "tr").replace("cl", "dc"))
}

// She works a design with its clusters and without, and only those stitches may differ. If it's
// refused, the round that's named has to be the first that wouldn't lie flat.
fn work_without_clusters(request: Request) {
  design = composer.compose(request)
  clustered = as_worked(design)
  piece = design.without_clusters() catch e {
    for at, worked in clustered[..e.round_number] {
      (length, _) = measure(in_plain_stitches(worked.places), hands.sizes(request.gauge))
      ease = length / (tau * F64(design.rounds[at].radius)) - 1.0
      excess = ease.abs() - F64(request.tolerance) / 100.0
      expect if at + 1 == e.round_number { excess > -rounding } else { excess < rounding }
    }

    fail e
  }

  expect_sound(piece, request, :cm)
  expect piece.ring_chains == design.ring_chains and piece.rounds.size == clustered.size
  for at, worked in as_worked(piece) {
    expect worked.steps.all(step => not step.name.contains("cl"))
    expect worked.places == in_plain_stitches(clustered[at].places)
    expect worked.footings == clustered[at].footings
  }
}

test "if her clusters are as wide as her dc, any design can be worked without them" (
  hand: Hand,
  across: FewHeightsAcross,
  tolerance: Tolerance,
  seed: Int,
) {
  set_time_limit(120s)
  size = Gauge { ..hand.gauge(), cluster_width: none }
  request = Request { diameter: size.height * across, gauge: size, tolerance, seed }
  work_without_clusters(request) catch composer.NothingFits {} {}
}

test "whatever her clusters' width, a design is refused without them only if it wouldn't lie flat" (
  hand: Hand,
  cluster: hands.HalfToTwice,
  across: FewHeightsAcross,
  tolerance: Tolerance,
  seed: Int,
) {
  set_time_limit(120s)
  size = Hand { ..hand, cluster }.gauge()
  request = Request { diameter: size.height * across, gauge: size, tolerance, seed }
  work_without_clusters(request) catch e { expect e is composer.NothingFits(_) | NeedsClusters(_) }
}

test "everyday doilies, whose petals end in clusters, can be worked without them" {
  set_time_limit(120s)
  work_without_clusters(Request {
    diameter: 300_000,
    gauge: thread,
    tolerance: 5,
    seed: each(1..=8),
  })
}

fn everyday_chart() -> Text {
  chart.svg(
    composer.compose(Request { diameter: 200_000, gauge: thread, tolerance: 5, seed: 1 }),
    untitled,
  )
}

test "a round's number doesn't hide a chain of its last arch" {
  expect chart_reader.hidden(everyday_chart(), "round-9") == []
}

test "numbers find the gaps in an open pattern, and don't share one" {
  svg = everyday_chart()
  for number in 1..=svg.count(`id="round-`) {
    expect chart_reader.on_numbers(svg, "round-{number}") == []

    spot = chart_reader.label(svg, number).0
    for earlier in 1..number {
      expect spot.distance(chart_reader.label(svg, earlier).0) > 13.0
    }
  }
}

test "numbers are dark enough to read, and pale enough for a symbol to show on them" {
  expect 0.4 <= chart_reader.label_shade(everyday_chart()) <= 0.6
}

test "a beginning cluster isn't drawn through the chains that lift the hook" {
  signs = chart_reader.signs(everyday_chart(), "round-3").filter(sign => sign.name != "sl st")
  expect signs[2].name == "beg-cl"
  placement.expect_beside(signs[..2], signs[2])
}

test "measurements that no thread has give a sound pattern or none" {
  set_time_limit(120s)
  (diameter, width, height) = each(
    (100, 100, 100),
    (100, 100_000_000, 100_000_000),
    (100_000_000, 100, 100_000_000),
    (100_000_000, 100_000_000, 100),
    (100_000_000, 2_000_000, 5_000_000),
    (100_000, 5_000, 2_000),
    (100_000, 100, 5_000),
  )
  size = Gauge { width, height }
  work_through(Request {
    diameter,
    gauge: size,
    tolerance: each(1, 99),
    seed: -1,
  }) catch composer.NothingFits {} {}
}
