// The figures, and the recipes that anchor them in the round before.
import ./fitting { Draft, Gap }
import ./gauge { Gauge, Stitch }
import ./motif { Chains, Edge, Figure, Group, Motif, Part }

pub fn fan(stitch: Stitch, count: Int) -> Figure { List.filled(count, Part.stitch(stitch)) }

// Two fans with an eye of chains between them. With one stitch a side, it's a V.
pub fn shell(stitch: Stitch, side: Int, eye: Chains) -> Figure {
  fan(stitch, side) + [:chain(eye)] + fan(stitch, side)
}

// Three clusters from one place.
pub fn trefoil(stitch: Stitch, eye: Chains) -> Figure {
  shell(stitch, 1, eye) + [:chain(eye), :stitch(stitch)]
}

// A fan with a chain between its stitches, and a picot on every other one.
pub fn picot_fan(stitch: Stitch, picots: Int) -> Figure {
  rib: List<Part> = [:chain(1), :stitch(stitch), :picot, :chain(1), :stitch(stitch)]
  fan(stitch, 1) + rib.repeat(picots)
}

// Adds a picot to the middle of a figure.
pub fn tipped(take figure: Figure) -> Figure {
  middle = figure.size.ceil_div(2)
  figure[..middle] + [:picot] + figure[middle..]
}

// How to work a round. Openings that get no figure get a single crochet, and so grow arches.
pub type Recipe =
  | each(Figure)  // a figure in each opening
  | spaced(Figure, fewest: Int, most: Int)  // a figure, and then this many openings without one
  | apart(Figure)  // a figure in every other opening, skipping the rest
  | scallops(Figure)  // a figure in every other opening, held down between
  | crown(Figure)  // a figure in each straight chain, such as a shell's eye
  | spread(Stitch)  // a stitch on each stitch of a fan, with chains between
  | taper  // the same without the chains, leaving out the fan's ends
  | fill  // solid double crochet, over an edge that has no arches

// The ways to follow a recipe on this edge. Nothing here says that they divide evenly or lie flat.
pub fn Recipe.drafts(self, edge: Edge, gauge: Gauge) -> List<Draft> {
  unit = shortest_repeat(edge)
  motifs = match self {
    :each(figure) => alternations(unit, gauge, [figure])
    :scallops(figure) => alternations(unit, gauge, [figure, fan(:single, 1)])
    :apart(figure) => alternations(unit, gauge, [figure, none])
    :spaced(figure, fewest, most) => {
      var all = List<Motif>()
      for between in fewest..=most {
        var cycle: List<Figure?> = [figure]
        cycle.grow_by(between, fan(:single, 1))
        all.append(alternations(unit, gauge, cycle))
      }

      all
    }
    :crown(figure) =>
      among_arches(unit, gauge, at => if unit[at] is :chain(_) { figure } else { none })
    :spread(stitch) =>
      among_arches(unit, gauge, at => if unit[at].is_tall() { fan(stitch, 1) } else { none })
    :taper => among_arches(unit, gauge, at => tapered(unit, at))
    :fill => [-1, 0, 1, 2].filter_map(extra => filled(unit, extra))
  }

  motifs
    .filter(each => has_room(each, edge))
    .map(each => Draft { motif: each, bars: @bars(), slopes: @slopes(), arches: @arches() })
}

// Scallops only stand out if they're close together.
fn Recipe.slopes(self) -> Gap {
  if self is :scallops(_) { Gap { fewest: 0, most: 2 } } else { Gap { fewest: 1, most: 5 } }
}

// A short arch between runs of single crochet gives lengths that fall between those of other
// rounds.
fn Recipe.arches(self) -> Gap {
  is_run = self is :each(figure) and figure.count(part => part is :stitch(:single)) > 1
  Gap { fewest: if is_run { 2 } else { 3 }, most: 7 }
}

fn Recipe.bars(self) -> Gap {
  match self {
    :each(figure) if figure[0] is :stitch(:cluster | :treble_cluster) => Gap { fewest: 2, most: 5 }
    :each(_) | :spaced(_, _, _) => Gap { fewest: 0, most: 5 }
    :apart(_) | :crown(_) => Gap { fewest: 2, most: 5 }
    :spread(_) => Gap { fewest: 1, most: 2 }
    :taper | :fill | :scallops(_) => Gap { fewest: 0, most: 0 }
  }
}

// A round of V's with as many chains between them as inside has twice the repeats it was worked in.
// Noticing that lets the count of repeats grow with the doily.
fn shortest_repeat(edge: Edge) -> [Part] {
  for size in 1..edge.parts.size {
    if edge.repeats_every(size) { return edge.parts[..size] }
  }

  edge.parts
}

// How many tall stitches stand unbroken before and after the one at `at`.
fn neighbors(unit: [Part], at: Int) -> (Int, Int)? {
  if not unit[at].is_tall() { return none }
  first = (unit[..at].find_last_where(part => not part.is_tall()) else -1) + 1
  (at - first, (unit[at..].find_where(part => not part.is_tall()) else unit.size - at) - 1)
}

// A short arch lies too far below the edge for the next round to reach.
fn is_high_arch(unit: [Part], at: Int, gauge: Gauge) -> Bool {
  unit[at] is :arch(chains)
    and chains > 1
    and unit.all(part => 5 * unit[at].height(gauge) >= 3 * part.height(gauge))
}

// An opening is a straight chain, a high arch or the middle stitch of a wide fan.
fn is_opening(unit: [Part], at: Int, gauge: Gauge) -> Bool {
  unit[at] is :chain(_)
    or is_high_arch(unit, at, gauge)
    or (neighbors(unit, at) is some((before, after)) and before == after and before >= 2)
}

// Deals the figures of `cycle` out to the openings in turn, beginning with each of them. A solid
// edge has no openings, so it's worked into at each of a few even spacings.
fn alternations(unit: [Part], gauge: Gauge, cycle: [Figure?]) -> List<Motif> {
  openings = List.filled_by(unit.size, at => at).filter(at => is_opening(unit, at, gauge))
  var dealt = List<Motif?>()
  for first in 0..cycle.size {
    turned = cycle[first..] + cycle[..first]
    dealt.push(deal(openings, unit.size, turned))
    if unit is not [:stitch(_)] { continue }
    for stride in 2..=5 {
      for offset in 0..stride { dealt.push(deal([offset], stride, turned)) }
    }
  }

  dealt.filter_map(each => each)
}

fn deal(openings: [Int], period: Int, cycle: [Figure?]) -> Motif? {
  // Otherwise the figures would drift across the pattern below, and make a long, muddled repeat.
  if openings.size != 1 and openings.size % cycle.size != 0 { return none }

  periods = if openings.size == 1 { cycle.size } else { 1 }
  var groups = List<Group>()
  for turn in 0..periods * openings.size {
    figure = cycle[turn % cycle.size] else continue
    anchor = turn / openings.size * period + openings[turn % openings.size]
    groups.push(Group { anchor, figure })
  }

  if groups.is_empty() { none } else { Motif { span: periods * period, groups } }
}

// Works the figures that `figure_at` gives, with a net of arches between them. The net gains an
// arch if it uses the slopes that lead up to the figures below, and loses one if it skips them.
fn among_arches(unit: [Part], gauge: Gauge, figure_at: fn(Int) -> Figure?) -> List<Motif> {
  var wider = List<Group>(), narrower = List<Group>(), has_figure = false
  for at in 0..unit.size {
    if figure_at(at) is some(figure) {
      has_figure = true
      wider.push(Group { anchor: at, figure })
      narrower.push(Group { anchor: at, figure })
    } else if is_high_arch(unit, at, gauge) {
      group = Group { anchor: at, figure: fan(:single, 1) }
      wider.push(group)
      is_slope = unit[at - 1].is_tall() or unit[(at + 1) % unit.size].is_tall()
      if not is_slope { narrower.push(group) }
    }
  }

  if not has_figure { return [] }
  var motifs: List<Motif> = [Motif { span: unit.size, groups: wider }]
  motifs.push_unique(Motif { span: unit.size, groups: narrower })
  motifs
}

// A petal loses a stitch at each side, and ends in a cluster.
fn tapered(unit: [Part], at: Int) -> Figure? {
  match try neighbors(unit, at) {
    (0, _) | (_, 0) => none
    (1, 1) => fan(:cluster, 1)
    else => fan(:double, 1)
  }
}

// A stitch on each stitch, and in each space as many as it has chains, plus `extra`.
fn filled(unit: [Part], extra: Int) -> Motif? {
  var groups = List<Group>()
  for anchor, part in unit {
    count = match part {
      :stitch(_) => 1
      :chain(chains) if chains + extra > 0 => chains + extra
      else => return none
    }

    groups.push(Group { anchor, figure: fan(:double, count) })
  }

  Motif { span: unit.size, groups }
}

// The posts that a part puts into its anchor.
table posts(part: Part) -> Int {
  :stitch(:cluster) or :stitch(:treble_cluster) => 3
  :stitch(_) => 1
  else       => 0
}

// The posts that can be crowded into a part.
fn room(part: Part) -> Int {
  match part {
    :chain(chains) | :arch(chains) => 3 * chains + 1
    :stitch(_) => 7
    :picot => 0
  }
}

fn has_room(proposed: Motif, edge: Edge) -> Bool {
  proposed.groups.all(group => {
    under = edge.part_at(group.anchor)

    // Single crochets are too short to fan out, so several need a chain each to stand on.
    singles = group.figure.count(part => part is :stitch(:single))
    group.figure.sum(posts) <= room(under) and singles <= max(under.chains(), 1)
  })
}
