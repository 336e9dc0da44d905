// What one repeat of a round is made of, and how much room it's estimated to take.
import ./estimates
import ./gauge { Gauge, Stitch }
import ./plain

pub type Chains = Int where 1 <= it <= 12

// One piece of a round's outer edge. A chain lies straight, and an arch is a chain that stands up
// in a curve. Either makes one space for the next round to work into.
pub type Part = stitch(Stitch) | chain(Chains) | arch(Chains) | picot

pub fn Part.is_space(self) -> Bool { self is :chain(_) | :arch(_) }

pub fn Part.is_tall(self) -> Bool { self is :stitch(stitch) and stitch != :single }

pub fn Part.chains(self) -> Int {
  if self is :chain(chains) | :arch(chains) { chains } else { 0 }
}

fn Part.plain(self) -> Part {
  if self is :stitch(stitch) { :stitch(stitch.plain()) } else { self }
}

// An arch that's pulled up at its middle is taken to be two 3-4-5 triangles. So it spans 4/5 of its
// chain's length, and rises by 3/10 of it above the single crochet that it springs from.
pub fn Part.width(self, gauge: Gauge) -> Int {
  match self {
    :stitch(stitch) => gauge.width_of(stitch)
    :chain(chains) => gauge.chain_length() * chains
    :arch(chains) => gauge.chain_length() * chains * 4 / 5
    :picot => 0
  }
}

// How far this part lifts its round. A straight chain or a picot only rides on its neighbors.
pub fn Part.height(self, gauge: Gauge) -> Int {
  match self {
    :stitch(stitch) => gauge.height_of(stitch)
    :arch(chains) => gauge.height_of(:single) + gauge.chain_length() * chains * 3 / 10
    :chain(_) | :picot => 0
  }
}

// All that's worked into one place, such as a shell's (2 dc, ch 2, 2 dc).
pub type Figure = List<Part> where it.size > 0 and it[0] is :stitch(_)

// A figure, and the chain that leads on to the next. `anchor` is the part of the round before that
// the figure is worked into, counted from where this repeat begins.
pub data Group { anchor: Int, figure: Figure, link: Part? = none }

pub fn Group.parts(self) -> List<Part> {
  if @link is some(link) { @figure + [link] } else { @figure }
}

fn Group.without_clusters(self) -> Group {
  Group {
    anchor: @anchor,
    figure: @figure.map(part => part.plain()),
    link: @link.map(part => part.plain()),
  }
}

// One repeat. It moves along `span` parts of the round before.
pub data Motif { span: Int, groups: List<Group> } where groups.size > 0

pub spec fn parts_of(groups: [Group]) -> [Part] {
  last = groups.last() else return []
  unlinked = parts_of(groups[..groups.size - 1]) + last.figure
  if last.link is some(link) { unlinked + [link] } else { unlinked }
}

pub fn Motif.parts(self) -> List<Part> {
  claim result == parts_of(@groups)
  claim result.size > 0 and result[0] == @groups[0].figure[0]

  // This is the search's busiest code, so it allocates only once.
  var parts = List<Part>()
  parts.reserve(@groups.sum(group => group.figure.size + 1))
  for at, group in @groups {
    invariant parts == parts_of(@groups[..at])
    invariant if at > 0 { parts.size > 0 and parts[0] == @groups[0].figure[0] }

    parts.extend(group.figure)
    if group.link is some(link) { parts.push(link) }
  }

  parts
}

// For each of the parts, the anchor of the group that it's in.
pub spec fn anchors_of(groups: [Group]) -> [Int] {
  claim result.size == parts_of(groups).size

  last = groups.last() else return []
  anchors_of(groups[..groups.size - 1]) + parts_of([last]).map(_ => last.anchor)
}

pub fn Motif.anchors(self) -> List<Int> {
  claim result == anchors_of(@groups)

  var anchors = List<Int>()
  for group in @groups {
    anchors.grow_by(group.figure.size + Int(group.link is not none), group.anchor)
  }

  anchors
}

pub fn Motif.length(self, gauge: Gauge) -> Int {
  claim result == estimates.length(parts_of(@groups), gauge)

  @parts().sum(part => part.width(gauge))
}

pub fn Motif.height(self, gauge: Gauge) -> Int {
  claim estimates.is_highest(result, parts_of(@groups), gauge)

  @parts().map(part => part.height(gauge)).max() else panic("a motif has a stitch")
}

pub fn Motif.without_clusters(self) -> Motif {
  claim result.span == @span and plain.are_same_groups(result.groups, @groups)

  Motif { span: @span, groups: @groups.map(group => group.without_clusters()) }
}

// How high each place of a round stands above the ring, until they repeat.
pub type Levels = List<Int> where it.size > 0

pub fn level_at(levels: Levels, place: Int) -> Int { levels[place.floor_mod(levels.size)] }

// The outside of the work so far: `parts`, `repeats` times over, on a circle of this radius.
pub data Edge { parts: List<Part>, repeats: Int, radius: Int, levels: Levels = [0] }
  where parts.size > 0 and repeats > 0 and (parts.size * repeats) % levels.size == 0

pub fn Edge.size(self) -> Int { @parts.size * @repeats }

pub fn Edge.part_at(self, index: Int) -> Part { @parts[index.floor_mod(@parts.size)] }

// Whether the edge looks the same after moving along it by this many parts.
pub fn Edge.repeats_every(self, span: Int) -> Bool {
  claim result
    == every at in 0..@parts.size { @parts[(at + span).floor_mod(@parts.size)] == @parts[at] }

  for index, part in @parts {
    if @part_at(index + span) != part { return false }
  }

  true
}

// The foundation ring. Each of its chains is a place, which spreads the first round evenly.
pub fn Edge.ring(chains: Chains, gauge: Gauge) -> Edge {
  claim result.parts == [:chain(1)] and result.repeats == chains and result.levels == [0]
  claim estimates.is_radius_of_ring(result.radius, chains, gauge)

  Edge { parts: [:chain(1)], repeats: chains, radius: gauge.chain_length() * chains * 113 / 710 }
}
