// The rules for a round. The composer only proposes motifs, and this module decides.
import ./estimates
import ./gauge { Gauge }
import ./levels
import ./motif { Edge, Levels, Motif, parts_of }
import ./plain

// How far a round's length may be from its circle's, in percent.
pub type Tolerance = Int where 1 <= it <= 99

pub type Rejection =
  | uneven          // its repeats don't go around a whole number of times
  | missing_anchor  // it works into something that isn't there, or goes backward
  | ruffles         // it's too long for its circle
  | cups            // it's too short
  | too_steep       // its thread doesn't reach from some stitch to the next

// 710/113 is within one part in ten million of 2π.
pub spec fn is_flat(length: Int, radius: Int, tolerance: Int) -> Bool {
  710 * radius * (100 - tolerance) <= 113 * length * 100 <= 710 * radius * (100 + tolerance)
}

spec fn divides(motif: Motif, below: Edge) -> Bool {
  motif.span > 0 and (below.parts.size * below.repeats) % motif.span == 0
}

spec fn is_anchored(motif: Motif, below: Edge) -> Bool {
  size = below.parts.size
  (every at in 0..size {
    below.parts[(at + motif.span).floor_mod(size)] == below.parts[at]
  })
    and every at, group in motif.groups {
      0 <= group.anchor < motif.span
        and below.parts[group.anchor % size] != :picot
        and (at == 0 or motif.groups[at - 1].anchor < group.anchor)
    }
}

// A motif that has been accepted for working on the edge `below`.
pub type Round {
  pub readonly below: Edge,
  pub readonly motif: Motif,
  pub readonly gauge: Gauge,
  pub readonly tolerance: Tolerance,
  pub readonly repeats: Int,
  pub readonly radius: Int,
  pub readonly length: Int,
  pub readonly levels: Levels,
}
  claim @repeats > 0 and @repeats * @motif.span == @below.parts.size * @below.repeats
  claim is_anchored(@motif, @below)
  claim estimates.has_true_arches(parts_of(@motif.groups))
  claim @length == @repeats * estimates.length(parts_of(@motif.groups), @gauge)
  claim estimates.is_highest(@radius - @below.radius, parts_of(@motif.groups), @gauge)
  claim is_flat(@length, @radius, @tolerance)
  claim estimates.has_true_stitch_levels(@levels, @below, @motif, @repeats, @gauge)
  claim estimates.has_true_space_levels(@levels, parts_of(@motif.groups), @repeats, @gauge)
  claim estimates.is_within_reach(@levels, parts_of(@motif.groups), @repeats, @gauge)

pub fn Round.new(below: Edge, motif: Motif, gauge: Gauge, tolerance: Tolerance) -> Round {
  require estimates.has_true_arches(motif.parts())
  claim if succeeds {
    result.below == below
      and result.motif == motif
      and result.gauge == gauge
      and result.tolerance == tolerance
      and result.radius == below.radius + motif.height(gauge)
      and result.length == result.repeats * motif.length(gauge)
  }

  // A motif that keeps the rules is never rejected.
  claim if divides(motif, below) and is_anchored(motif, below) {
    times = below.size() / motif.span
    reached = levels.of_round(below, motif, times, gauge)
    succeeds
      == (is_flat(times * motif.length(gauge), below.radius + motif.height(gauge), tolerance)
        and estimates.is_within_reach(reached, parts_of(motif.groups), times, gauge))
  }

  claim if fails Rejection.ruffles or fails Rejection.cups {
    motif.span > 0
      and not is_flat(
        below.size() / motif.span * motif.length(gauge),
        below.radius + motif.height(gauge),
        tolerance,
      )
  }

  if motif.span <= 0 or below.size() % motif.span != 0 { fail Rejection.uneven }
  if not has_anchors(motif, below) { fail Rejection.missing_anchor }

  repeats = below.size() / motif.span
  radius = below.radius + motif.height(gauge)
  length = repeats * motif.length(gauge)
  excess = (113 * length - 710 * radius) * 100
  allowance = 710 * radius * tolerance
  if excess > allowance { fail Rejection.ruffles }
  if excess < -allowance { fail Rejection.cups }

  edge = Edge {
    parts: motif.parts(),
    repeats,
    radius,
    levels: levels.of_round(below, motif, repeats, gauge),
  }

  if not levels.can_reach(edge, gauge) { fail Rejection.too_steep }

  Round { below, motif, gauge, tolerance, repeats, radius, length, levels: edge.levels }
}

fn has_anchors(motif: Motif, below: Edge) -> Bool {
  claim result == is_anchored(motif, below)

  for at, group in motif.groups {
    if not 0 <= group.anchor < motif.span { return false }
    if below.part_at(group.anchor) is :picot { return false }
    if at > 0 and motif.groups[at - 1].anchor >= group.anchor { return false }
  }

  below.repeats_every(motif.span)
}

// What this round leaves for the next one.
pub fn Round.edge(self) -> Edge {
  claim result.parts == parts_of(@motif.groups)
  claim result.repeats == @repeats and result.radius == @radius and result.levels == @levels

  Edge { parts: @motif.parts(), repeats: @repeats, radius: @radius, levels: @levels }
}

// The same round in plain stitches, or none if they wouldn't lie flat. `below` is the edge that it
// was worked on, but in plain stitches too.
pub fn Round.without_clusters(self, below: Edge) -> Round? {
  proved require below.radius == @below.radius and below.repeats == @below.repeats
  proved require below.parts.size == @below.parts.size
  claim (result is not none) == plain.would_lie_flat(self)
  claim if result is some(made) {
    made.below == below
      and made.gauge == @gauge
      and made.tolerance == @tolerance
      and plain.is_same_round(made, self)
      and plain.has_no_clusters(made)
  }

  replaced = @motif.without_clusters()
  proof plain.parts_follow_groups(replaced.groups, @motif.groups)
  proof plain.is_as_high(parts_of(@motif.groups), @radius - @below.radius, @gauge)
  prove below.parts.size * below.repeats / @motif.span == @repeats
  Round(below, replaced, @gauge, @tolerance) catch e {
    if e is not :ruffles | :cups { panic("plain stitches only change a round's length") }
    return none
  }
}

pub fn Round.circumference(self) -> Int {
  // It's that of a true circle, rounded down.
  claim if @radius > 0 {
    628_318 * @radius - 100_000 < result * 100_000 <= 628_319 * @radius
  }

  710 * @radius / 113
}

// How much longer the round is than its circle, as a fraction. It's negative for a short round.
pub fn Round.ease(self) -> F64 { F64(@length) / F64(@circumference()) - 1.0 }

// However many repeats in she is, the crocheter hasn't run past the end of the round before, and
// finds under her hook just what she found in the first repeat.
pub proof fn every_repeat_finds_its_place(round: Round, repeat: Int, group: Int) {
  require 0 <= repeat < round.repeats, 0 <= group < round.motif.groups.size

  spec anchor = round.motif.groups[group].anchor
  spec place = repeat * round.motif.span + anchor
  spec parts = round.below.parts
  claim 0 <= place < parts.size * round.below.repeats
  claim parts[place % parts.size] == round.below.part_at(anchor)
  claim parts[place % parts.size] is :stitch(_) | :chain(_) | :arch(_)

  if repeat > 0 {
    every_repeat_finds_its_place(round, repeat - 1, group)
    remainder_of_sum((repeat - 1) * round.motif.span + anchor, round.motif.span, parts.size)
  }
}

proof fn remainder_of_sum(a: Int, b: Int, size: Int) {
  require a >= 0, b >= 0, size > 0
  claim (a + b) % size == (a % size + b).floor_mod(size)
}

// The fraction that stands for 2π lets no ruffle through: the real one is from 6.28318 to 6.28319.
pub proof fn fits_a_true_circle(round: Round) {
  claim round.length * 100 * 100_000 <= 628_319 * round.radius * (100 + round.tolerance)
  claim round.length * 100 * 100_000 >= 628_318 * round.radius * (100 - round.tolerance)
}
