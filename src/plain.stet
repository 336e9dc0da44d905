// What "without clusters" means, for the claims. It's written apart from the code, so that a slip
// there can't change it.
import ./estimates
import ./gauge { Gauge }
import ./motif { Group, Part, parts_of }
import ./round { Round }
import ./symbols { Symbol }

spec fn in_place_of(part: Part) -> Part {
  match part {
    :stitch(:cluster) => :stitch(:double)
    :stitch(:treble_cluster) => :stitch(:treble)
    else => part
  }
}

spec fn replaced(parts: [Part]) -> [Part] { parts.map(part => in_place_of(part)) }

pub spec fn are_same_groups(plain: [Group], groups: [Group]) -> Bool {
  plain.size == groups.size and every at, group in groups {
    plain[at].anchor == group.anchor
      and plain[at].figure == replaced(group.figure)
      and plain[at].link == group.link.map(link => in_place_of(link))
  }
}

pub spec fn would_lie_flat(worked: Round) -> Bool {
  length = estimates.length(replaced(parts_of(worked.motif.groups)), worked.gauge)
  round.is_flat(worked.repeats * length, worked.radius, worked.tolerance)
}

pub spec fn is_same_round(plain: Round, worked: Round) -> Bool {
  plain.repeats == worked.repeats
    and plain.radius == worked.radius
    and plain.motif.span == worked.motif.span
    and are_same_groups(plain.motif.groups, worked.motif.groups)
    and parts_of(plain.motif.groups) == replaced(parts_of(worked.motif.groups))
}

pub spec fn has_no_clusters(worked: Round) -> Bool {
  every part in parts_of(worked.motif.groups) { part is not :stitch(:cluster | :treble_cluster) }
}

pub proof fn parts_follow_groups(plain: [Group], groups: [Group]) {
  require are_same_groups(plain, groups)
  claim parts_of(plain) == replaced(parts_of(groups))

  if groups.size > 0 {
    parts_follow_groups(plain[..plain.size - 1], groups[..groups.size - 1])
  }
}

pub proof fn is_as_high(parts: [Part], height: Int, size: Gauge) {
  require estimates.is_highest(height, parts, size)
  claim every other: Int {
    if estimates.is_highest(other, replaced(parts), size) { other == height }
  }
}

// The chart's marks and the script's steps both have this count, so neither has a cluster, even
// where the round begins.
pub proof fn none_is_made(worked: Round, symbol: Symbol) {
  require has_no_clusters(worked)
  require symbol is :cluster | :treble_cluster | :first_cluster | :first_treble_cluster
  claim symbols.count_in_round(worked, symbol) == 0
}
