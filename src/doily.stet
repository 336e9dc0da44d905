// A piece of work: a ring, and rounds that are each worked into the one before.
import ./gauge { Gauge }
import ./motif { Chains, Edge, Motif, parts_of }
import ./plain
import ./round { Round, Tolerance }

pub type Doily {
  pub readonly gauge: Gauge,
  pub readonly tolerance: Tolerance,
  pub readonly ring_chains: Chains,
  pub readonly rounds: List<Round> = [],
}
  claim every each in @rounds { each.gauge == @gauge and each.tolerance == @tolerance }
  claim if @rounds.size > 0 { @rounds[0].below == Edge.ring(@ring_chains, @gauge) }
  claim every at in 1..@rounds.size { @rounds[at].below == @rounds[at - 1].edge() }
  claim every at in 1..@rounds.size { lies_on(@rounds[at], @rounds[at - 1]) }

// What follows from being worked on a round's edge, in a form that a proof can use without a call.
spec fn lies_on(upper: Round, lower: Round) -> Bool {
  upper.below.radius == lower.radius
    and upper.below.repeats == lower.repeats
    and upper.below.parts == parts_of(lower.motif.groups)
}

pub fn Doily.new(gauge: Gauge, tolerance: Tolerance, ring_chains: Chains) -> Doily {
  Doily { gauge, tolerance, ring_chains }
}

pub fn Doily.edge(self) -> Edge {
  if @rounds.last() is some(last) { last.edge() } else { Edge.ring(@ring_chains, @gauge) }
}

pub spec fn Doily.radius(self) -> Int {
  if @rounds.last() is some(last) { last.radius } else { Edge.ring(@ring_chains, @gauge).radius }
}

pub fn Doily.diameter(self) -> Int {
  claim result == 2 * @radius()

  2 * @edge().radius
}

// Fails with a Rejection if the motif breaks a rule.
pub fn Doily.work(edit self, next: Motif) {
  claim if succeeds { @rounds.size == (old @rounds).size + 1 } else { @rounds == old @rounds }

  @rounds.push(Round(@edge(), next, @gauge, @tolerance))
}

// Pulls out all but the first `keep` rounds.
pub fn Doily.unravel(edit self, keep: Size) { @rounds.truncate(keep) }

// The first round that doesn't lie flat in plain stitches, counted from 1.
pub data NeedsClusters { round_number: Int }

// Works the same design again in plain stitches. Their width may differ from a cluster's, so each
// round has to be accepted anew.
pub fn Doily.without_clusters(self) -> Doily {
  claim succeeds == every worked in @rounds { plain.would_lie_flat(worked) }
  claim if succeeds {
    result.gauge == @gauge
      and result.tolerance == @tolerance
      and result.ring_chains == @ring_chains
      and result.rounds.size == @rounds.size
      and every at, worked in result.rounds { plain.is_same_round(worked, @rounds[at]) }
  }

  claim if succeeds {
    every worked in result.rounds { plain.has_no_clusters(worked) }
  }

  var piece = Doily(@gauge, @tolerance, @ring_chains)
  for at, worked in @rounds {
    invariant piece.rounds.size == at
    invariant every done in 0..at { plain.would_lie_flat(@rounds[done]) }
    invariant every done, each in piece.rounds { plain.is_same_round(each, @rounds[done]) }

    next = worked.without_clusters(piece.edge()) else fail NeedsClusters { round_number: at + 1 }
    piece.rounds.push(next)
  }

  piece
}
