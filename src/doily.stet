// A piece of work: a ring, and rounds that are each worked into the one before.
import ./gauge { Gauge }
import ./motif { Chains, Edge, Motif }
import ./round { Round, Tolerance }

pub type Doily {
  pub readonly gauge: Gauge,
  pub readonly tolerance: Tolerance,
  pub readonly ring_chains: Chains,
  pub readonly rounds: List<Round> = [],
}
  claim every each in @rounds { each.gauge == @gauge and each.tolerance == @tolerance }
  claim if @rounds.size > 0 { @rounds[0].below == Edge.ring(@ring_chains, @gauge) }
  claim every at in 1..@rounds.size { @rounds[at].below == @rounds[at - 1].edge() }

pub fn Doily.new(gauge: Gauge, tolerance: Tolerance, ring_chains: Chains) -> Doily {
  Doily { gauge, tolerance, ring_chains }
}

pub fn Doily.edge(self) -> Edge {
  if @rounds.last() is some(last) { last.edge() } else { Edge.ring(@ring_chains, @gauge) }
}

pub spec fn Doily.radius(self) -> Int {
  if @rounds.last() is some(last) { last.radius } else { Edge.ring(@ring_chains, @gauge).radius }
}

pub fn Doily.diameter(self) -> Int {
  claim result == 2 * @radius()

  2 * @edge().radius
}

// Fails with a Rejection if the motif breaks a rule.
pub fn Doily.work(edit self, next: Motif) {
  claim if succeeds { @rounds.size == (old @rounds).size + 1 } else { @rounds == old @rounds }

  @rounds.push(Round(@edge(), next, @gauge, @tolerance))
}

// Pulls out all but the first `keep` rounds.
pub fn Doily.unravel(edit self, keep: Size) { @rounds.truncate(keep) }

// The first round that doesn't lie flat in plain stitches, counted from 1.
pub data NeedsClusters { round_number: Int }

// Works the same design again in plain stitches. Their width may differ from a cluster's, so each
// round has to be accepted anew.
pub fn Doily.without_clusters(self) -> Doily {
  var plain = Doily(@gauge, @tolerance, @ring_chains)
  for at, worked in @rounds {
    plain.work(worked.motif.without_clusters()) catch e {
      if e is not :ruffles | :cups { panic("plain stitches only change a round's length") }
      fail NeedsClusters { round_number: at + 1 }
    }
  }

  plain
}
