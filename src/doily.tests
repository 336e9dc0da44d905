import ./gauge { Measured, Stitch }
import ./hands { thread }
import ./motif { Group, Part }

fn in_each_place(stitches: Int) -> Motif {
  Motif {
    span: 1,
    groups: [Group { anchor: 0, figure: List.filled(stitches, Part.stitch(:double)) }],
  }
}

test "a doily grows only by rounds that fit, and can be unraveled" {
  var piece = Doily(thread, 5, 8)
  piece.work(in_each_place(3))
  expect piece.edge().size() == 24 and piece.diameter() == 15_092

  // The next circle needs 39 stitches, so 48 are too many and 24 too few.
  expect piece.work(in_each_place(2)) fails :ruffles
  expect piece.work(in_each_place(1)) fails :cups
  expect piece.rounds.size == 1

  piece.unravel(0)
  expect piece.edge().size() == 8 and piece.diameter() == 5_092
}

// Eight of one stitch in the ring, and then eight of another in the spaces between them.
fn two_rounds(
  first: Stitch,
  second: Stitch,
  cluster_width: Measured,
  tolerance: Tolerance,
  chains: Chains,
) -> Doily {
  var piece = Doily(Gauge { width: 2_000, height: 5_000, cluster_width }, tolerance, 8)
  piece.work(Motif {
    span: 1,
    groups: [Group { anchor: 0, figure: [:stitch(first)], link: :chain(2) }],
  })

  piece.work(Motif {
    span: 2,
    groups: [Group { anchor: 1, figure: [:stitch(second), :picot], link: :chain(chains) }],
  })

  piece
}

test "a dc takes the place of a cluster, and a tr that of a treble cluster" {
  plain = two_rounds(:double, :treble, 2_100, 6, 5)
  expect two_rounds(:cluster, :treble_cluster, 2_100, 6, 5).without_clusters() == plain
  expect plain.without_clusters() == plain
}

test "a round that only lies flat in clusters can't be worked without them" {
  // In plain stitches, the second round is 12.5% short with 4 chains, and 22.5% long with 6.
  (width, chains, tolerance) = each((2_400, 4, 12), (1_500, 6, 22))
  expect two_rounds(:cluster, :treble_cluster, width, tolerance, chains)
    .without_clusters() fails NeedsClusters { round_number: 2 }
  expect two_rounds(:cluster, :treble_cluster, width, tolerance + 1, chains).without_clusters()
    == two_rounds(:double, :treble, width, tolerance + 1, chains)
}
