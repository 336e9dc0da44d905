import ./motif { Group, Part }

fn in_each_place(stitches: Int) -> Motif {
  Motif {
    span: 1,
    groups: [Group { anchor: 0, figure: List.filled(stitches, Part.stitch(:double)) }],
  }
}

test "a doily grows only by rounds that fit, and can be unraveled" {
  var piece = Doily(Gauge { width: 2_000, height: 5_000 }, 5, 8)
  piece.work(in_each_place(3))
  expect piece.edge().size() == 24 and piece.diameter() == 15_092

  // The next circle needs 39 stitches, so 48 are too many and 24 too few.
  expect piece.work(in_each_place(2)) fails :ruffles
  expect piece.work(in_each_place(1)) fails :cups
  expect piece.rounds.size == 1

  piece.unravel(0)
  expect piece.edge().size() == 8 and piece.diameter() == 5_092
}
