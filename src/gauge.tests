import ./hands { thread }

test "every stitch's height is estimated from the double crochet" {
  expect Stitch.all.map(stitch => thread.height_of(stitch)) == [2_000, 5_000, 7_000, 5_000, 7_000]
}

test "an estimate only stands in for a size that's left out" {
  expect thread.chain_length() == 2_000 and Gauge { ..thread, chain: 1_700 }.chain_length() == 1_700
  expect Stitch.all.map(stitch => Gauge { ..thread, cluster_width: 2_600 }.width_of(stitch))
    == [2_000, 2_000, 2_000, 2_600, 2_600]
  expect Stitch.all.map(stitch => Gauge { ..thread, sc_height: 2_500 }.height_of(stitch))
    == [2_500, 5_000, 7_000, 5_000, 7_000]
  expect Stitch.all.map(stitch => Gauge { ..thread, tr_height: 7_500 }.height_of(stitch))
    == [2_000, 5_000, 7_500, 5_000, 7_500]
}

test "each height counts as its estimate if it's within 2 micrometers, whatever the other is" {
  (sc_height, single) = each((1_998, 1_998), (1_999, 2_001), (2_003, 2_001), (2_004, 2_004))
  (tr_height, treble) = each((7_002, 7_002), (7_003, 7_005), (7_007, 7_005), (7_008, 7_008))
  size = Gauge {
    width: 2_000,
    height: 5_004,
    sc_height: Measured(sc_height),
    tr_height: Measured(tr_height),
  }

  expect size.height_of(:single) == single and size.height_of(:treble) == treble
}

test "an estimate may be outside the range of a measurement" {
  expect Gauge { width: 100, height: 200 }.height_of(:single) == 80
  expect Gauge { width: 100, height: 245, sc_height: 100 }.height_of(:single) == 98
  expect Gauge { width: 100, height: 100_000_000 }.height_of(:treble) == 140_000_000
}
