import ./hands { thread }

test "every stitch's height is estimated from the double crochet" {
  expect Stitch.all.map(stitch => thread.height_of(stitch)) == [2_000, 5_000, 7_000, 5_000, 7_000]
}

test "an estimate only stands in for a size that's left out" {
  expect thread.chain_length() == 2_000 and Gauge { ..thread, chain: 1_700 }.chain_length() == 1_700
  expect Stitch.all.map(stitch => Gauge { ..thread, cluster_width: 2_600 }.width_of(stitch))
    == [2_000, 2_000, 2_000, 2_600, 2_600]
  expect Stitch.all.map(stitch => Gauge { ..thread, sc_height: 2_500 }.height_of(stitch))
    == [2_500, 5_000, 7_000, 5_000, 7_000]
  expect Stitch.all.map(stitch => Gauge { ..thread, tr_height: 7_500 }.height_of(stitch))
    == [2_000, 5_000, 7_500, 5_000, 7_500]
}

test "an estimate may be outside the range of a measurement" {
  expect Gauge { width: 100, height: 200 }.height_of(:single) == 80
  expect Gauge { width: 100, height: 100_000_000 }.height_of(:treble) == 140_000_000
}
