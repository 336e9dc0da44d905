import ./hands { thread }
import ./motif { Figure, Group }

const sc = Part.stitch(:single)
const dc = Part.stitch(:double)
const tr = Part.stitch(:treble)

fn in_ring(figure: Figure, size: Gauge = thread) -> Levels {
  of_round(Edge.ring(6, size), Motif { span: 1, groups: [Group { anchor: 0, figure }] }, 6, size)
}

test "a space lies midway between its ends, whatever picots they have" {
  expect in_ring([dc, :chain(2), tr]) == [5_000, 6_000, 7_000]
  expect in_ring([dc, :picot, :chain(2), tr])[2] == 6_000
}

test "an arch rises above midway from a single crochet at either end, if it's long enough" {
  expect in_ring([sc, :arch(4), tr, :arch(4)]) == [2_000, 4_500, 7_000, 4_500]
  expect in_ring([sc, :arch(5), tr, :arch(5)]) == [2_000, 5_000, 7_000, 5_000]
}

test "levels are rounded down to a micrometer, once for a whole arch" {
  size = Gauge { width: 2_003, height: 5_003 }
  expect in_ring([dc, :chain(1), tr, sc, :arch(5), sc], size)
    == [5_003, 6_003, 7_004, 2_001, 5_005, 2_001]
}

test "repeats differ if the places under them do, and the last leads back to the first" {
  below = Edge { parts: [dc], repeats: 12, radius: 9_000, levels: [100, 0, 700] }
  posts = Motif { span: 2, groups: [Group { anchor: 0, figure: [dc], link: :chain(1) }] }
  expect of_round(below, posts, 6, thread) == [5_100, 5_400, 5_700, 5_350, 5_000, 5_050]
}

test "levels use the heights and the chain that she measured" {
  size = Gauge { ..thread, chain: 1_703, sc_height: 2_500, tr_height: 7_500 }
  expect in_ring([sc, :arch(4), tr, :arch(5)], size) == [2_500, 5_000, 7_500, 5_054]
}
