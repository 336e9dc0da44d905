import ./hands { her_hand, thread }
import ./motif { Group, Part }

const dc = Part.stitch(:double)

// Twelve ch-5 arches, which are 120 mm around.
const net = Edge { parts: [:stitch(:single), :arch(5)], repeats: 12, radius: 19_000 }

fn fans(stitches: Int, span: Int = 2, anchor: Int = 1) -> Motif {
  Motif { span, groups: [Group { anchor, figure: List.filled(stitches, dc), link: :chain(1) }] }
}

test "a round is measured against its circle" {
  round = Round(net, fans(5), thread, 5)
  expect (round.repeats, round.radius, round.length) == (12, 24_000, 144_000)
  expect round.circumference() == 150_796
  expect round.edge().size() == 72
}

test "an arch is shorter than its chain, and lifts the round" {
  arch = Motif {
    span: 2,
    groups: [Group { anchor: 1, figure: [:stitch(:single)], link: :arch(7) }],
  }

  round = Round(net, arch, thread, 1)
  expect (round.radius, round.length) == (25_200, 158_400)
}

test "a round outside the tolerance is rejected" {
  expect Round(net, fans(6), thread, 11) fails :ruffles  // It's 11.4% long.
  expect Round(net, fans(6), thread, 12).length == 168_000
  expect Round(net, fans(5), thread, 4) fails :cups  // It's 4.5% short.
}

test "repeats that don't come out even are rejected" {
  expect Round(net, fans(5, span: each(-2, 0, 10, 48)), thread, 99) fails :uneven
}

test "an anchor outside its repeat is rejected" {
  expect Round(net, fans(5, anchor: each(-1, 2)), thread, 99) fails :missing_anchor
}

test "a repeat that finds an arch only every other time is rejected" {
  expect Round(net, fans(8, span: 3), thread, 99) fails :missing_anchor
}

test "a repeat can't stand still or go backward" {
  groups: List<Group> = [
    Group { anchor: 3, figure: [dc] },
    Group { anchor: each(1, 3), figure: [dc] },
  ]
  expect Round(net, Motif { span: 4, groups }, thread, 99) fails :missing_anchor
}

test "nothing is worked into a picot" {
  expect Round(Edge { ..net, parts: [dc, :picot] }, fans(5), thread, 99) fails :missing_anchor
}

// A stitch on each of 72 double crochets, which lie at these levels over and over.
fn on_uneven_ground(ground: Levels, link: Part?, size: Gauge = thread) -> Round {
  below = Edge { parts: [dc], repeats: 72, radius: 50_000, levels: ground }
  Round(below, Motif { span: 1, groups: [Group { anchor: 0, figure: [dc], link }] }, size, 99)
}

test "a drop can be a dc's height and a width for each chain, and not a micrometer more" {
  limits: List<(Part?, Int)> = [
    (none, 5_000),
    (:picot, 5_000),
    (:chain(1), 7_000),
    (:chain(3), 11_000),
  ]
  (link, limit) = each(limits)
  expect on_uneven_ground([0, limit], link).repeats == 72
  expect on_uneven_ground([0, limit + 1], link) fails :too_steep
}

test "a steep rise or drop is found in a later repeat, or across the join" {
  ramp: List<Int> = each([0, 3_000, 6_000], [6_000, 3_000, 0])
  turn = each(0..3)
  expect on_uneven_ground(ramp[turn..] + ramp[..turn], none) fails :too_steep
}

test "a single crochet can stand beside a treble on level ground, however their heights round" {
  size = Gauge { width: 2_000, height: 5_000 + each(0..5) }
  pair = Group { anchor: 0, figure: [:stitch(:single), :stitch(:treble)] }
  expect Round(Edge.ring(12, size), Motif { span: 1, groups: [pair] }, size, 99).repeats == 12
}

test "the ring and a round of clusters are measured in her own sizes" {
  ring = Edge.ring(8, her_hand)
  expect ring.radius == 2_164

  clusters = Motif {
    span: 1,
    groups: [Group { anchor: 0, figure: [:stitch(:cluster)], link: :chain(2) }],
  }

  expect Round(ring, clusters, her_hand, 5) fails :ruffles

  round = Round(ring, clusters, her_hand, 7)
  expect (round.length, round.circumference()) == (48_000, 45_012)
}

test "an arch is measured in her own sizes, and its span and height are each rounded down once" {
  arch = Part.arch(5)
  expect (arch.width(her_hand), arch.height(her_hand)) == (6_800, 5_050)

  odd = Gauge { ..her_hand, chain: 1_703 }
  expect (arch.width(odd), arch.height(odd)) == (6_812, 5_054)
}

test "reach is a dc's height and the length of her own chains" {
  expect on_uneven_ground([0, 8_400], :chain(2), her_hand).repeats == 72
  expect on_uneven_ground([0, 8_401], :chain(2), her_hand) fails :too_steep
}

test "a treble that's over a dc taller than her single crochet needs a chain beside it" {
  (sc, tr) = (Part.stitch(:single), Part.stitch(:treble))
  touching = Motif { span: 1, groups: [Group { anchor: 0, figure: [sc, tr] }] }
  chained = Motif { span: 1, groups: [Group { anchor: 0, figure: [sc, :arch(1), tr, :arch(1)] }] }
  (ring, taller) = (Edge.ring(12, her_hand), Gauge { ..her_hand, tr_height: 7_501 })
  expect Round(ring, touching, her_hand, 99).repeats == 12
  expect Round(ring, touching, taller, 99) fails :too_steep
  expect Round(ring, chained, taller, 99).repeats == 12
}
