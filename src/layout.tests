import ./hands { thread }
import ./motif { Chains, Motif }

const net = Edge { parts: [:stitch(:single), :arch(5)], repeats: 12, radius: 19_000 }

fn arches(first: Chains, second: Chains) -> Round {
  groups: List<Group> = [
    Group { anchor: 1, figure: [:stitch(:single)], link: :arch(first) },
    Group { anchor: 3, figure: [:stitch(:single)], link: :arch(second) },
  ]
  Round(net, Motif { span: 4, groups }, thread, 15)  // A long arch makes a larger circle.
}

fn fan(stitches: Int) -> Round {
  group = Group { anchor: 1, figure: List.filled(stitches, Part.stitch(:double)) }
  Round(net, Motif { span: stitches / 3, groups: [group] }, thread, 5)
}

test "even arches stand right over their anchors" {
  for placed in Layout(arches(7, 7)).groups { expect (placed.angles[0] - placed.foot).abs() < 1e-9 }
}

test "uneven arches of the same total length are strained" {
  expect strain(arches(6, 8)) is some(amount) and 0.2 < amount < 0.4
  expect strain(arches(2, 12)) is some(worse) and worse > 1.5
}

test "a fan can be too wide for its stitches, though its round is the right length" {
  expect strain(fan(6)) is not none
  expect strain(fan(12)) is none
}
