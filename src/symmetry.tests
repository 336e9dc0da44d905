import ./hands { thread }
import ./motif { Group }
import ./vocabulary { fan }

fn arches(span: Int, anchors: [Int]) -> Motif {
  Motif {
    span,
    groups: anchors.map(anchor => Group { anchor, figure: fan(:single, 1), link: :arch(3) }),
  }
}

test "a round has to line up with the center, even across an even net" {
  var piece = Doily(thread, 99, 6)
  piece.work(Motif {
    span: 1,
    groups: [Group { anchor: 0, figure: fan(:double, 3), link: :chain(1) }],
  })

  expect is_kept(piece, arches(4, [1, 3])) and is_kept(piece, arches(4, [0, 2]))
  expect not is_kept(piece, arches(4, [0, 3]))  // It's lopsided.
  expect not is_kept(piece, arches(8, [1]))     // It has three sectors, and not six.

  // The mirror line now runs through a single crochet, so every other arch is lopsided too.
  piece.work(arches(4, [1, 3]))
  expect is_kept(piece, arches(2, [1]))
  expect not is_kept(piece, arches(4, [each(1, 3)]))
}
