import ./gauge { Gauge }
import ./motif { Group, Motif }
import ./vocabulary { fan, shell }

// The wording of the last of these rounds. They needn't lie flat.
fn wording(motifs: [Motif]) -> Text {
  var piece = Doily(Gauge { width: 2_000, height: 9_000 }, 99, 6)
  for next in motifs { piece.work(next) }
  last = piece.rounds[motifs.size - 1]
  "{sentence(Script(last), motifs.size == 1)} {tally(last)}"
}

const solid = Motif { span: 1, groups: [Group { anchor: 0, figure: fan(:double, 4) }] }

const shells = Motif {
  span: 4,
  groups: [Group { anchor: 0, figure: shell(:double, 2, 2), link: :chain(3) }],
}

test "a solid center is one phrase" {
  expect wording([solid])
    == "Ch 3 (counts as dc), 23 dc in ring; join with sl st in top of beginning ch-3. 24 dc"
}

test "a round of clusters begins with a smaller one" {
  clusters = Motif {
    span: 1,
    groups: [Group { anchor: 0, figure: fan(:cluster, 1), link: :chain(3) }],
  }

  expect wording([clusters])
    == "Ch 2, beg-cl in ring, *ch 3, cl in ring; rep from * 4 more times, ch 3; "
      + "join with sl st in top of beg-cl. 6 cl, 6 ch-3 sps"
}

test "the hook is slipped along to the first anchor, and skipped spaces are named" {
  stacked = Motif { span: 6, groups: [Group { anchor: 2, figure: fan(:treble, 5) }] }
  expect wording([solid, shells, stacked])
    == "Sl st in next dc, sl st in next ch, ch 4 (counts as tr), 4 tr in same sp, "
      + "*skip 1 sp, 5 tr in next ch-2 sp; rep from * 4 more times; "
      + "join with sl st in top of beginning ch-4. 30 tr"
}

test "equal moves are folded up" {
  var groups = List.filled_by(6, anchor => Group { anchor, figure: fan(:double, 1) })
  for at in 3..6 { groups[at].link = :chain(1) }
  expect wording([solid, Motif { span: 8, groups }])
    == "Ch 3 (counts as dc), *dc in each of next 3 dc, [ch 1, dc in next dc] 2 times, ch 1,** "
      + "skip 2 dc, dc in next dc; rep from * 1 more time, then from * to ** once; "
      + "join with sl st in top of beginning ch-3. 18 dc, 9 ch-1 sps"
}
