import ./gauge { Gauge }
import ./motif { Group, Motif }
import ./vocabulary { fan }

fn cluster_center() -> Doily {
  var piece = Doily(Gauge { width: 2_000, height: 5_000 }, 5, 8)
  piece.work(Motif {
    span: 1,
    groups: [Group { anchor: 0, figure: fan(:cluster, 1), link: :chain(2) }],
  })

  piece
}

test "a round's symbols are drawn, with its beginning and its join" {
  drawn = draw_rounds(cluster_center()).into_text()
  expect drawn.count(`class="first_cluster"`) == 1
  expect drawn.count(`class="cluster"`) == 7
  expect drawn.count(`class="chain"`) == 8 + 2 + 8 * 2
  expect drawn.count(`class="slip"`) == 2  // One closes the ring.
}

test "the key has only the symbols that are used" {
  picture = svg(cluster_center(), "Doily")
  expect picture.contains("3-dc cluster (cl)") and not picture.contains("treble")
}

test "slip stitches can run on past the first repeat of the round before" {
  var piece = cluster_center()
  piece.work(Motif {
    span: 4,
    groups: [Group { anchor: 3, figure: fan(:double, 7), link: :chain(3) }],
  })

  (_, some(second)) = draw_rounds(piece).text().cut_text("round-2") else panic("it has two rounds")

  // A ch-2, a cluster, half a ch-2 and the join
  expect second.count(`class="slip"`) == 2 + 1 + 1 + 1
}
