import ./gauge { Gauge }

const slopes = Gap { fewest: 0, most: 7 }
const arches = Gap { fewest: 3, most: 7 }

fn clusters_in_ring(height: Int, most: Int = 5) -> Part? {
  piece = Doily(Gauge { width: 2_000, height }, 5, 8)
  clusters = Motif { span: 1, groups: [Group { anchor: 0, figure: [:stitch(:cluster)] }] }
  (try best_fit(piece, Draft {
    motif: clusters,
    bars: Gap { fewest: 1, most },
    slopes,
    arches,
  })).groups[0].link
}

test "taller stitches need longer chains between them" {
  expect clusters_in_ring(5_000) == :chain(2)
  expect clusters_in_ring(7_500) == :chain(3)
}

test "there's no fit if the right chain isn't allowed, or isn't a whole number" {
  expect clusters_in_ring(7_500, most: 2) is none
  expect clusters_in_ring(6_300) is none
}

test "gaps of one kind get the same chain" {
  figures = [Part.stitch(:double), Part.stitch(:single), Part.stitch(:single)]
  groups = List.filled_by(3, anchor => Group { anchor, figure: [figures[anchor]] })
  motifs = linkings(Draft {
    motif: Motif { span: 3, groups },
    bars: Gap { fewest: 1, most: 5 },
    slopes,
    arches,
  })

  expect motifs.size == 8 * 5
  expect motifs.all(linked => linked.groups[0].link == linked.groups[2].link)
}
