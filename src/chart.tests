import ./chart_reader { Sign, origin }
import ./gauge { Measured }
import ./hands { thread }
import ./motif { Group, Motif }
import ./round { Tolerance }
import ./vocabulary { fan }

fn cluster_center(size: Gauge = thread, tolerance: Tolerance = 5) -> Doily {
  var piece = Doily(size, tolerance, 8)
  piece.work(Motif {
    span: 1,
    groups: [Group { anchor: 0, figure: fan(:cluster, 1), link: :chain(2) }],
  })

  piece
}

test "a round's symbols are drawn, with its beginning and its join" {
  drawn = draw_rounds(cluster_center()).into_text()
  expect drawn.count(`class="first_cluster"`) == 1
  expect drawn.count(`class="cluster"`) == 7
  expect drawn.count(`class="chain"`) == 8 + 2 + 8 * 2
  expect drawn.count(`class="slip"`) == 2  // One closes the ring.
}

test "the key has only the symbols that are used" {
  picture = svg(cluster_center(), Title { text: "Doily", may_shrink: true })
  expect picture.contains("3-dc cluster (cl)") and not picture.contains("treble")
}

test "slip stitches can run on past the first repeat of the round before" {
  var piece = cluster_center()
  piece.work(Motif {
    span: 4,
    groups: [Group { anchor: 3, figure: fan(:double, 7), link: :chain(3) }],
  })

  (_, some(second)) = draw_rounds(piece).text().cut_text("round-2") else panic("it has two rounds")

  // A ch-2, a cluster, half a ch-2 and the join
  expect second.count(`class="slip"`) == 2 + 1 + 1 + 1
}

// A slip stitch straight above the center, whose dot is usually at this radius.
fn slip_with_dot_at(radius: F64) -> Slip {
  dot = Spot { angle: 0.0, radius }
  Slip { round: 1, index: 0, place: dot.moved(0.0, -0.25), usual_spot: dot }
}

test "a dot moves only if it would touch another, as they're rounded for the picture" {
  (first, second, moves) = each(
    (5.0, 5.38, false),
    (5.004, 5.376, false),
    (5.0, 5.37, true),
    (4.996, 5.374, true),
    (5.0, 5.0, true),
  )
  slips = [first, second, 5.8].map(slip_with_dot_at)
  dots = dots_for(slips)
  expect dots[0].spot == slips[0].usual_spot and dots[2].spot == slips[2].usual_spot
  expect (dots[1].spot != slips[1].usual_spot) == moves
    and dots[1].spot.distance(slips[1].place) < 0.55
}

test "more dots than fit beside one place spread out around it" {
  slip = slip_with_dot_at(5.0)
  dots = dots_for(List.filled(12, slip))
  for at, dot in dots {
    expect dot.spot.distance(slip.place) < 1.0
    expect dots[..at].all(earlier => F64(dot.x - earlier.x).hypot(F64(dot.y - earlier.y)) > 37.0)
  }
}

// A stitch width of 2 mm is 10 on the chart.
fn is_about(drawn: F64, microns: Int) -> Bool { (drawn - F64(microns) / 200.0).abs() < 0.3 }

fn last_sign(picture: Str, id: Str, name: Str) -> Sign {
  chart_reader.signs(picture, id).last_where(sign => sign.name == name) else panic("it's drawn")
}

test "the ring and each symbol are to scale in her own sizes" {
  (chain, cluster, single, treble) =
    each((1_700, 2_600, 2_500, 7_500), (1_000, 4_000, 4_900, 5_100), (4_000, 1_000, 1_400, 10_000))
  size = Gauge {
    ..thread,
    chain: Measured(chain),
    cluster_width: Measured(cluster),
    sc_height: Measured(single),
    tr_height: Measured(treble),
  }

  var piece = cluster_center(size, 99)
  piece.work(Motif {
    span: 2,
    groups: [Group { anchor: 0, figure: fan(:treble, 1), link: :chain(4) }],
  })

  piece.work(Motif {
    span: 2,
    groups: [Group { anchor: 0, figure: fan(:single, 1), link: :arch(6) }],
  })

  picture = svg(piece, Title { text: "", may_shrink: true })

  ring = 8 * chain * 113 / 710
  link = last_sign(picture, "ring", "ch")
  expect is_about(link.foot.distance(origin), ring) and is_about(link.ink, chain * 9 / 10)

  puff = last_sign(picture, "round-1", "cl")
  expect puff.posts.map(point => point.distance_to_line(puff.foot, puff.top)).max() is some(bow)
    and is_about(2.0 * bow, cluster * 96 / 100)

  rim = ring + 5_000 + treble
  expect is_about(last_sign(picture, "round-2", "tr").top.distance(origin), rim)

  knot = last_sign(picture, "round-3", "sc")
  expect is_about(knot.top.distance(origin), rim + single) and is_about(knot.ink, single * 7 / 10)

  arches = chart_reader.signs(picture, "round-3").filter(sign => sign.name == "ch")
  expect arches.map(sign => sign.top.distance(origin)).max() is some(peak)
    // A chain hangs just under its height.
    and is_about(peak + 1.2, rim + single + 6 * chain * 3 / 10)
}

test "a title with her sizes fits the page, and is no smaller than it has to be" {
  text = each(
    "Doily no. 1: 9cm, in stitches of 2mm by 5mm, ch 2mm",
    "Doily no. 1: 30cm, in stitches of 2mm by 5mm, ch 1.7mm, cl 2.6mm, sc 2.5mm, tr 7.5mm",
    "Doily no. -9223372036854775808: 99999.999mm, in stitches of 2000.001mm by 5000.001mm, ch 1700.001mm, cl 2600.001mm, sc 2500.001mm, tr 10000.001mm",
  )
  picture = svg(cluster_center(), Title { text, may_shrink: true })
  expect 0.6 < chart_reader.title_share(picture) < 0.96
}
