import ./hands { thread }
import ./layout
import ./motif { Group }
import ./vocabulary { fan }

fn request_for(diameter: Measured, seed: Int, stitch: Gauge = thread) -> Request {
  Request { diameter, gauge: stitch, tolerance: 5, seed }
}

test "there's a doily for everyday sizes and gauges" {
  stitch =
    each(thread, Gauge { width: 1_300, height: 4_100 }, Gauge { width: 5_000, height: 9_000 })
  diameter = each(100_000, 180_000, 300_000)
  piece = compose(request_for(diameter, each(1, 2), stitch))
  expect (piece.diameter() - diameter).abs() <= stitch.height

  // It ends with an edging, and has only one.
  expect piece.rounds.find_where(worked => worked.motif.parts().has(:picot))
    == piece.rounds.size - 1
}

test "there's a doily from 15 cm to 60 cm, seed after seed" {
  set_time_limit(120s)
  stitch =
    each(thread, Gauge { width: 1_300, height: 4_100 }, Gauge { width: 5_000, height: 9_000 })
  diameter = each(150_000, 370_000, 600_000)
  piece = compose(request_for(diameter, each(1..=8), stitch))
  expect (piece.diameter() - diameter).abs() <= stitch.height
}

// Whether some rounds in a row follow these recipes.
fn has_rounds(piece: Doily, recipes: [Recipe]) -> Bool {
  any start in 0..=piece.rounds.size - recipes.size {
    every at, recipe in recipes {
      worked = piece.rounds[start + at]
      unlinked = worked.motif.groups.map(group => Group { ..group, link: none })
      recipe.drafts(worked.below, piece.gauge).any(draft => draft.motif.groups == unlinked)
    }
  }
}

test "every kind of band and edging turns up in a finished doily" {
  set_time_limit(120s)
  var rng = random.new(1), seen = Set<Band>(), edgings = Set<Text>()
  for seed in 1..=30 {
    piece = compose(request_for(300_000, seed))
    for band in Band.all.repeat(8) {
      if not seen.has(band) and has_rounds(piece, band.recipes(edit rng)) { seen.add(band) }
    }

    last = piece.edge().parts
    edgings.add(
      if last.any(part => part is :stitch(:cluster | :treble_cluster)) {
        "trefoil"
      } else if last.has(:chain(1)) {
        "picot fan"
      } else {
        "fan"
      }
    )
  }

  expect seen == Set.of(Band.all.filter(band => band != :loops))
  expect edgings.keys().sorted() == ["fan", "picot fan", "trefoil"]
}

// Without loops, hardly any round fits when the openings below are 3.6 to 3.8 stitch widths apart.
const awkward = Gauge {
  width: 1_300,
  height: 2_000,
  cluster_width: 1_716,
  sc_height: 1_100,
  tr_height: 2_400,
}

test "loops turn up in her own sizes, and carry a doily past circles that nothing else fits" {
  set_time_limit(120s)
  piece = compose(request_for(600_000, each(1..=3), awkward))
  expect has_rounds(piece, [:each(fan(:single, 2))])
}

test "there's a doily from 15 cm to 60 cm for each extreme of an ordinary hand" {
  set_time_limit(120s)
  (diameter, stitch) = each(
    (150_000, Gauge { width: 5_000, height: 9_000 }),
    (370_000, Gauge { width: 1_300, height: 4_100 }),
    (600_000, thread),
  )
  hand = Gauge {
    ..stitch,
    chain: Measured(stitch.width * each(75, 125) / 100),
    cluster_width: Measured(stitch.width * each(100, 150) / 100),
    sc_height: Measured(stitch.height * each(30, 55) / 100),
    tr_height: Measured(stitch.height * each(120, 160) / 100),
  }

  piece = compose(request_for(diameter, 1, hand))
  expect (piece.diameter() - diameter).abs() <= hand.height
}

test "a seed repeats its doily, and another seed gives another" {
  expect compose(request_for(200_000, 1)) == compose(request_for(200_000, 1))
  expect compose(request_for(200_000, 1)) != compose(request_for(200_000, 2))
}

test "a doily that has no room for a center and an edging is refused" {
  expect compose(request_for(each(100, 15_000), 1)) fails NothingFits {}
}

test "every round goes around with the center, and reads the same backward" {
  piece = compose(request_for(250_000, each(0..8)))
  for worked in piece.rounds {
    expect worked.repeats % symmetry.sectors(piece) == 0
    parts = worked.motif.parts().filter(part => part != :picot)
    expect List.filled_by(parts.size, at => parts[at..] + parts[..at]).has(parts.reversed())
  }
}

test "a round of the right length is passed over if it's strained, uneven or crowded" {
  stitch = each(thread, Gauge { width: 5_000, height: 6_000 })  // Arches can tower over squat ones.
  piece = compose(Request { ..request_for(250_000, each(0..8), stitch), tolerance: 99 })
  for worked in piece.rounds {
    expect layout.strain(worked) is some(lean) and lean <= 1.3
    for part in worked.motif.parts().filter(each => each.is_tall()) {
      expect F64(worked.radius - worked.below.radius) <= 1.25 * F64(part.height(stitch))
    }

    for group in worked.motif.groups {
      posts = group.figure.count(part => part is :stitch(_))
        + 2 * group.figure.count(part => part is :stitch(:cluster | :treble_cluster))
      under = worked.below.part_at(group.anchor)
      expect posts <= if under is :chain(chains) | :arch(chains) { 3 * chains + 1 } else { 7 }
    }
  }
}

test "even the smallest doily has a center, and then an edging" {
  request = Request { ..request_for(1_000 * each(12, 18, 24, 30), each(1, 2)), tolerance: 99 }
  piece = compose(request) catch NothingFits {} {
    expect request.diameter < 24_000
    return
  }

  edging = piece.rounds.find_where(worked => worked.motif.parts().has(:picot))
  expect piece.rounds.size >= 2 and edging == piece.rounds.size - 1
}
