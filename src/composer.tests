const thread = Gauge { width: 2_000, height: 5_000 }

fn request_for(diameter: Measured, seed: Int, stitch: Gauge = thread) -> Request {
  Request { diameter, gauge: stitch, tolerance: 5, seed }
}

test "there's a doily for everyday sizes and gauges" {
  stitch =
    each(thread, Gauge { width: 1_300, height: 4_100 }, Gauge { width: 5_000, height: 9_000 })
  diameter = each(100_000, 180_000, 300_000)
  piece = compose(request_for(diameter, each(1, 2), stitch))
  expect (piece.diameter() - diameter).abs() <= stitch.height

  // It ends with an edging, and has only one.
  expect piece.rounds.find_where(worked => worked.motif.parts().has(:picot))
    == piece.rounds.size - 1
}

test "a seed repeats its doily, and another seed gives another" {
  expect compose(request_for(200_000, 1)) == compose(request_for(200_000, 1))
  expect compose(request_for(200_000, 1)) != compose(request_for(200_000, 2))
}

test "a doily that has no room for a center and an edging is refused" {
  expect compose(request_for(each(100, 15_000), 1)) fails NothingFits {}
}

test "every round goes around with the center, and reads the same backward" {
  piece = compose(request_for(250_000, each(0..8)))
  for worked in piece.rounds {
    expect worked.repeats % symmetry.sectors(piece) == 0
    parts = worked.motif.parts().filter(part => part != :picot)
    expect List.filled_by(parts.size, at => parts[at..] + parts[..at]).has(parts.reversed())
  }
}
