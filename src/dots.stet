// Keeps the slip stitches' dots apart, so that each can be counted.
part of chart

// Moves each slip stitch whose dot would touch an earlier one.
fn keep_dots_apart(edit rounds: List<List<Mark>>) {
  slips = slips_in(rounds)
  for at, dot in dots_for(slips) {
    slip = slips[at]
    rounds[slip.round][slip.index] = Mark.slip(slip.place, dot.spot)
  }
}

// Which mark a slip stitch is, where it's worked, and where its dot goes if there's room.
data Slip { round: Int, index: Int, place: Spot, usual_spot: Spot }

fn slips_in(rounds: [List<Mark>]) -> List<Slip> {
  var slips = List<Slip>()
  for round, drawn in rounds {
    for index, mark in drawn {
      place = mark.slipped_into else continue
      slips.push(Slip { round, index, place, usual_spot: mark.to })
    }
  }

  slips
}

// Whether two dots touch is judged as they're written in the picture, so `x` and `y` are its
// rounded numbers, in tenths of its units.
data Dot { spot: Spot, x: Int, y: Int }

fn Dot.new(spot: Spot) -> Dot { Dot { spot, x: tenths(spot.x()), y: tenths(spot.y()) } }

fn tenths(widths: F64) -> Int {
  number(scale * widths).replace(".", "").to_int() else panic("a spot is on the page")
}

fn Dot.squared_distance(self, other: Dot) -> Int {
  (@x - other.x) * (@x - other.x) + (@y - other.y) * (@y - other.y)
}

// These are in tenths too. A dot's width includes the pen's, and one that has to move goes far
// enough for the gap to show, if there's room.
const dot_width = 37
const easy_spacing = 50

fn Dot.is_clear_of(self, others: [Dot]) -> Bool {
  others.all(other => @squared_distance(other) > dot_width * dot_width)
}

// Spots are tried on circles around a slip stitch's place. The first few lie within the distance
// that a join's dot usually has from its place, and a wider one is only tried if those are full.
const near_circles = 4
const spots_per_circle = 24
const first_radius = 0.24
const circle_spacing = 0.1

fn circle_around(place: Spot, circle: Int) -> List<Dot> {
  List.filled_by(spots_per_circle, at => {
    Dot(place.stepped(360 * at / spots_per_circle, first_radius + circle_spacing * F64(circle)))
  })
}

// A dot beside the slip stitch's place that touches no other, as near its usual spot as it can be.
fn moved_dot(slip: Slip, others: [Dot]) -> Dot {
  claim every other in others { are_apart(result, other) }

  var free = List<Dot>(), circle = 0
  while circle < near_circles or free.is_empty() {
    free.append(circle_around(slip.place, circle).filter(dot => dot.is_clear_of(others)))
    circle += 1
  }

  free.max_by(dot => {
    var room = easy_spacing * easy_spacing
    for other in others { room = min(room, dot.squared_distance(other)) }
    (room, -dot.spot.distance(slip.usual_spot))
  }) else panic("one is free")
}

// A dot is 2.6 units across, and is drawn with a pen of 1.1.
spec fn are_apart(one: Dot, other: Dot) -> Bool {
  (across, down) = (one.x - other.x, one.y - other.y)
  across * across + down * down > (26 + 11) * (26 + 11)
}

// A dot for each slip stitch. It only leaves its usual spot if it would touch an earlier one there.
fn dots_for(slips: [Slip]) -> List<Dot> {
  claim result.size == slips.size
  claim every at, dot in result {
    every earlier in 0..at { are_apart(dot, result[earlier]) }
  }

  var dots = slips.map(slip => Dot(slip.usual_spot))
  for at, slip in slips {
    if not dots[at].is_clear_of(dots[..at]) {
      dots[at] = moved_dot(slip, dots[..at] + dots[at + 1..])
    }
  }

  dots
}
