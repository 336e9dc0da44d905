// The chart's marks for the ring and each round, in the order that they're worked. Distances are in
// stitch widths.
import math { tau }
import ./gauge { Gauge }
import ./layout { Layout }
import ./motif { Chains }
import ./outline
import ./round { Round }
import ./spot { Spot }
import ./symbols { Symbol }

// A symbol is drawn between its ends. A stitch runs from its foot to its top, and a chain from one
// end to the other. A slip stitch has both at its dot.
pub data Mark {
  symbol: Symbol,
  from: Spot,
  to: Spot,
  slipped_into: Spot? = none,  // for a slip stitch, the place that its dot has to stay beside
}

pub fn Mark.slip(place: Spot, dot: Spot) -> Mark {
  Mark { symbol: :slip, from: dot, to: dot, slipped_into: place }
}

spec fn count(marks: [Mark], symbol: Symbol) -> Int { marks.count(mark => mark.symbol == symbol) }

// The spot that's this share of the way along a mark, and then `aside` to its right. A symbol is
// drawn straight, so this doesn't follow the arc between its ends.
pub fn Mark.at(self, share: F64, aside: F64 = 0.0) -> Spot {
  (across, down) = (@to.x() - @from.x(), @to.y() - @from.y())
  heading = down.atan2(across)
  Spot.on_page(
    @from.x() + across * share - aside * heading.sin(),
    @from.y() + down * share + aside * heading.cos(),
  )
}

fn Mark.turned(self, angle: F64) -> Mark {
  Mark {
    symbol: @symbol,
    from: @from.turned(angle),
    to: @to.turned(angle),
    slipped_into: @slipped_into?.turned(angle),
  }
}

// A round as it's drawn, apart from its beginning and its join. The next round stands on this.
pub type Rim {
  start: F64,         // the angle at which the round begins
  crests: List<F64>,  // the radius that each part reaches, until they repeat
  marks: List<Mark>,
}

pub fn ring(chains: Chains, size: Gauge) -> List<Mark> {
  chain = outline.stretch(:chain, size)
  radius = F64(chains) * chain / tau
  List.filled_by(chains, at => Mark {
    symbol: :chain,
    from: Spot { angle: F64(at) * chain / radius, radius },
    to: Spot { angle: F64(at + 1) * chain / radius, radius },
  }) + [slip_in(Spot { angle: 0.0, radius }, 0.0, 0.0)]
}

// The first round stands near the outer side of the ring's chains, and not on their middles.
const ring_crest = 0.15

pub fn Rim.of_ring(chains: Chains, size: Gauge) -> Rim {
  marks = ring(chains, size)
  Rim { start: 0.0, crests: [marks[0].from.radius + ring_crest], marks }
}

fn along(made: [Symbol], spots: [Spot]) -> List<Mark> {
  claim every symbol: Symbol { count(result, symbol) == symbols.count(made, symbol) }
  claim result.size == made.size and every at, mark in result { mark.symbol == made[at] }

  List.filled_by(made.size, at => Mark { symbol: made[at], from: spots[at], to: spots[at + 1] })
}

// One of a round's repeats, drawn at the first one's angle.
data Repeat { marks: List<Mark>, crests: List<F64> }

spec fn is_repeat_of(marks: [Mark], worked: Round) -> Bool {
  marks.size > 0
    and marks[0].symbol == symbols.symbol_for(symbols.first_stitch(worked))
    and every symbol: Symbol {
      count(marks, symbol) == symbols.count_in_parts(worked.motif.parts(), symbol)
    }
}

fn stitch_ends(worked: Round, placement: Layout, below: Rim, repeat: Int) -> List<(Spot, Spot)?> {
  placement.groups.flat_map(placed => {
    crest = below.crests[(repeat * worked.motif.span + placed.group.anchor) % below.crests.size]
    List.filled_by(placed.angles.size, at => outline.stand(worked, placed, at, crest))
  })
}

fn Repeat.new(worked: Round, placement: Layout, below: Rim, number: Int) -> Repeat {
  claim is_repeat_of(result.marks, worked)

  parts = worked.motif.parts()
  var ends = stitch_ends(worked, placement, below, number)

  // Its last chains lead on to the next repeat's first stitch.
  (foot, top) = stitch_ends(worked, placement, below, number + 1)[0] else panic("it's a stitch")
  step = tau / F64(worked.repeats)
  ends.push((foot.turned(step), top.turned(step)))

  var crests = List<F64>(), marks = List<Mark>()
  for at, part in parts {
    invariant every symbol: Symbol {
      count(marks, symbol) == symbols.count_in_parts(parts[..at], symbol)
    }

    invariant if at == 0 {
      marks.size == 0
    } else {
      marks.first() is some(mark)
        and mark.symbol == symbols.symbol_for(symbols.first_stitch(worked))
    }

    (spots, crest) = outline.of_part(worked, parts, ends, at)
    crests.push(crest)
    marks.append(along(symbols.of_part(part), spots))
  }

  Repeat { marks, crests }
}

pub fn Rim.new(worked: Round, below: Rim) -> Rim {
  claim every symbol: Symbol {
    count(result.marks, symbol)
      == worked.repeats * symbols.count_in_parts(worked.motif.parts(), symbol)
  }

  claim result.marks.first() is some(mark)
    and mark.symbol == symbols.symbol_for(symbols.first_stitch(worked))

  // Equal arches reach unequal heights over an uneven round, so the repeats that stand on them
  // differ too. Only this many have to be drawn before they come back into step.
  distinct = below.crests.size / below.crests.size.gcd(worked.motif.span)
  placement = Layout(worked)
  drawn = List.filled_by(distinct, number => Repeat(worked, placement, below, number))

  var marks = List<Mark>()
  for at in 0..worked.repeats {
    invariant every symbol: Symbol {
      count(marks, symbol) == at * symbols.count_in_parts(worked.motif.parts(), symbol)
    }

    invariant if at == 0 {
      marks.size == 0
    } else {
      marks.size > 0 and marks[0].symbol == symbols.symbol_for(symbols.first_stitch(worked))
    }

    angle = below.start + tau * F64(at) / F64(worked.repeats)
    marks.append(drawn[at % distinct].marks.map(mark => mark.turned(angle)))
  }

  Rim { start: below.start + placement.start, crests: drawn.flat_map(each => each.crests), marks }
}

fn slip_in(place: Spot, ahead: F64, out: F64) -> Mark { Mark.slip(place, place.moved(ahead, out)) }

// A dot lies this far out from what it crosses, to clear a chain's oval or a stitch's thinner bar.
const dot_over_chain = 0.45
const dot_over_stitch = 0.25

fn slip_over(crossed: Mark) -> Mark {
  if crossed.symbol is :chain {
    slip_in(crossed.at(0.5), 0.0, dot_over_chain)
  } else {
    slip_in(crossed.to, 0.0, dot_over_stitch)
  }
}

// Slip stitches that travel on from this round's join.
fn Rim.slips(self, total: Size) -> List<Mark> {
  claim every symbol: Symbol {
    count(result, symbol) == if symbol is :slip { total } else { 0 }
  }

  crossed = @marks.filter(mark => mark.symbol != :picot)
  List.filled_by(total, at => slip_over(crossed[at + 1]))
}

// Chains that lead up to a stitch stand this far aside, so that they aren't drawn through it.
const lift_aside = 0.55

// The marks that take the place of a round's first stitch.
fn lifted(first: Mark, lift: symbols.Lift) -> List<Mark> {
  claim every symbol: Symbol { count(result, symbol) == symbols.count_in_lift(lift, symbol) }

  aside = if lift.then.is_empty() { 0.0 } else { lift_aside }
  spots = List.filled_by(lift.chains + 1, at => first.at(F64(at) / F64(lift.chains), aside))
  along(List.filled(lift.chains, Symbol.chain), spots)
    + lift.then.map(symbol => Mark { ..first, symbol })
}

// Every mark of a round, in the order that it's worked, and the rim that it leaves.
pub fn of_round(worked: Round, below: Rim) -> (List<Mark>, Rim) {
  claim every symbol: Symbol {
    count(result.0, symbol) == symbols.count_in_round(worked, symbol)
  }

  rim = Rim(worked, below)
  slips = below.slips(symbols.slipped_across(worked).size)
  (begun_and_joined(rim.marks, slips, symbols.lift_for(symbols.first_stitch(worked))), rim)
}

// A join's dot lies back from the first stitch's top, on the side where the round ends, and far
// enough out to clear its last chain or bar.
const join_back = 0.45
const join_out = 0.3

fn begun_and_joined(repeated: [Mark], slips: [Mark], lift: symbols.Lift) -> List<Mark> {
  require repeated.size > 0
  claim every symbol: Symbol {
    count(result, symbol)
      == count(slips, symbol)
        + symbols.count_in_lift(lift, symbol)
        + count(repeated, symbol)
        - Int(symbol == repeated[0].symbol)
        + Int(symbol is :slip)
  }

  join = slip_in(repeated[0].to, -join_back, join_out)
  slips + lifted(repeated[0], lift) + repeated[1..] + [join]
}
