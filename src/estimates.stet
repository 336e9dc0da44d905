// README.md's estimates, for the claims. They're written apart from the code that measures a round,
// so that a slip there can't change what "flat" or "within reach" means. Sizes are rounded down.
import ./gauge { Gauge, Measured }
import ./motif { Edge, Levels, Motif, Part, anchors_of, parts_of }

// An estimate stands in for a size that the gauge doesn't hold. asked.stet says which those are.
spec fn measured_or(measured: Measured?, estimate: Int) -> Int {
  if measured is some(size) { size } else { estimate }
}

spec fn one_chain(gauge: Gauge) -> Int { measured_or(gauge.chain, gauge.width) }

spec fn length_of(part: Part, gauge: Gauge) -> Int {
  match part {
    :stitch(:single | :double | :treble) => gauge.width
    :stitch(:cluster | :treble_cluster) => measured_or(gauge.cluster_width, gauge.width)
    :chain(chains) => chains * one_chain(gauge)
    :arch(chains) => 8 * chains * one_chain(gauge) / 10
    :picot => 0
  }
}

spec fn height_of(part: Part, gauge: Gauge) -> Int {
  single = measured_or(gauge.sc_height, 4 * gauge.height / 10)
  match part {
    :stitch(:single) => single
    :stitch(:double | :cluster) => gauge.height
    :stitch(:treble | :treble_cluster) => measured_or(gauge.tr_height, 14 * gauge.height / 10)
    :arch(chains) => single + 3 * chains * one_chain(gauge) / 10
    :chain(_) | :picot => 0
  }
}

pub spec fn length(parts: [Part], gauge: Gauge) -> Int { parts.sum(part => length_of(part, gauge)) }

pub spec fn is_highest(height: Int, parts: [Part], gauge: Gauge) -> Bool {
  (every part in parts { height_of(part, gauge) <= height })
    and any part in parts { height_of(part, gauge) == height }
}

// The chains that are measured as arches are just those next to a single crochet. A repeat's last
// part is next to the following one's first.
pub fn has_true_arches(parts: [Part]) -> Bool {
  every at, part in parts {
    is_beside_single = parts[(at - 1).floor_mod(parts.size)] == :stitch(:single)
      or parts[(at + 1) % parts.size] == :stitch(:single)
    match part {
      :arch(_) => is_beside_single
      :chain(_) => not is_beside_single
      :stitch(_) | :picot => true
    }
  }
}

// The ring's chains make up its circumference.
pub spec fn is_radius_of_ring(radius: Int, chains: Int, gauge: Gauge) -> Bool {
  628_318 * radius <= 100_000 * chains * one_chain(gauge) < 628_319 * (radius + 1)
}

pub spec fn level(levels: Levels, place: Int) -> Int { levels[place.floor_mod(levels.size)] }

spec fn chains_in(part: Part) -> Int {
  match part {
    :chain(chains) | :arch(chains) => chains
    :stitch(_) | :picot => 0
  }
}

// Whether these are a stitch and the next. `parts.size` stands for the following repeat's first.
pub spec fn are_neighbors(parts: [Part], from: Int, to: Int) -> Bool {
  0 <= from < to <= parts.size
    and parts[from] is :stitch(_)
    and parts[to % parts.size] is :stitch(_)
    and every at in from + 1..to { parts[at] is not :stitch(_) }
}

// In every repeat, each stitch stands its own height above what it's worked into. The levels come
// out even, so the place after the round's last has the level of its first.
pub spec fn has_true_stitch_levels(
  levels: Levels,
  below: Edge,
  worked: Motif,
  repeats: Int,
  gauge: Gauge,
) -> Bool {
  (parts, anchors) = (parts_of(worked.groups), anchors_of(worked.groups))
  parts.size > 0
    and levels.size % parts.size == 0
    and (repeats * parts.size) % levels.size == 0
    and every repeat in 0..repeats {
      every at, part in parts {
        if part is :stitch(_) {
          level(levels, repeat * parts.size + at)
            == level(below.levels, repeat * worked.span + anchors[at]) + height_of(part, gauge)
        }
      }
    }
}

// Each space lies midway between its ends, or as high as it arches over a single crochet there.
pub spec fn has_true_space_levels(
  levels: Levels,
  parts: [Part],
  repeats: Int,
  gauge: Gauge,
) -> Bool {
  every repeat in 0..repeats {
    every at, part in parts {
      if part.is_space() {
        is_space_level(
          level(levels, repeat * parts.size + at),
          levels,
          parts,
          repeat * parts.size,
          at,
          gauge,
        )
      }
    }
  }
}

pub spec fn is_space_level(
  found: Int,
  levels: Levels,
  parts: [Part],
  start: Int,
  at: Int,
  gauge: Gauge,
) -> Bool {
  every from in 0..at {
    every to in at + 1..=parts.size {
      if are_neighbors(parts, from, to) {
        (before, after) = (level(levels, start + from), level(levels, start + to))
        (midway, rise) = ((before + after) / 2, 3 * chains_in(parts[at]) * one_chain(gauge) / 10)
        found == max(
          midway,
          max(
            if parts[from] == :stitch(:single) { before + rise } else { midway },
            if parts[to % parts.size] == :stitch(:single) { after + rise } else { midway },
          ),
        )
      }
    }
  }
}

// No stitch is farther above or below the next than one dc height, plus the chains between them.
pub spec fn is_within_reach(levels: Levels, parts: [Part], repeats: Int, gauge: Gauge) -> Bool {
  every repeat in 0..repeats {
    is_repeat_within_reach(levels, parts, repeat * parts.size, gauge)
  }
}

pub spec fn is_repeat_within_reach(
  levels: Levels,
  parts: [Part],
  start: Int,
  gauge: Gauge,
) -> Bool {
  every from in 0..parts.size {
    every to in 0..=parts.size {
      if are_neighbors(parts, from, to) {
        (level(levels, start + from) - level(levels, start + to)).abs()
          <= gauge.height + one_chain(gauge) * parts[from..to].sum(part => chains_in(part))
      }
    }
  }
}
