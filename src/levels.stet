// How high each place of a round stands above the ring. Levels only decide whether the thread
// reaches from one stitch to the next, and lengths and circles don't depend on them.
import ./estimates
import ./gauge { Gauge }
import ./motif { Edge, Levels, Motif, Part, level_at, parts_of }
import ./periods

// The levels that a motif leaves, when it's worked `repeats` times to go once around `below`.
pub fn of_round(below: Edge, worked: Motif, repeats: Int, size: Gauge) -> Levels {
  require repeats > 0 and repeats * worked.span == below.size()
  claim estimates.has_true_stitch_levels(result, below, worked, repeats, size)
  claim estimates.has_true_space_levels(result, parts_of(worked.groups), repeats, size)

  parts = worked.parts()
  tops = of_stitches(below, worked, repeats, size)
  found = with_spaces(tops, parts, size)
  prove every repeat in 0..repeats {
    every at in 0..parts.size {
      is_filled_in(found, tops, parts, repeat * parts.size, at, size)
    }
  } by {
    fills_every_repeat(found, tops, parts, repeat, at, size)
  }

  found
}

// The same, but only right for the places that are stitches.
fn of_stitches(below: Edge, worked: Motif, repeats: Int, size: Gauge) -> Levels {
  require repeats > 0 and repeats * worked.span == below.size()
  claim estimates.has_true_stitch_levels(result, below, worked, repeats, size)

  // Places that look alike can lie at different levels, so the repeats on them differ too. They
  // come back into step in each sector.
  sectors = repeats.gcd(below.size() / below.levels.size)
  distinct = repeats / sectors
  (parts, anchors) = (worked.parts(), worked.anchors())
  tops = List.filled_by(distinct * parts.size, place => {
    (repeat, at) = (place / parts.size, place % parts.size)
    level_at(below.levels, repeat * worked.span + anchors[at]) + parts[at].height(size)
  })

  proof periods.comes_out_even(repeats, worked.span, below.levels.size, sectors, parts.size)
  prove every repeat in 0..repeats {
    every at in 0..parts.size {
      estimates.level(tops, repeat * parts.size + at)
        == estimates.level(below.levels, repeat * worked.span + anchors[at])
          + parts[at].height(size)
    }
  } by {
    periods.comes_back(repeat, distinct, parts.size, at, tops.size)
    periods.comes_back(repeat, distinct, worked.span, anchors[at], below.levels.size)
    periods.splits(repeat % distinct, at, distinct, parts.size)
  }

  tops
}

// Hangs each space between the stitches at its ends.
fn with_spaces(tops: Levels, parts: [Part], size: Gauge) -> Levels {
  require parts.size > 0
  claim result.size == tops.size and follows_from(result, tops, parts, size)

  var found = List<Int>()
  for place, top in tops {
    at = place % parts.size
    found.push(if parts[at].is_space() { of_space(tops, parts, place - at, at, size) } else { top })
  }

  found
}

// The level of the space `parts[at]`, in the repeat that begins at the place `start`.
fn of_space(tops: Levels, parts: [Part], start: Int, at: Int, size: Gauge) -> Int {
  require 0 <= at < parts.size
  claim estimates.is_space_level(result, tops, parts, start, at, size)

  from = parts[..at].find_last_where(part => part is :stitch(_)) else panic("a stitch comes first")
  to = next_stitch(parts, at)
  (before, after) = (level_at(tops, start + from), level_at(tops, start + to))
  rise = size.chain_length() * parts[at].chains() * 3 / 10
  var level = (before + after) / 2
  if parts[from] is :stitch(:single) { level = max(level, before + rise) }
  if parts[to % parts.size] is :stitch(:single) { level = max(level, after + rise) }

  level
}

// The first stitch after `parts[at]`. It's `parts.size` if that's the next repeat's first.
fn next_stitch(parts: [Part], at: Int) -> Int {
  require 0 <= at < parts.size
  claim at < result <= parts.size and (result == parts.size or parts[result] is :stitch(_))
  claim every between in at + 1..result { parts[between] is not :stitch(_) }

  for next in at + 1..parts.size {
    if parts[next] is :stitch(_) { return next }
  }

  parts.size
}

// Whether the thread reaches from each stitch to the next, all the way around.
pub fn can_reach(edge: Edge, size: Gauge) -> Bool {
  require edge.parts[0] is :stitch(_) and edge.levels.size % edge.parts.size == 0
  claim result == estimates.is_within_reach(edge.levels, edge.parts, edge.repeats, size)

  proof reaches_all_around(edge, size)
  for repeat in 0..edge.levels.size / edge.parts.size {
    if not can_reach_in(edge, repeat * edge.parts.size, size) { return false }
  }

  true
}

// The same, for the stitches of the repeat that begins at the place `start`.
fn can_reach_in(edge: Edge, start: Int, size: Gauge) -> Bool {
  require edge.parts[0] is :stitch(_)
  claim result == estimates.is_repeat_within_reach(edge.levels, edge.parts, start, size)

  for from, part in edge.parts {
    if part is not :stitch(_) { continue }
    to = next_stitch(edge.parts, from)
    drop = level_at(edge.levels, start + from) - level_at(edge.levels, start + to)
    chains = edge.parts[from..to].sum(each => each.chains())
    prove estimates.are_neighbors(edge.parts, from, to)
    if drop.abs() > size.height + size.chain_length() * chains { return false }
  }

  true
}

// The rest is for the proof that what's right of the stored levels is right all the way around.

spec fn follows_from(found: [Int], tops: Levels, parts: [Part], size: Gauge) -> Bool {
  found.size <= tops.size and every place, level in found {
    at = place % parts.size
    if parts[at].is_space() {
      estimates.is_space_level(level, tops, parts, place - at, at, size)
    } else {
      level == tops[place]
    }
  }
}

spec fn is_filled_in(
  found: Levels,
  tops: Levels,
  parts: [Part],
  start: Int,
  at: Int,
  size: Gauge,
) -> Bool {
  level = estimates.level(found, start + at)
  if parts[at].is_space() {
    estimates.is_space_level(level, found, parts, start, at, size)
  } else {
    level == estimates.level(tops, start + at)
  }
}

proof fn fills_every_repeat(
  found: Levels,
  tops: Levels,
  parts: [Part],
  repeat: Int,
  at: Int,
  size: Gauge,
) {
  require repeat >= 0, 0 <= at < parts.size, tops.size % parts.size == 0
  require found.size == tops.size, follows_from(found, tops, parts, size)
  claim is_filled_in(found, tops, parts, repeat * parts.size, at, size)

  spec distinct = tops.size / parts.size
  periods.comes_back(repeat, distinct, parts.size, at, tops.size)
  periods.splits(repeat % distinct, at, distinct, parts.size)
  prove every end in 0..=parts.size {
    if parts[end % parts.size] is :stitch(_) {
      estimates.level(found, repeat * parts.size + end)
        == estimates.level(tops, repeat % distinct * parts.size + end)
    }
  }
}

proof fn reaches_all_around(edge: Edge, size: Gauge) {
  require edge.levels.size % edge.parts.size == 0

  spec count = edge.parts.size
  spec distinct = edge.levels.size / count
  claim estimates.is_within_reach(edge.levels, edge.parts, distinct, size)
    == estimates.is_within_reach(edge.levels, edge.parts, edge.repeats, size)

  prove every repeat in 0..edge.repeats {
    estimates.is_repeat_within_reach(edge.levels, edge.parts, repeat * count, size)
      == estimates.is_repeat_within_reach(edge.levels, edge.parts, repeat % distinct * count, size)
  } by {
    prove every at in 0..=count {
      estimates.level(edge.levels, repeat * count + at)
        == estimates.level(edge.levels, repeat % distinct * count + at)
    } by {
      // Each repeat reads the same levels as one of those that are stored.
      periods.comes_back(repeat, distinct, count, at, edge.levels.size)
    }
  }
}
