// README.md's table of estimates, for the claims. It's written apart from the code that measures a
// round, so that a slip in that code can't change what "flat" means. Sizes are rounded down.
import ./gauge { Gauge }
import ./motif { Part }

spec fn length_of(part: Part, gauge: Gauge) -> Int {
  match part {
    :stitch(_) => gauge.width
    :chain(chains) => chains * gauge.width
    :arch(chains) => 8 * chains * gauge.width / 10
    :picot => 0
  }
}

spec fn height_of(part: Part, gauge: Gauge) -> Int {
  match part {
    :stitch(:single) => 4 * gauge.height / 10
    :stitch(:double | :cluster) => gauge.height
    :stitch(:treble | :treble_cluster) => 14 * gauge.height / 10
    :arch(chains) => 4 * gauge.height / 10 + 3 * chains * gauge.width / 10
    :chain(_) | :picot => 0
  }
}

pub spec fn length(parts: [Part], gauge: Gauge) -> Int { parts.sum(part => length_of(part, gauge)) }

pub spec fn is_highest(height: Int, parts: [Part], gauge: Gauge) -> Bool {
  (every part in parts { height_of(part, gauge) <= height })
    and any part in parts { height_of(part, gauge) == height }
}

// The chains that are measured as arches are just those next to a single crochet. A repeat's last
// part is next to the following one's first.
pub fn has_true_arches(parts: [Part]) -> Bool {
  every at, part in parts {
    is_beside_single = parts[(at - 1).floor_mod(parts.size)] == :stitch(:single)
      or parts[(at + 1) % parts.size] == :stitch(:single)
    match part {
      :arch(_) => is_beside_single
      :chain(_) => not is_beside_single
      :stitch(_) | :picot => true
    }
  }
}

// The ring's chains make up its circumference.
pub spec fn is_radius_of_ring(radius: Int, chains: Int, gauge: Gauge) -> Bool {
  628_318 * radius <= 100_000 * chains * gauge.width < 628_319 * (radius + 1)
}
