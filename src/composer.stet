// Searches for a doily as a designer would: it works a band at a time, and unravels when it's
// stuck.
import random { Rng }
import ./bands { Band }
import ./doily { Doily }
import ./fitting
import ./gauge { Gauge, Measured }
import ./motif { Chains, Part }
import ./round { Tolerance }
import ./symmetry
import ./vocabulary { Recipe }

pub data Request { diameter: Measured, gauge: Gauge, tolerance: Tolerance, seed: Int }

pub type NothingFits {}

// A band that has been worked, or none for the center, and the number of rounds before it.
type Stage { band: Band?, start: Size }

const ring_sizes: List<Chains> = [6, 6, 7, 8, 8, 8, 9, 10, 12, 12]
const tries_per_band = 8
const tries_per_edging = 12

// The search gives up after this many dead ends in which the work gets no larger than it has been.
const patience = 3_000

// The same request always gives the same doily.
pub fn compose(request: Request) -> Doily {
  claim if succeeds {
    result.gauge == request.gauge
      and result.tolerance == request.tolerance
      and (2 * result.radius() - request.diameter).abs() <= request.gauge.height
  }

  var rng = random.new(request.seed), piece = new_ring(request, edit rng)
  var history = List<Stage>(), largest = 0, dead_ends = 0
  while dead_ends < patience {
    invariant piece.gauge == request.gauge and piece.tolerance == request.tolerance

    if piece.rounds.size > 0 and add_edging(edit piece, request.diameter, edit rng) { return piece }

    if grow(edit piece, request.diameter, history, edit rng) is some(stage) {
      history.push(stage)
      if piece.diameter() > largest {
        largest = piece.diameter()
        dead_ends = 0
      }
    } else {
      // It goes back by 1, 2, 1, 4, 1, 2, 1, 8 … bands, so that each long retreat is followed by
      // enough short ones to work out to the edge again.
      dead_ends += 1
      kept = history.size - dead_ends.gcd(1 << 30)
      if kept > 0 {
        piece.unravel(history[kept].start)
        history.truncate(kept)
      } else {
        piece = new_ring(request, edit rng)
        history.clear()
      }
    }
  }

  fail NothingFits {}
}

fn new_ring(request: Request, edit rng: Rng) -> Doily {
  Doily(request.gauge, request.tolerance, ring_sizes[rng.below(ring_sizes.size)])
}

// Adds the center or another band, and leaves room for an edging.
fn grow(edit piece: Doily, diameter: Int, history: [Stage], edit rng: Rng) -> Stage? {
  start = piece.rounds.size
  limit = diameter - piece.gauge.height
  if start == 0 {
    for _ in 0..tries_per_band {
      if attempt(edit piece, bands.center(edit rng), 0, limit, edit rng) {
        return Stage { band: none, start }
      }
    }

    return none
  }

  var weights = Band.all.map(band => weight(band, history, piece.gauge))
  while rng.weighted(weights) is some(chosen) {
    weights[chosen] = 0.0
    band = Band.all[chosen]
    for _ in 0..tries_per_band {
      if attempt(edit piece, band.recipes(edit rng), 0, limit, edit rng) {
        return Stage { band, start }
      }
    }
  }

  none
}

// A band that was used lately goes to the back of the queue.
fn weight(band: Band, history: [Stage], size: Gauge) -> F64 {
  // Her own sizes can leave circles that no other band fits. The estimates need no loops, and their
  // seeds have to go on giving the same doilies.
  if band is :loops and not size.has_own_sizes() { return 0.0 }

  band.appeal * 0.03.powi(history.last_items(4).count(stage => stage.band == band))
}

fn add_edging(edit piece: Doily, diameter: Int, edit rng: Rng) -> Bool {
  claim if result { (2 * piece.radius() - diameter).abs() <= piece.gauge.height }

  // No edging is deeper than the highest arch with a treble on top.
  deepest = Part.arch(12).height(piece.gauge) + piece.gauge.height_of(:treble)
  slack = piece.gauge.height
  if piece.diameter() + 2 * deepest < diameter - slack { return false }

  for _ in 0..tries_per_edging {
    if attempt(edit piece, bands.edging(edit rng), diameter - slack, diameter + slack, edit rng) {
      return true
    }
  }

  false
}

// Works a round for each recipe, and keeps them if they all fit and end at a diameter in this
// range.
fn attempt(
  edit piece: Doily,
  recipes: [Recipe],
  smallest: Int,
  largest: Int,
  edit rng: Rng,
) -> Bool {
  claim if result { smallest <= 2 * piece.radius() <= largest }

  start = piece.rounds.size
  for recipe in recipes {
    if piece.diameter() >= largest or not follow(edit piece, recipe, edit rng) { break }
  }

  if piece.rounds.size == start + recipes.size and smallest <= piece.diameter() <= largest {
    return true
  }

  piece.unravel(start)
  false
}

// Works one round by this recipe, if any of its drafts can be made to fit.
fn follow(edit piece: Doily, recipe: Recipe, edit rng: Rng) -> Bool {
  var drafts = recipe.drafts(piece.edge(), piece.gauge)
  drafts.retain(draft => symmetry.is_kept(piece, draft.motif))
  rng.shuffle(edit drafts)
  for draft in drafts {
    fitted = fitting.best_fit(piece, draft) else continue
    piece.work(fitted) catch _ { panic("a motif that fits is accepted") }
    return true
  }

  false
}
