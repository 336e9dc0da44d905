// A round in the order that it's worked, folded up as a written pattern folds it.
import ./gauge { Stitch }
import ./motif { Edge, Group, Part }
import ./round { Round }
import ./symbols { Symbol }

pub data Run<T> { item: T, times: Int }

// Folds up each stretch of equal items.
pub fn runs<T: Equal + Copy>(items: [T]) -> List<Run<T>> {
  var folded = List<Run<T>>()
  for item in items {
    if folded.last() is some(last) and last.item == item {
      folded[folded.size - 1].times += 1
    } else {
      folded.push(Run { item, times: 1 })
    }
  }

  folded
}

// Make some chains, skip some places like `under`, and work a figure into the next.
pub data Move { chains: List<Symbol>, skipped: Int, under: Part, figure: List<Symbol> }

// A round begins with its first figure, so each repeat is written from just after that figure, and
// ends by working the next one. The last repeat stops short of that, and is joined instead.
pub data Script {
  slipped: List<Run<Symbol>>,
  lifted: Stitch,
  opening: List<Symbol>,  // the first figure, after the chains that lift the hook
  moves: List<Run<Move>>,
  closing: Move,
  repeats: Int,
}

pub fn Script.new(worked: Round) -> Script {
  groups = worked.motif.groups
  lifted = symbols.first_stitch(worked)
  moves = List.filled_by(groups.size - 1, at => move(worked.below, groups[at], groups[at + 1], 0))
  Script {
    slipped: runs(symbols.slipped_across(worked)),
    lifted,
    opening: symbols.lift_for(lifted).then + groups[0].figure[1..].flat_map(symbols.of_part),
    moves: runs(moves),
    closing: move(worked.below, groups[groups.size - 1], groups[0], worked.motif.span),
    repeats: worked.repeats,
  }
}

// `shift` is how far the repeat that holds `to` is from the one that holds `from`.
fn move(below: Edge, from: Group, to: Group, shift: Int) -> Move {
  under = below.part_at(to.anchor)
  var skipped = 0
  for at in from.anchor + 1..to.anchor + shift {
    if could_be_mistaken(below.part_at(at), under) { skipped += 1 }
  }

  chains = from.link.map(symbols.of_part) else []
  Move { chains, skipped, under, figure: to.figure.flat_map(symbols.of_part) }
}

// "In next sp" passes over stitches without saying so, and "in next dc" over all but a dc.
fn could_be_mistaken(passed: Part, wanted: Part) -> Bool {
  passed == wanted or (passed.is_space() and wanted.is_space())
}
