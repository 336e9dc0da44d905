// A round in the order that it's worked, folded up as a written pattern folds it.
import ./gauge { Stitch }
import ./motif { Edge, Figure, Group, Part }
import ./round { Round }
import ./symbols { Symbol }

pub data Run<T> { item: T, times: Size }

spec fn unfolded<T: Equal + Copy>(folded: [Run<T>]) -> [T] {
  last = folded.last() else return []
  unfolded(folded[..folded.size - 1]) + copies(last.item, last.times)
}

spec fn copies<T: Equal + Copy>(item: T, times: Int) -> [T] {
  if times <= 0 { [] } else { copies(item, times - 1) + [item] }
}

// Folds up each stretch of equal items.
pub fn runs<T: Equal + Copy>(items: [T]) -> List<Run<T>> {
  claim unfolded(result) == items

  var folded = List<Run<T>>()
  for at, item in items {
    invariant unfolded(folded) == items[..at]

    if folded.last() is some(last) and last.item == item {
      folded[folded.size - 1].times += 1
    } else {
      folded.push(Run { item, times: 1 })
    }
  }

  folded
}

// Make some chains, skip some places like `under`, and work a figure into the next.
pub data Move { chains: List<Symbol>, skipped: Int, under: Part, figure: List<Symbol> }

// A round begins with its first figure, so each repeat is written from just after that figure, and
// ends by working the next one. The last repeat stops short of that, and is joined instead.
pub data Script {
  slipped: List<Run<Symbol>>,
  lifted: Stitch,
  opening: List<Symbol>,  // the first figure, after the chains that lift the hook
  moves: List<Run<Move>>,
  closing: Move,
  repeats: Int,
}

spec fn count_in_moves(moves: [Move], symbol: Symbol) -> Int {
  moves.sum(each => symbols.count(each.chains, symbol) + symbols.count(each.figure, symbol))
}

// How many of a symbol a crocheter makes by following the script.
spec fn Script.count(self, symbol: Symbol) -> Int {
  slips = if symbol is :slip { unfolded(@slipped).size + 1 } else { 0 }
  lift = if symbol is :chain { symbols.lift_for(@lifted).chains } else { 0 }
  slips
    + lift
    + symbols.count(@opening, symbol)
    + @repeats * (count_in_moves(unfolded(@moves), symbol) + symbols.count(@closing.chains, symbol))
    + (@repeats - 1) * symbols.count(@closing.figure, symbol)
}

// Whether a move's directions take the hook from the place `from` to the place `to`. On her way to
// a space she counts every space, and on her way to a stitch only those of its kind.
spec fn Move.leads(self, below: Edge, from: Int, to: Int) -> Bool {
  @under == below.parts[to.floor_mod(below.parts.size)]
    and @skipped == range_list(from + 1, to).count(at => {
      passed = below.parts[at.floor_mod(below.parts.size)]
      if @under is :chain(_) | :arch(_) { passed is :chain(_) | :arch(_) } else { passed == @under }
    })
}

spec fn visits(moves: [Move], below: Edge, groups: [Group]) -> Bool {
  moves.size == groups.size - 1
    and every at, each in moves { each.leads(below, groups[at].anchor, groups[at + 1].anchor) }
}

pub fn Script.new(worked: Round) -> Script {
  claim every symbol: Symbol {
    result.count(symbol) == symbols.count_in_round(worked, symbol)
  }

  // Its directions lead from each anchor to the next, and then on to the next repeat's first.
  spec anchored = worked.motif.groups
  claim visits(unfolded(result.moves), worked.below, anchored)
  claim result.closing.leads(
    worked.below,
    anchored[anchored.size - 1].anchor,
    anchored[0].anchor + worked.motif.span,
  )
  claim result.repeats == worked.repeats

  groups = worked.motif.groups
  lifted = symbols.first_stitch(worked)
  Script {
    slipped: runs(symbols.slipped_across(worked)),
    lifted,
    opening: opening(lifted, groups[0].figure),
    moves: runs(moves_between(worked.below, groups)),
    closing: move(worked.below, groups[groups.size - 1], groups[0], worked.motif.span),
    repeats: worked.repeats,
  }
}

fn opening(lifted: Stitch, figure: Figure) -> List<Symbol> {
  claim every symbol: Symbol {
    symbols.count(result, symbol)
      == symbols.count(symbols.lift_for(lifted).then, symbol)
        + symbols.count_in_parts(figure, symbol)
        - symbols.count_in_part(figure[0], symbol)
  }

  symbols.lift_for(lifted).then + symbols.of_parts(figure[1..])
}

spec fn count_in_link(group: Group, symbol: Symbol) -> Int {
  if group.link is some(link) { symbols.count_in_part(link, symbol) } else { 0 }
}

// Whether the moves make all that the groups hold, apart from the first figure and the last link.
spec fn covers(moves: [Move], groups: [Group]) -> Bool {
  groups.size > 0 and every symbol: Symbol {
    symbols.count_in_parts(motif.parts_of(groups), symbol)
      == symbols.count_in_parts(groups[0].figure, symbol)
        + count_in_moves(moves, symbol)
        + count_in_link(groups[groups.size - 1], symbol)
  }
}

fn moves_between(below: Edge, groups: [Group]) -> List<Move> {
  require groups.size > 0
  claim covers(result, groups) and visits(result, below, groups)

  var moves = List<Move>()
  for at in 1..groups.size {
    invariant covers(moves, groups[..at]) and visits(moves, below, groups[..at])

    moves.push(move(below, groups[at - 1], groups[at], 0))
  }

  moves
}

// `shift` is how far the repeat that holds `to` is from the one that holds `from`.
fn move(below: Edge, from: Group, to: Group, shift: Int) -> Move {
  claim every symbol: Symbol {
    symbols.count(result.chains, symbol) == count_in_link(from, symbol)
      and symbols.count(result.figure, symbol) == symbols.count_in_parts(to.figure, symbol)
  }

  claim result.leads(below, from.anchor, to.anchor + shift)

  under = below.part_at(to.anchor + shift)
  var skipped = 0
  for at in from.anchor + 1..to.anchor + shift {
    if could_be_mistaken(below.part_at(at), under) { skipped += 1 }
  }

  chains = from.link.map(symbols.of_part) else []
  Move { chains, skipped, under, figure: symbols.of_parts(to.figure) }
}

// "In next sp" passes over stitches without saying so, and "in next dc" over all but a dc.
fn could_be_mistaken(passed: Part, wanted: Part) -> Bool {
  passed == wanted or (passed.is_space() and wanted.is_space())
}
