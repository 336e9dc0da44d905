// What the hook really makes, which is what a chart draws and what instructions name. It differs
// from a motif's parts where a round begins and ends.
import ./gauge { Stitch }
import ./motif { Edge, Part }
import ./round { Round }

pub table Symbol       | short: Str  | long: Str {
  chain                | "ch"        | "chain"
  slip                 | "sl st"     | "slip stitch"
  single               | "sc"        | "single crochet"
  double               | "dc"        | "double crochet"
  treble               | "tr"        | "treble crochet"
  cluster              | "cl"        | "3-dc cluster"
  treble_cluster       | "tr-cl"     | "3-tr cluster"
  first_cluster        | "beg-cl"    | "2-dc cluster"
  first_treble_cluster | "beg-tr-cl" | "2-tr cluster"
  picot                | "picot"     | "ch-3 picot"
}

pub table symbol_for(stitch: Stitch) -> Symbol {
  :single         => :single
  :double         => :double
  :treble         => :treble
  :cluster        => :cluster
  :treble_cluster => :treble_cluster
}

pub spec fn count(made: [Symbol], symbol: Symbol) -> Int { made.count(each => each == symbol) }

pub spec fn count_in_part(part: Part, symbol: Symbol) -> Int {
  match part {
    :stitch(stitch) => Int(symbol == symbol_for(stitch))
    :chain(chains) | :arch(chains) => if symbol is :chain { chains } else { 0 }
    :picot => Int(symbol is :picot)
  }
}

pub spec fn count_in_parts(parts: [Part], symbol: Symbol) -> Int {
  parts.sum(part => count_in_part(part, symbol))
}

pub spec fn count_in_lift(lift: Lift, symbol: Symbol) -> Int {
  count(lift.then, symbol) + if symbol is :chain { lift.chains } else { 0 }
}

// How many of a symbol it takes to work a round. The chart and the script both claim this count.
pub spec fn count_in_round(worked: Round, symbol: Symbol) -> Int {
  first = first_stitch(worked)
  slips = if symbol is :slip { slipped_across(worked).size + 1 } else { 0 }
  worked.repeats * count_in_parts(worked.motif.parts(), symbol)
    - Int(symbol == symbol_for(first))
    + count_in_lift(lift_for(first), symbol)
    + slips
}

pub fn of_part(part: Part) -> List<Symbol> {
  claim every symbol: Symbol { count(result, symbol) == count_in_part(part, symbol) }
  claim if part is :stitch(stitch) { result == [symbol_for(stitch)] }

  match part {
    :stitch(stitch) => [symbol_for(stitch)]
    :chain(chains) | :arch(chains) => List.filled(chains, Symbol.chain)
    :picot => [:picot]
  }
}

pub fn of_parts(parts: [Part]) -> List<Symbol> {
  claim every symbol: Symbol { count(result, symbol) == count_in_parts(parts, symbol) }

  var made = List<Symbol>()
  for part in parts { made.append(of_part(part)) }

  made
}

// A round's first stitch is replaced by chains that lift the hook, and then perhaps by a stitch.
pub data Lift { chains: Size, then: List<Symbol> }

pub table lift_for(stitch: Stitch) -> Lift {
  :single         => Lift { chains: 1, then: [:single] }
  :double         => Lift { chains: 3, then: [] }
  :treble         => Lift { chains: 4, then: [] }
  :cluster        => Lift { chains: 2, then: [:first_cluster] }
  :treble_cluster => Lift { chains: 3, then: [:first_treble_cluster] }
}

pub fn first_stitch(worked: Round) -> Stitch {
  :stitch(stitch) = worked.motif.groups[0].figure[0] else panic("a figure begins with a stitch")
  stitch
}

// How many slip stitches it takes to cross a place.
spec fn steps_across(edge: Edge, place: Int) -> Int {
  match edge.parts[place.floor_mod(edge.parts.size)] {
    :stitch(_) => 1
    :chain(chains) | :arch(chains) => chains
    :picot => 0
  }
}

// The stitches and chains that get a slip stitch each, to bring the hook from the join of the round
// before to this round's first anchor. It stops at the middle of a space.
pub fn slipped_across(worked: Round) -> List<Symbol> {
  spec goal = worked.motif.groups[0].anchor
  claim result.size
    == if goal == 0 {
      0
    } else {
      range_list(1, goal).sum(at => steps_across(worked.below, at))
        + (steps_across(worked.below, goal) + 1) / 2
    }

  anchor = worked.motif.groups[0].anchor
  if anchor == 0 { return [] }

  var crossed = List<Symbol>()
  for at in 1..anchor { crossed.append(footholds(worked.below, at)) }

  last = footholds(worked.below, anchor)
  crossed + last[..last.size.ceil_div(2)]
}

fn footholds(edge: Edge, place: Int) -> List<Symbol> {
  claim result.size == steps_across(edge, place)

  part = edge.part_at(place)
  if part is :picot { [] } else { of_part(part) }
}

// The symbols that a key to these rounds has to explain.
pub fn used_in(rounds: [Round]) -> List<Symbol> {
  var used = Set.of([Symbol.chain, :slip])
  for worked in rounds {
    used.extend(lift_for(first_stitch(worked)).then)
    used.extend(of_parts(worked.motif.parts()))
  }

  Symbol.all.filter(symbol => used.has(symbol))
}
