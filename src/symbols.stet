// What the hook really makes, which is what a chart draws and what instructions name. It differs
// from a motif's parts where a round begins and ends.
import ./gauge { Stitch }
import ./motif { Part }
import ./round { Round }

pub table Symbol       | short: Str  | long: Str {
  chain                | "ch"        | "chain"
  slip                 | "sl st"     | "slip stitch"
  single               | "sc"        | "single crochet"
  double               | "dc"        | "double crochet"
  treble               | "tr"        | "treble crochet"
  cluster              | "cl"        | "3-dc cluster"
  treble_cluster       | "tr-cl"     | "3-tr cluster"
  first_cluster        | "beg-cl"    | "2-dc cluster"
  first_treble_cluster | "beg-tr-cl" | "2-tr cluster"
  picot                | "picot"     | "ch-3 picot"
}

pub table symbol_for(stitch: Stitch) -> Symbol {
  :single         => :single
  :double         => :double
  :treble         => :treble
  :cluster        => :cluster
  :treble_cluster => :treble_cluster
}

pub fn of_part(part: Part) -> List<Symbol> {
  match part {
    :stitch(stitch) => [symbol_for(stitch)]
    :chain(chains) | :arch(chains) => List.filled(chains, Symbol.chain)
    :picot => [:picot]
  }
}

// A round's first stitch is replaced by chains that lift the hook, and then perhaps by a stitch.
pub data Lift { chains: Size, then: List<Symbol> }

pub table lift_for(stitch: Stitch) -> Lift {
  :single         => Lift { chains: 1, then: [:single] }
  :double         => Lift { chains: 3, then: [] }
  :treble         => Lift { chains: 4, then: [] }
  :cluster        => Lift { chains: 2, then: [:first_cluster] }
  :treble_cluster => Lift { chains: 3, then: [:first_treble_cluster] }
}

pub fn first_stitch(worked: Round) -> Stitch {
  :stitch(stitch) = worked.motif.groups[0].figure[0] else panic("a figure begins with a stitch")
  stitch
}

// The stitches and chains that get a slip stitch each, to bring the hook from the join of the round
// before to this round's first anchor. It stops at the middle of a space.
pub fn slipped_across(worked: Round) -> List<Symbol> {
  anchor = worked.motif.groups[0].anchor
  var crossed = List<Symbol>()
  for at in 1..=anchor {
    made = of_part(worked.below.part_at(at)).filter(symbol => symbol != :picot)
    crossed.extend(if at == anchor { made.first_items(made.size.ceil_div(2)) } else { made[..] })
  }

  crossed
}

// The symbols that a key to these rounds has to explain.
pub fn used_in(rounds: [Round]) -> List<Symbol> {
  var used = Set.of([Symbol.chain, :slip])
  for worked in rounds {
    used.extend(lift_for(first_stitch(worked)).then)
    used.extend(worked.motif.parts().flat_map(of_part))
  }

  Symbol.all.filter(symbol => used.has(symbol))
}
