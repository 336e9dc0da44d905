// The written pattern.
import ./doily { Doily }
import ./gauge { Gauge, Stitch }
import ./lengths { Unit }
import ./motif { Part }
import ./round { Round }
import ./script { Move, Run, Script, runs }
import ./symbols { Symbol }

// The Gauge line has just the double crochet's size, unless `lists_every_size`.
pub fn write(piece: Doily, title: Str, unit: Unit, lists_every_size: Bool) -> Text {
  var text = """
    {title}

    Size: about {unit.show(piece.diameter())} across, in {piece.rounds.size} rounds.
    Gauge: {swatches(piece.gauge, unit, lists_every_size)}
    Flatness: each round's estimated length is within {piece.tolerance}% of its circle.

    Stitches (US terms)

    """
  for symbol in symbols.used_in(piece.rounds) {
    text.add("  {symbol.short.pad_end(10)} {symbol.long}{method(symbol)}\n")
  }

  text.add("""
      sp         the space under a chain

    Don't turn the work. To reach the "next" space or stitch, pass over any of another kind.

    Ring: Ch {piece.ring_chains}, join with sl st in first ch.

    """)
  for at, worked in piece.rounds {
    text.add("\nRnd {at + 1}: {sentence(Script(worked), is_in_ring: at == 0)}\n")
    text.add("  Count: {tally(worked)}.\n")
    text.add(
      "  Length: {unit.show(worked.length)}, on a circle of {unit.show(worked.circumference())}.\n"
    )
  }

  text
    + "\nFasten off and weave in the ends. Dampen the doily, and pin it out by its picots to dry.\n"
}

fn swatches(size: Gauge, unit: Unit, lists_every_size: Bool) -> Text {
  (width, height) = (unit.show(10 * size.width), unit.show(10 * size.height))
  if not lists_every_size {
    return "10 dc or 10 ch are {width} long, and 10 rows of dc are {height} high."
  }

  (ch, cl) = (unit.show(10 * size.chain_length()), unit.show(10 * size.width_of(:cluster)))
  (sc, tr) = (unit.show(10 * size.height_of(:single)), unit.show(10 * size.height_of(:treble)))
  "10 dc are {width} long, 10 ch {ch}, and 10 cl {cl}. "
    + "10 rows of dc are {height} high, of sc {sc}, and of tr {tr}."
}

table method(symbol: Symbol) -> Str {
  :cluster or :treble_cluster or :first_cluster or :first_treble_cluster => ": keep each stitch's last loop on the hook, then draw through all loops"
  :picot => ": ch 3, sl st in top of the stitch just made"
  :chain or :slip or :single or :double or :treble => ""
}

fn sentence(steps: Script, is_in_ring: Bool) -> Text {
  var phrases = steps.slipped.map(run => "sl st in next {counted(run)}")
  phrases.push(lift(steps.lifted))

  closing = steps.closing
  if is_in_ring and steps.moves.is_empty() and closing.chains.is_empty() {
    phrases.push("{figure(steps.opening + closing.figure.repeat(steps.repeats - 1))} in ring")
  } else {
    same = if is_in_ring {
      "ring"
    } else if closing.under.is_space() {
      "same sp"
    } else {
      "same st"
    }

    if not steps.opening.is_empty() { phrases.push("{figure(steps.opening)} in {same}") }
    phrases.push(repeat(steps, is_in_ring))
  }

  text = phrases.join(", ")
  "{text[..1].upper_ascii()}{text[1..]}; join with sl st in {joining_place(steps.lifted)}."
}

fn lift(stitch: Stitch) -> Text {
  start = symbols.lift_for(stitch)
  if start.then.is_empty() {
    "ch {start.chains} (counts as {symbols.symbol_for(stitch).short})"
  } else {
    "ch {start.chains}"
  }
}

fn joining_place(stitch: Stitch) -> Text {
  start = symbols.lift_for(stitch)
  match start.then.first() {
    none => "top of beginning ch-{start.chains}"
    some(:single) => "first sc"
    some(symbol) => "top of {symbol.short}"
  }
}

fn repeat(steps: Script, is_in_ring: Bool) -> Text {
  var phrases = steps.moves.map(run => moves(run, is_in_ring))
  if not steps.closing.chains.is_empty() { phrases.push(figure(steps.closing.chains)) }

  last = work(steps.closing, is_in_ring)
  again = "rep from * {(steps.repeats - 2).with_noun("more time", "more times")}"
  if phrases.is_empty() { return "*{last}; {again}" }
  if steps.moves.is_empty() { return "*{phrases[0]}, {last}; {again}, {phrases[0]}" }
  "*{phrases.join(", ")},** {last}; {again}, then from * to ** once"
}

fn moves(run: Run<Move>, is_in_ring: Bool) -> Text {
  move = run.item
  is_in_next_stitch = move.chains.is_empty() and move.skipped == 0 and not move.under.is_space()
  if is_in_next_stitch and run.times > 1 {
    return "{figure(move.figure)} in each of next {run.times} {place(move.under)}"
  }

  chains = if move.chains.is_empty() { "" } else { "{figure(move.chains)}, " }
  once = chains + work(move, is_in_ring)
  if run.times == 1 { once } else { "[{once}] {run.times} times" }
}

fn work(move: Move, is_in_ring: Bool) -> Text {
  if is_in_ring { return "{figure(move.figure)} in ring" }

  worked = "{figure(move.figure)} in next {place(move.under)}"
  if move.skipped == 0 { return worked }
  "skip {move.skipped} {if move.under.is_space() { "sp" } else { place(move.under) }}, {worked}"
}

fn figure(made: [Symbol]) -> Text {
  words = runs(made).map(run => if run.item is :chain { "ch {run.times}" } else { counted(run) })
  if words is [only] { only } else { "({words.join(", ")})" }
}

fn counted(run: Run<Symbol>) -> Text {
  if run.times == 1 { run.item.short } else { "{run.times} {run.item.short}" }
}

fn place(part: Part) -> Text {
  match part {
    :stitch(stitch) => symbols.symbol_for(stitch).short
    :chain(chains) | :arch(chains) => "ch-{chains} sp"
    :picot => "picot"
  }
}

// What a crocheter finds when she counts the finished round. Its beginning counts as the stitch
// that it stands for.
fn tally(worked: Round) -> Text {
  var counts = Map<Text, Int>()
  for part in worked.motif.parts().sorted_by(each => each.is_space()) {
    counts.get_or_insert(place(part), 0) += worked.repeats
  }

  counts
    .map((name, count) => if name.ends_with("sp") { "{count} {name}s" } else { "{count} {name}" })
    .join(", ")
}
