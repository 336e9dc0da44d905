// A crocheter for the tests. She knows only the printed words, and follows them to the letter.

// One stitch, chain or picot.
pub data Step {
  name: Text,
  place: Int? = none,  // the place of its own round that it makes, or is a part of
}

pub data Worked {
  places: List<Text> = [],   // what the next round can count, such as "dc" or "ch-5 sp"
  steps: List<Step> = [],    // all that the hook made, in order
  anchors: List<Int> = [],   // the places of the round before that were worked into
  footings: List<Int> = [],  // for each place, where in the round before the hook was
}

type Hook {
  below: List<Text>,
  at: Int = 0,
  chains_ahead: Int = 0,  // what's left of the space that slip stitches have reached
  worked: Worked = Worked {},
}

// What she made of a round, and the two lines that are printed under it.
pub data PrintedRound { worked: Worked, count_line: Text, length_line: Text }

// Works a pattern's rounds in turn. It panics if she can't do as she's told.
pub fn work_pattern(text: Str) -> List<PrintedRound> {
  lines = text.lines()
  var rounds = List<PrintedRound>(), below = List<Text>()
  for at, line in lines {
    if not line.starts_with("Rnd ") { continue }
    sentence = line.strip_prefix("Rnd {rounds.size + 1}: ") else panic("a round is out of order")
    worked = follow(sentence, below)
    below = worked.places
    rounds.push(PrintedRound { worked, count_line: lines[at + 1], length_line: lines[at + 2] })
  }

  rounds
}

// Reads "ch-5 sp". It's none for a place that isn't a space.
pub fn chains_in(place: Str) -> Int? {
  (try place.strip_prefix("ch-")).trim_suffix(" sp").to_int() else panic("expected a number")
}

// Works one round's sentence on these places.
fn follow(sentence: Str, below: [Text]) -> Worked {
  var hook = Hook { below }
  (work, join) = unfold(sentence.lower_ascii()).cut_text(", join with sl st in ")
  for phrase in phrases(work) { hook.obey(phrase) }
  hook.join(join else panic("the round isn't joined"))
  hook.worked
}

fn number(text: Str) -> Int {
  text.cut(' ').0.replace(",", "").to_int() else panic("expected a number")
}

// Reads "3 dc" or "dc".
fn quantity(text: Str) -> (Int, Str) {
  (first, rest) = text.cut(' ')
  if first.to_int() is some(count) and rest is some(name) { (count, name) } else { (1, text) }
}

// Writes the repeat out in full.
fn unfold(sentence: Str) -> Text {
  (opening, some(starred)) = sentence.cut('*') else return sentence.replace("; ", ", ")
  clauses = starred.split_text("; ").list()
  [repeated, again, join] = clauses else panic("expected a repeat and a join")
  times = 1 + number(again.trim_prefix("rep from * "))
  ending = match again.cut_text(", ").1 {
    none => ""
    some("then from * to ** once") => "{repeated.cut_text("**").0} "
    some(phrase) => "{phrase}, "
  }

  "{opening}{"{repeated.replace("**", "")}, ".repeat(times)}{ending}{join}"
}

// Splits at the commas that aren't in brackets.
fn phrases(text: Str) -> List<Text> {
  var found = List<Text>(), start = 0, depth = 0
  for at, byte in text.bytes {
    if byte is '(' | '[' { depth += 1 }
    if byte is ')' | ']' { depth -= 1 }
    if byte == ',' and depth == 0 {
      found.push(text[start..at])
      start = at + 2
    }
  }

  found + [text[start..]]
}

fn Hook.obey(edit self, phrase: Str) {
  if phrase.trim_prefix("[").cut_text("] ") is (inner, some(times)) {
    for each in phrases(inner).repeat(number(times)) { @obey(each) }
  } else if phrase.strip_prefix("sl st in next ") is some(crossed) {
    (count, name) = quantity(crossed)
    for _ in 0..count { @slip(name) }
  } else if phrase.strip_prefix("skip ") is some(skipped) {
    (count, name) = quantity(skipped)
    for _ in 0..count { @advance(name) }
  } else if phrase.cut_text(" (counts as ") is (chains, some(name)) {
    @make(chains)
    @leave(name.trim_suffix(")"))
    @worked.anchors.push(@at)
  } else if phrase.cut_text(" in ") is (figure, some(target)) {
    @work_into(figure, target)
  } else {
    expect phrase.starts_with("ch ")
    @make(phrase)
  }
}

fn Hook.work_into(edit self, figure: Str, target: Str) {
  if target is "ring" | "same sp" | "same st" {
    expect (target == "ring") == @below.is_empty()
    if target != "ring" { expect @below[@at].ends_with("sp") == target.ends_with("sp") }
    @work_here(figure)
    return
  }

  (count, name) = quantity(target.trim_prefix("each of ").trim_prefix("next "))
  for _ in 0..count {
    @advance(name)
    expect @below[@at] == name
    @work_here(figure)
  }
}

fn Hook.work_here(edit self, figure: Str) {
  if @worked.anchors.last() != @at { @worked.anchors.push(@at) }
  for each in phrases(figure.trim_prefix("(").trim_suffix(")")) { @make(each) }
}

fn Hook.make(edit self, words: Str) {
  if words.strip_prefix("ch ") is some(chains) {
    @worked.steps.grow_by(number(chains), Step { name: "ch", place: @worked.places.size })

    // Chains before the first stitch only lift the hook.
    if @worked.places.size > 0 { @leave("ch-{chains} sp") }
    return
  }

  (count, name) = quantity(words)
  for _ in 0..count {
    @worked.steps.push(Step { name, place: @worked.places.size })
    @leave(name.trim_prefix("beg-"))
  }
}

fn Hook.leave(edit self, place: Str) {
  @worked.places.push(place)
  @worked.footings.push(@at)
}

// Moves to the next space of any size, or to the next stitch of this kind.
fn Hook.advance(edit self, name: Str) {
  ahead = @below[@at + 1..].find_where(
    place => place == name or (place.ends_with("sp") and name.ends_with("sp"))
  )
  @at += 1 + (ahead else panic("there's no such place left in the round"))
}

fn slips_across(place: Str) -> Int { chains_in(place) else 1 }

fn Hook.slip(edit self, name: Str) {
  if @chains_ahead == 0 {
    @at += 1
    @chains_ahead = slips_across(@below[@at])
  }

  @chains_ahead -= 1
  @worked.steps.push(Step { name: "sl st" })
  expect if name == "ch" { @below[@at].ends_with("sp") } else { @below[@at] == name }
}

// How a round that begins with this stitch is begun and joined, as any book of stitches has it.
table custom(first: Str) -> (Str, Str)? {
  "sc"    => ("ch sc", "first sc.")
  "dc"    => ("ch ch ch", "top of beginning ch-3.")
  "tr"    => ("ch ch ch ch", "top of beginning ch-4.")
  "cl"    => ("ch ch beg-cl", "top of beg-cl.")
  "tr-cl" => ("ch ch ch beg-tr-cl", "top of beg-tr-cl.")
  else    => none
}

// The next round counts from this one's first place, so that's where the join has to go.
fn Hook.join(edit self, target: Str) {
  (beginning, top) = custom(@worked.places[0]) else panic("a round begins with a stitch")
  expect @worked.steps.filter(step => step.place == 0).map(step => step.name).join(" ") == beginning
  expect target == top

  // A round that was begun in a space has to stand at its middle, like the other repeats.
  if not @below.is_empty() {
    expect @chains_ahead == slips_across(@below[@worked.anchors[0]]) / 2
  }

  @worked.steps.push(Step { name: "sl st" })
}
