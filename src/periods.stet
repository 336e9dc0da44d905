// Lemmas about lists that are stored only until they repeat, as a round's levels are.

// If `distinct` repeats pass a whole number of periods, each later one is like one of those.
pub proof fn comes_back(repeat: Int, distinct: Int, step: Int, offset: Int, period: Int) {
  require repeat >= 0, distinct > 0, period > 0, (distinct * step) % period == 0
  claim (repeat * step + offset).floor_mod(period)
    == (repeat % distinct * step + offset).floor_mod(period)
}

// A place's number tells which repeat it's in, and which part of that it is.
pub proof fn splits(repeat: Int, at: Int, repeats: Int, size: Int) {
  require 0 <= repeat < repeats, 0 <= at < size

  spec place = repeat * size + at
  claim place / size == repeat and place % size == at and place.floor_mod(repeats * size) == place
}

// If a round's repeats and the periods below them both divide into `sectors`, the repeats of one
// sector pass a whole number of periods.
pub proof fn comes_out_even(repeats: Int, span: Int, period: Int, sectors: Int, size: Int) {
  require repeats > 0, span > 0, period > 0, sectors > 0, size > 0
  require (repeats * span) % period == 0
  require repeats % sectors == 0, (repeats * span / period) % sectors == 0

  spec distinct = repeats / sectors
  claim distinct > 0 and (distinct * span) % period == 0
  claim (distinct * size) % size == 0 and (repeats * size) % (distinct * size) == 0

  spec passed = repeats * span / period / sectors
  prove distinct * span * sectors == passed * period * sectors
}
