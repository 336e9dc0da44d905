// The crocheter's measurements, and the sizes of stitches that are estimated from them.

// Sizes are whole micrometers everywhere, so that comparing them is exact. The range keeps the
// smallest part of a stitch from rounding to nothing, and a circumference from overflowing.
pub type Measured = Int where 100 <= it <= 100_000_000

pub table Unit | microns: Int {
  mm           | 1_000
  cm           | 10_000
  inch         | 25_400
}

fn Unit.suffix(self) -> Str {
  if self is :inch { "in" } else { @name }
}

type Amount = Decimal(6)

// Writes a size in this unit, to two decimal places at most.
pub fn Unit.show(self, microns: Int) -> Text {
  exact = Amount.from_ratio(microns, @microns, :half_even) else panic("a doily's sizes fit")
  rounded = exact.round(2, :half_up) else panic("a doily's sizes fit")
  "{rounded.text().without_trailing_zeros()} {@suffix()}"
}

// Writes a size as an option takes it. Five places tell every micrometer apart, even in inches.
pub fn Unit.show_exactly(self, microns: Int) -> Text {
  amount = Amount.from_ratio(microns, @microns, :half_even) else panic("a length fits")
  rounded = amount.round(5, :half_up) else panic("a length fits")
  "{rounded.text().without_trailing_zeros()}{@suffix()}"
}

// A measurement keeps its unit, so that the pattern can answer in the same one.
pub data Length { microns: Measured, unit: Unit }

pub Length is Shown {
  fn text(self) -> Text { @unit.show_exactly(@microns) }
}

pub Length is FromText {
  misfit = "must be a length such as 2.5mm, 30cm or 12in, from 0.1mm to 10000cm"

  fn read(text: Str) -> Length? {
    StitchSize { microns, unit, .. } = try read_divided(text, 1)
    Length { microns, unit }
  }
}

type Count = Int where 1 <= it <= 1_000

// The length is divided before it's rounded, and only the result has to be in range.
fn read_divided(text: Str, count: Count) -> StitchSize? {
  unit = try Unit.all.first_where(each => text.ends_with(each.suffix()))
  number = text.trim_suffix(unit.suffix()).trim()
  in_full = try number.to_float()

  // A calculator gives more places than an Amount will read.
  amount = try (Amount.read(number) else Amount.from_float(in_full, :half_even))
  microns = try amount.units.mul_div(unit.microns, 1_000_000 * count, :half_even)
  unrounded = in_full * F64(unit.microns) / F64(count)
  StitchSize { microns: try Measured.of(microns), unit, unrounded }
}

// The length of one stitch, which she may give as that of a swatch over its count of stitches.
pub data StitchSize { microns: Measured, unit: Unit, unrounded: F64 }

// Floats can put two equal lengths this many micrometers apart.
const float_slack = 1e-7

// A number is rounded to six places before it's rounded to a micrometer. So if one length is
// written in two ways, they may be rounded apart, which this undoes.
pub fn StitchSize.rounded_like(self, other: StitchSize) -> StitchSize {
  is_equal = (@unrounded - other.unrounded).abs() < float_slack
  if is_equal { StitchSize { ..self, microns: other.microns } } else { self }
}

pub StitchSize is Shown {
  fn text(self) -> Text { @unit.show_exactly(@microns) }
}

pub StitchSize is FromText {
  misfit = "must be a length such as 2.5mm or 5.1cm/30, from 0.1mm to 10000cm for one stitch, with any count from 1 to 1000"

  fn read(text: Str) -> StitchSize? {
    (length, divisor) = text.cut('/')
    count = if divisor is some(digits) { try digits.parse_digits(10) } else { 1 }
    read_divided(length, try Count.of(count))
  }
}

// These are US terms. A cluster is three stitches that are closed together, so it has one top.
pub type Stitch = single | double | treble | cluster | treble_cluster

// The stitch that's worked in place of a cluster. It's as high, but may not be as wide.
pub fn Stitch.plain(self) -> Stitch {
  match self {
    :cluster => :double
    :treble_cluster => :treble
    :single | :double | :treble => self
  }
}

// The size of one double crochet, and whichever other sizes she measured. The rest are estimated.
pub data Gauge {
  width: Measured,
  height: Measured,
  chain: Measured? = none,
  cluster_width: Measured? = none,
  sc_height: Measured? = none,
  tr_height: Measured? = none,
}

pub fn Gauge.chain_length(self) -> Int { @chain else @width }

pub fn Gauge.width_of(self, stitch: Stitch) -> Int {
  match stitch {
    :single | :double | :treble => @width
    :cluster | :treble_cluster => @cluster_width else @width
  }
}

// A height, the double crochet's and the estimate are each rounded, which can put a height this
// many micrometers from an estimate that it really equals.
const rounding_slack = 2

fn own_or_estimated(measured: Measured?, estimate: Int) -> Int {
  if measured is some(own) and (own - estimate).abs() > rounding_slack { own } else { estimate }
}

pub fn Gauge.height_of(self, stitch: Stitch) -> Int {
  match stitch {
    :single => own_or_estimated(@sc_height, @height * 2 / 5)
    :double | :cluster => @height
    :treble | :treble_cluster => own_or_estimated(@tr_height, @height * 7 / 5)
  }
}

// Whether she measured anything but the double crochet.
pub fn Gauge.is_detailed(self) -> Bool { self != Gauge { width: @width, height: @height } }

// Whether every size, measured or not, is just what would be estimated from the double crochet.
pub fn Gauge.is_as_estimated(self) -> Bool {
  plain = Gauge { width: @width, height: @height }
  @chain_length() == plain.chain_length()
    and Stitch.all.all(
      stitch => @width_of(stitch) == plain.width_of(stitch)
        and @height_of(stitch) == plain.height_of(stitch)
    )
}

// Whether `microns` is under 0.6 from `length / count`. That allows for a size's number being
// rounded to six places before it's rounded to a micrometer.
spec fn is_rounded_from(microns: Int, length: Int, count: Int) -> Bool {
  10 * (microns * count - length).abs() < 6 * count
}

// Whatever her dc's true height, rounding can't make exactly 0.4 or 1.4 of it a size of her own.
pub proof fn exact_shares_are_estimates(size: Gauge, length: Int, count: Int) {
  require count > 0, is_rounded_from(size.height, length, count)

  spec plain = Gauge { width: size.width, height: size.height }
  claim if size.sc_height is some(given) and is_rounded_from(given, 4 * length, 10 * count) {
    size.height_of(:single) == plain.height_of(:single)
  }

  claim if size.tr_height is some(given) and is_rounded_from(given, 14 * length, 10 * count) {
    size.height_of(:treble) == plain.height_of(:treble)
  }
}

// A size in stitch widths.
pub fn Gauge.in_widths(self, microns: Int) -> F64 { F64(microns) / F64(@width) }
