// Lengths as she writes and reads them, each with its unit.
import ./gauge { Measured }

pub table Unit | microns: Int {
  mm           | 1_000
  cm           | 10_000
  inch         | 25_400
}

fn Unit.suffix(self) -> Str {
  if self is :inch { "in" } else { @name }
}

type Amount = Decimal(6)

// Writes a size in this unit, to two decimal places at most.
pub fn Unit.show(self, microns: Int) -> Text {
  exact = Amount.from_ratio(microns, @microns, :half_even) else panic("a doily's sizes fit")
  rounded = exact.round(2, :half_up) else panic("a doily's sizes fit")
  "{rounded.text().without_trailing_zeros()} {@suffix()}"
}

// Writes a size as an option takes it. Five places tell every micrometer apart, even in inches.
pub fn Unit.show_exactly(self, microns: Int) -> Text {
  amount = Amount.from_ratio(microns, @microns, :half_even) else panic("a length fits")
  rounded = amount.round(5, :half_up) else panic("a length fits")
  "{rounded.text().without_trailing_zeros()}{@suffix()}"
}

// A measurement keeps its unit, so that the pattern can answer in the same one.
pub data Length { microns: Measured, unit: Unit }

pub Length is Shown {
  fn text(self) -> Text { @unit.show_exactly(@microns) }
}

pub Length is FromText {
  misfit = "must be a length such as 2.5mm, 30cm or 12in, from 0.1mm to 10000cm"

  fn read(text: Str) -> Length? { read_divided(text, 1)?.rounded }
}

// One stitch's length, which she may write as a swatch's over its count of stitches.
//
// Its number is rounded to six places and then to a micrometer, so one length that's written in two
// ways may be rounded apart. `unrounded` is its micrometers before that. It's only there to tell
// that the two are the same, and never reaches a doily.
pub data StitchSize { rounded: Length, unrounded: F64 }

pub StitchSize is Shown {
  fn text(self) -> Text { "{@rounded}" }
}

pub StitchSize is FromText {
  misfit = "must be a length such as 2.5mm or 5.1cm/30, from 0.1mm to 10000cm for one stitch, with any count from 1 to 1000"

  fn read(text: Str) -> StitchSize? {
    (length, divisor) = text.cut('/')
    count = if divisor is some(digits) { try digits.parse_digits(10) } else { 1 }
    read_divided(length, try Count.of(count))
  }
}

type Count = Int where 1 <= it <= 1_000

// The length is divided before it's rounded, and only the result has to be in range.
fn read_divided(text: Str, count: Count) -> StitchSize? {
  unit = try Unit.all.first_where(each => text.ends_with(each.suffix()))
  number = text.trim_suffix(unit.suffix()).trim()
  in_full = try number.to_float()

  // A calculator gives more places than an Amount will read.
  amount = try (Amount.read(number) else Amount.from_float(in_full, :half_even))
  microns = try amount.units.mul_div(unit.microns, 1_000_000 * count, :half_even)
  StitchSize {
    rounded: Length { microns: try Measured.of(microns), unit },
    unrounded: in_full * F64(unit.microns) / F64(count),
  }
}
