test "a length is read in any unit" {
  expect Length.read("2.5mm") == Length { microns: 2_500, unit: :mm }
  expect Length.read("30 cm") == Length { microns: 300_000, unit: :cm }
  expect Length.read("0.125in") == Length { microns: 3_175, unit: :inch }
}

test "a length is rounded to a micrometer, however many places it has" {
  expect Length.read("2.0004mm")?.microns == 2_000 and Length.read("2.0006mm")?.microns == 2_001

  // Twelve stitches to the inch, from a calculator
  expect Length.read(each("0.0833333in", "0.08333333333333333in"))?.microns == 2_117
}

test "a length can be at either end of its range" {
  expect Length.read("0.1mm")?.microns == 100 and Length.read("10000cm")?.microns == 100_000_000
}

test "a length needs a unit and a size in range" {
  text =
    each("", "30", "cm", "0mm", "-2mm", "0.09mm", "10000.1cm", "9000000000000in", "3m", "nanmm")
  expect Length.read(text) is none
}

test "a length reads back from its text" (length: Length) {
  expect Length.read("{length}") == length
}

test "a stitch's size may be a length over a count, and keeps its unit" {
  expect StitchSize.read("5.1cm/30")?.rounded == Length { microns: 1_700, unit: :cm }
  expect StitchSize.read("1in/12")?.rounded == Length { microns: 2_117, unit: :inch }
  expect StitchSize.read(each("2mm", "2mm/1", "2000 mm/1000"))?.rounded.microns == 2_000
}

test "a swatch is divided before it's rounded, and a tie goes to the even micrometer" {
  expect StitchSize.read("4.0012mm/2")?.rounded.microns == 2_001
  expect StitchSize.read("4.001mm/2")?.rounded.microns == 2_000
  expect StitchSize.read("4.003mm/2")?.rounded.microns == 2_002
}

test "a length's range applies to one stitch, and not to its swatch" {
  expect StitchSize.read("1mm/10")?.rounded.microns == 100
  expect StitchSize.read("10000000cm/1000")?.rounded.microns == 100_000_000
  expect StitchSize.read(each("1mm/11", "20001cm/2")) is none
}

test "a count is a whole number from 1 to 1000, and follows the unit" {
  count = each("", "0", "1001", "-2", "+2", "2.5", "1e1", "2/2", "2cm", "99999999999999999999")
  expect StitchSize.read("200cm/{count}") is none
  expect StitchSize.read(each("/2", "1/12in", "-2cm/-2")) is none
}

test "a stitch's size reads back from its text" (size: StitchSize) {
  expect StitchSize.read("{size}")?.rounded == size.rounded
}

test "a size is shown in the crocheter's unit" {
  expect Unit.cm.show(251_260) == "25.13 cm"
  expect Unit.inch.show(254_000) == "10 in"
}
