test "a length is read in any unit" {
  expect Length.read("2.5mm") == Length { microns: 2_500, unit: :mm }
  expect Length.read("30 cm") == Length { microns: 300_000, unit: :cm }
  expect Length.read("0.125in") == Length { microns: 3_175, unit: :inch }
}

test "a length is rounded to a micrometer, however many places it has" {
  expect Length.read("2.0004mm")?.microns == 2_000 and Length.read("2.0006mm")?.microns == 2_001

  // Twelve stitches to the inch, from a calculator
  expect Length.read(each("0.0833333in", "0.08333333333333333in"))?.microns == 2_117
}

test "a length can be at either end of its range" {
  expect Length.read("0.1mm")?.microns == 100 and Length.read("10000cm")?.microns == 100_000_000
}

test "a length needs a unit and a size in range" {
  text =
    each("", "30", "cm", "0mm", "-2mm", "0.09mm", "10000.1cm", "9000000000000in", "3m", "nanmm")
  expect Length.read(text) is none
}

test "a length reads back from its text" (length: Length) {
  expect Length.read("{length}") == length
}

test "a size is shown in the crocheter's unit" {
  expect Unit.cm.show(251_260) == "25.13 cm"
  expect Unit.inch.show(254_000) == "10 in"
}

test "other stitches are sized from the double crochet" {
  gauge = Gauge { width: 2_000, height: 5_000 }
  expect Stitch.all.map(stitch => gauge.height_of(stitch)) == [2_000, 5_000, 7_000, 5_000, 7_000]
}
