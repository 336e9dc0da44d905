// The pattern's title. It has every option that shapes the pattern, so that she can make that again
// from it alone.
import ./gauge { Measured }
import ./lengths { Length, StitchSize }
import ./options { Options, usual_tolerance }

// `may_shrink` lets the chart make it small enough to fit the page.
pub data Title { text: Text, may_shrink: Bool }

pub fn Title.new(options: Options, seed: Int) -> Title {
  start = "Doily no. {seed}: {options.diameter}, in stitches of {options.width} by {options.height}"
  added = additions(options)

  // A title that ends at the height is never shrunk, however long it is.
  Title { text: start + added, may_shrink: not added.is_empty() }
}

fn additions(options: Options) -> Text {
  // A width is shown as it's used, since one that equals the dc's may have been rounded apart from
  // it. A height is shown as she gave it, even if its estimate is used.
  size = options.gauge()
  var added = ""
  for (stitch, shown) in [
    ("ch", in_unit_of(options.chain, size.chain else size.width)),
    ("cl", in_unit_of(options.cluster_width, size.cluster_width else size.width)),
    ("sc", options.sc_height?.rounded),
    ("tr", options.tr_height?.rounded),
  ] {
    if shown is some(length) { added.add(", {stitch} {length}") }
  }

  if options.tolerance != usual_tolerance { added.add(", tolerance {options.tolerance}") }
  if options.without_clusters { added.add(", without clusters") }
  added
}

fn in_unit_of(given: StitchSize?, microns: Measured) -> Length? {
  Length { microns, unit: try given?.rounded.unit }
}
