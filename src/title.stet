// The pattern's title. It has every option that shapes the pattern, so that she can make that again
// from it alone.
import ./options { Options, usual_tolerance }

// `may_shrink` lets the chart make it small enough to fit the page.
pub data Title { text: Text, may_shrink: Bool }

pub fn Title.new(options: Options, seed: Int) -> Title {
  start = "Doily no. {seed}: {options.diameter}, in stitches of {options.width} by {options.height}"
  added = additions(options)

  // A title that ends at the height is never shrunk, however long it is.
  Title { text: start + added, may_shrink: not added.is_empty() }
}

fn additions(options: Options) -> Text {
  var added = ""
  for (stitch, given) in [
    ("ch", options.chain_size()),
    ("cl", options.cluster_size()),
    ("sc", options.sc_height),
    ("tr", options.tr_height),
  ] {
    if given is some(size) { added.add(", {stitch} {size}") }
  }

  if options.tolerance != usual_tolerance { added.add(", tolerance {options.tolerance}") }
  if options.without_clusters { added.add(", without clusters") }
  added
}
