// The command line, and the gauge that it stands for. The comments on Options are its --help.
import cli
import ./gauge { Gauge, Measured }
import ./lengths { Length, StitchSize }
import ./round { Tolerance }

// A title that has no tolerance stands for this one.
pub const usual_tolerance = 5

// Composes a crochet doily that lies flat. Saves its symbol chart, and prints its instructions.
// Give each length a unit, as in 2.5mm, 30cm or 12in.
// A stitch's size may be a length over a count, as in 5.1cm/30 for 30 stitches in 5.1cm.
pub data Options {
  diameter: Length,  // how wide the doily should be, up to 1500 stitch widths and 1500 chains
  width: StitchSize,  // the width of one of your double crochets (US terms)
  height: StitchSize,  // the height of one, which is more than its width
  chain: StitchSize?,  // the length of a chain; --width by default
  cluster_width: StitchSize?,  // the width of a cluster; --width by default
  sc_height: StitchSize?,  // the height of a single crochet; 0.4 of --height by default
  tr_height: StitchSize?,  // the height of a treble; 1.4 of --height by default
  without_clusters: Bool,  // work the same design with a dc or a tr in place of each cluster
  chart: cli.File,  // where to save the chart, as SVG
  seed: Int?,  // which design to make; a new one each time if you leave this out
  tolerance: Tolerance = usual_tolerance,  // how far a round's length may be from its circle's
}

pub Options is cli.Cli {
  diameter as "--diameter LENGTH",
  width as "--width LENGTH",
  height as "--height LENGTH",
  chain as "--chain LENGTH",
  cluster_width as "--cluster-width LENGTH",
  sc_height as "--sc-height LENGTH",
  tr_height as "--tr-height LENGTH",
  tolerance as "--tolerance PERCENT"
}

// Whether she gave any size but her double crochet's, even one that equals its estimate.
pub fn Options.gives_optional_size(self) -> Bool {
  [@chain, @cluster_width, @sc_height, @tr_height].any(size => size is not none)
}

// A size that equals its estimate is left out here, so that it can't change the doily.
pub fn Options.gauge(self) -> Gauge {
  estimated = Gauge { width: @width.rounded.microns, height: @height.rounded.microns }
  Gauge {
    ..estimated,
    chain: own_width(@chain, @width),
    cluster_width: own_width(@cluster_width, @width),
    sc_height: own_height(@sc_height, estimated.height_of(:single)),
    tr_height: own_height(@tr_height, estimated.height_of(:treble)),
  }
}

// Floats can put two equal lengths this many micrometers apart.
const float_slack = 1e-7

// A width may equal its estimate before they're rounded, or only after.
fn own_width(given: StitchSize?, estimate: StitchSize) -> Measured? {
  size = try given
  is_equal = (size.unrounded - estimate.unrounded).abs() < float_slack
    or size.rounded.microns == estimate.rounded.microns
  if is_equal { none } else { size.rounded.microns }
}

// A height, the double crochet's and the estimate are each rounded, which can put a height this
// many micrometers from an estimate that it really equals.
const rounding_slack = 2

fn own_height(given: StitchSize?, estimate: Int) -> Measured? {
  microns = try given?.rounded.microns
  if (microns - estimate).abs() <= rounding_slack { none } else { microns }
}
