// The command line, and the gauge that it stands for. The comments on Options are its --help.
import cli
import ./gauge { Gauge }
import ./lengths { Length, StitchSize }
import ./round { Tolerance }

// A title that has no tolerance stands for this one.
pub const usual_tolerance = 5

// Composes a crochet doily that lies flat. Saves its symbol chart, and prints its instructions.
// Give each length a unit, as in 2.5mm, 30cm or 12in.
// A stitch's size may be a length over a count, as in 5.1cm/30 for 30 stitches in 5.1cm.
pub data Options {
  diameter: Length,  // how wide the doily should be, up to 1500 stitch widths and 1500 chains
  width: StitchSize,  // the width of one of your double crochets (US terms)
  height: StitchSize,  // the height of one, which is more than its width
  chain: StitchSize?,  // the length of a chain; --width by default
  cluster_width: StitchSize?,  // the width of a cluster; --width by default
  sc_height: StitchSize?,  // the height of a single crochet; 0.4 of --height by default
  tr_height: StitchSize?,  // the height of a treble; 1.4 of --height by default
  without_clusters: Bool,  // work the same design with a dc or a tr in place of each cluster
  chart: cli.File,  // where to save the chart, as SVG
  seed: Int?,  // which design to make; a new one each time if you leave this out
  tolerance: Tolerance = usual_tolerance,  // how far a round's length may be from its circle's
}

pub Options is cli.Cli {
  diameter as "--diameter LENGTH",
  width as "--width LENGTH",
  height as "--height LENGTH",
  chain as "--chain LENGTH",
  cluster_width as "--cluster-width LENGTH",
  sc_height as "--sc-height LENGTH",
  tr_height as "--tr-height LENGTH",
  tolerance as "--tolerance PERCENT"
}

// A chain or a cluster that equals the width has to be rounded as the width was.
pub fn Options.chain_size(self) -> StitchSize? { (try @chain).rounded_like(@width) }

pub fn Options.cluster_size(self) -> StitchSize? { (try @cluster_width).rounded_like(@width) }

pub fn Options.gauge(self) -> Gauge {
  Gauge {
    width: @width.rounded.microns,
    height: @height.rounded.microns,
    chain: @chain_size()?.rounded.microns,
    cluster_width: @cluster_size()?.rounded.microns,
    sc_height: @sc_height?.rounded.microns,
    tr_height: @tr_height?.rounded.microns,
  }
}
