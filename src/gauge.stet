// The crocheter's measurements, and the sizes of stitches that are estimated from them.

// A doily's sizes are whole micrometers, so that comparing them is exact. The range keeps the
// smallest part of a stitch from rounding to nothing, and a circumference from overflowing.
pub type Measured = Int where 100 <= it <= 100_000_000

// These are US terms. A cluster is three stitches that are closed together, so it has one top.
pub type Stitch = single | double | treble | cluster | treble_cluster

// The stitch that's worked in place of a cluster. It's as high, but may not be as wide.
pub fn Stitch.plain(self) -> Stitch {
  match self {
    :cluster => :double
    :treble_cluster => :treble
    :single | :double | :treble => self
  }
}

// The size of one double crochet, and her own sizes: those that she measured, and that don't equal
// their estimates. The rest are estimated.
pub data Gauge {
  width: Measured,
  height: Measured,
  chain: Measured? = none,
  cluster_width: Measured? = none,
  sc_height: Measured? = none,
  tr_height: Measured? = none,
}

pub fn Gauge.chain_length(self) -> Int { @chain else @width }

pub fn Gauge.width_of(self, stitch: Stitch) -> Int {
  match stitch {
    :single | :double | :treble => @width
    :cluster | :treble_cluster => @cluster_width else @width
  }
}

pub fn Gauge.height_of(self, stitch: Stitch) -> Int {
  match stitch {
    :single => @sc_height else (@height * 2 / 5)
    :double | :cluster => @height
    :treble | :treble_cluster => @tr_height else (@height * 7 / 5)
  }
}

pub fn Gauge.has_own_sizes(self) -> Bool { self != Gauge { width: @width, height: @height } }

// A size in stitch widths.
pub fn Gauge.in_widths(self, microns: Int) -> F64 { F64(microns) / F64(@width) }
