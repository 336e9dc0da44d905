// The crocheter's measurements, and the sizes of stitches that are estimated from them.

// A doily's sizes are whole micrometers, so that comparing them is exact. The range keeps the
// smallest part of a stitch from rounding to nothing, and a circumference from overflowing.
pub type Measured = Int where 100 <= it <= 100_000_000

// These are US terms. A cluster is three stitches that are closed together, so it has one top.
pub type Stitch = single | double | treble | cluster | treble_cluster

// The stitch that's worked in place of a cluster. It's as high, but may not be as wide.
pub fn Stitch.plain(self) -> Stitch {
  match self {
    :cluster => :double
    :treble_cluster => :treble
    :single | :double | :treble => self
  }
}

// The size of one double crochet, and whichever other sizes she measured. The rest are estimated.
pub data Gauge {
  width: Measured,
  height: Measured,
  chain: Measured? = none,
  cluster_width: Measured? = none,
  sc_height: Measured? = none,
  tr_height: Measured? = none,
}

pub fn Gauge.chain_length(self) -> Int { @chain else @width }

pub fn Gauge.width_of(self, stitch: Stitch) -> Int {
  match stitch {
    :single | :double | :treble => @width
    :cluster | :treble_cluster => @cluster_width else @width
  }
}

// A height, the double crochet's and the estimate are each rounded, which can put a height this
// many micrometers from an estimate that it really equals.
const rounding_slack = 2

fn own_or_estimated(measured: Measured?, estimate: Int) -> Int {
  if measured is some(own) and (own - estimate).abs() > rounding_slack { own } else { estimate }
}

pub fn Gauge.height_of(self, stitch: Stitch) -> Int {
  match stitch {
    :single => own_or_estimated(@sc_height, @height * 2 / 5)
    :double | :cluster => @height
    :treble | :treble_cluster => own_or_estimated(@tr_height, @height * 7 / 5)
  }
}

// Whether she measured anything but the double crochet.
pub fn Gauge.is_detailed(self) -> Bool { self != Gauge { width: @width, height: @height } }

// Whether every size, measured or not, is just what would be estimated from the double crochet.
pub fn Gauge.is_as_estimated(self) -> Bool {
  plain = Gauge { width: @width, height: @height }
  @chain_length() == plain.chain_length()
    and Stitch.all.all(
      stitch => @width_of(stitch) == plain.width_of(stitch)
        and @height_of(stitch) == plain.height_of(stitch)
    )
}

// Whether `microns` is under 0.6 from `length / count`. That allows for a size's number being
// rounded to six places before it's rounded to a micrometer.
spec fn is_rounded_from(microns: Int, length: Int, count: Int) -> Bool {
  10 * (microns * count - length).abs() < 6 * count
}

// Whatever her dc's true height, rounding can't make exactly 0.4 or 1.4 of it a size of her own.
pub proof fn exact_shares_are_estimates(size: Gauge, length: Int, count: Int) {
  require count > 0, is_rounded_from(size.height, length, count)

  spec plain = Gauge { width: size.width, height: size.height }
  claim if size.sc_height is some(given) and is_rounded_from(given, 4 * length, 10 * count) {
    size.height_of(:single) == plain.height_of(:single)
  }

  claim if size.tr_height is some(given) and is_rounded_from(given, 14 * length, 10 * count) {
    size.height_of(:treble) == plain.height_of(:treble)
  }
}

// A size in stitch widths.
pub fn Gauge.in_widths(self, microns: Int) -> F64 { F64(microns) / F64(@width) }
