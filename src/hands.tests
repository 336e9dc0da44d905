// Crocheters' measurements, which the tests share.
import ./gauge { Gauge, Measured }

// An everyday double crochet, and the same with all four optional sizes.
pub const thread = Gauge { width: 2_000, height: 5_000 }

pub const her_hand = Gauge {
  ..thread,
  chain: 1_700,
  cluster_width: 2_600,
  sc_height: 2_500,
  tr_height: 7_500,
}

pub type Width = Int where 1_000 <= it <= 8_000

// These sizes are in percent, of a double crochet's width or height.
pub type Height = Int where 101 <= it <= 400
pub type UsualHeight = Int where 150 <= it <= 400
pub type HalfToTwice = Int where 50 <= it <= 200
pub type Shorter = Int where 20 <= it <= 99
pub type Taller = Int where 101 <= it <= 200

// Any of the four extra measurements, anywhere within their limits.
pub data Hand {
  width: Width,
  height: Height,
  chain: HalfToTwice?,
  cluster: HalfToTwice?,
  single: Shorter?,
  treble: Taller?,
}

fn share(size: Int, percent: Int) -> Measured { Measured((size * percent).ceil_div(100)) }

pub fn Hand.gauge(self) -> Gauge {
  height = share(@width, @height)
  Gauge {
    width: @width,
    height,
    chain: @chain.map(percent => share(@width, percent)),
    cluster_width: @cluster.map(percent => share(@width, percent)),
    sc_height: @single.map(percent => share(height, percent)),
    tr_height: @treble.map(percent => share(height, percent)),
  }
}

// Her sizes in micrometers, with README.md's estimates for those that she left out.
pub data Sizes { width: F64, height: F64, chain: F64, cluster: F64, single: F64, treble: F64 }

pub fn sizes(size: Gauge) -> Sizes {
  (width, height) = (F64(size.width), F64(size.height))
  Sizes {
    width,
    height,
    chain: size.chain.map(microns => F64(microns)) else width,
    cluster: size.cluster_width.map(microns => F64(microns)) else width,
    single: size.sc_height.map(microns => F64(microns)) else (0.4 * height),
    treble: size.tr_height.map(microns => F64(microns)) else (1.4 * height),
  }
}
