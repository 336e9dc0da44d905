// Crocheters' measurements, for the tests that generate them.
import ./gauge { Gauge, Measured }

pub type Width = Int where 1_000 <= it <= 8_000

// These sizes are in percent, of a double crochet's width or height.
pub type Height = Int where 101 <= it <= 400
pub type HalfToTwice = Int where 50 <= it <= 200
pub type Shorter = Int where 20 <= it <= 99
pub type Taller = Int where 101 <= it <= 200

// Any of the four extra measurements, anywhere within their limits.
pub data Hand {
  width: Width,
  height: Height,
  chain: HalfToTwice?,
  cluster: HalfToTwice?,
  single: Shorter?,
  treble: Taller?,
}

fn share(size: Int, percent: Int) -> Measured { Measured((size * percent).ceil_div(100)) }

pub fn Hand.gauge(self) -> Gauge {
  height = share(@width, @height)
  Gauge {
    width: @width,
    height,
    chain: @chain.map(percent => share(@width, percent)),
    cluster_width: @cluster.map(percent => share(@width, percent)),
    sc_height: @single.map(percent => share(height, percent)),
    tr_height: @treble.map(percent => share(height, percent)),
  }
}
