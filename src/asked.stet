// What her options ask for, for the claims. The spec functions read only the options' fields, and
// call none of the code that acts on them, so that a slip there can't change what she asked.
import ./doily { Doily }
import ./gauge { Measured }
import ./lengths { StitchSize }
import ./options { Options }
import ./plain

// A chain or a cluster is as wide as her dc if she left it out, or wrote the same length.
spec fn width_asked(given: StitchSize?, width: StitchSize) -> Int {
  size = given else return width.rounded.microns
  is_same_length = (size.unrounded - width.unrounded).abs() < 1e-7
  if is_same_length { width.rounded.microns } else { size.rounded.microns }
}

// An estimate stands in for a height that she left out, or that's within 2 micrometers of it.
spec fn height_asked(given: StitchSize?, estimate: Int) -> Int {
  microns = given?.rounded.microns else return estimate
  if estimate - 2 <= microns <= estimate + 2 { estimate } else { microns }
}

// A gauge holds a size just if it isn't the estimate.
spec fn is_held(held: Measured?, size: Int, estimate: Int) -> Bool {
  if size == estimate { held is none } else { held is some(own) and own == size }
}

pub spec fn is_as_asked(piece: Doily, options: Options) -> Bool {
  (width, height) = (options.width.rounded.microns, options.height.rounded.microns)
  (single, treble) = (4 * height / 10, 14 * height / 10)
  piece.gauge.width == width
    and piece.gauge.height == height
    and is_held(piece.gauge.chain, width_asked(options.chain, options.width), width)
    and is_held(piece.gauge.cluster_width, width_asked(options.cluster_width, options.width), width)
    and is_held(piece.gauge.sc_height, height_asked(options.sc_height, single), single)
    and is_held(piece.gauge.tr_height, height_asked(options.tr_height, treble), treble)
    and piece.tolerance == options.tolerance
    and (2 * piece.radius() - options.diameter.microns).abs() <= height
    and if options.without_clusters {
      every worked in piece.rounds { plain.has_no_clusters(worked) }
    }
}

pub spec fn gives_dc_alone(options: Options) -> Bool {
  options.chain is none
    and options.cluster_width is none
    and options.sc_height is none
    and options.tr_height is none
}

pub spec fn is_believable(options: Options) -> Bool {
  (width, height) = (options.width.rounded.microns, options.height.rounded.microns)
  width < height
    and (if options.chain?.rounded.microns is some(size) { width <= 2 * size <= 4 * width })
    and (if options.cluster_width?.rounded.microns is some(size) { width <= 2 * size <= 4 * width })
    and (if options.sc_height?.rounded.microns is some(size) { height <= 5 * size < 5 * height })
    and (if options.tr_height?.rounded.microns is some(size) { height < size <= 2 * height })
    and options.diameter.microns <= 1500 * width
    and options.diameter.microns <= 1500 * width_asked(options.chain, options.width)
}

// Whether `size` is under 0.6 micrometers from `length / count`. That allows for its number being
// rounded to six places before it's rounded to a micrometer.
spec fn is_rounded_from(size: StitchSize, length: Int, count: Int) -> Bool {
  10 * (size.rounded.microns * count - length).abs() < 6 * count
}

// Whatever her dc's true height, rounding can't make exactly 0.4 or 1.4 of it a size of her own.
pub proof fn exact_shares_are_estimates(options: Options, length: Int, count: Int) {
  require count > 0, is_rounded_from(options.height, length, count)
  claim if options.sc_height is some(given) and is_rounded_from(given, 4 * length, 10 * count) {
    options.gauge().sc_height is none
  }

  claim if options.tr_height is some(given) and is_rounded_from(given, 14 * length, 10 * count) {
    options.gauge().tr_height is none
  }
}
