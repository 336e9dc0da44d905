// The limits on her measurements, and what she's told if she breaks one.
import ./gauge { Gauge, Measured }
import ./lengths { Length, StitchSize }
import ./options { Options }

// A wider doily, in stitch widths or chains, can take minutes and gigabytes.
const max_stitches_across = 1_500

// Why these measurements must be a slip, if they are.
pub fn first_reason(options: Options) -> LogLine? {
  (width, height) = (options.width.rounded.microns, options.height.rounded.microns)
  if height <= width {
    return "doily: --height must be more than --width, since a double crochet is taller than it's wide; they may be swapped"
  }

  width_refusal("--chain", options.chain, width)
    else width_refusal("--cluster-width", options.cluster_width, width)
    else sc_refusal(options.sc_height, height)
    else tr_refusal(options.tr_height, height)
    else diameter_refusal(options.diameter, options.gauge())
}

fn width_refusal(option: Str, given: StitchSize?, width: Measured) -> LogLine? {
  Length { microns, unit } = try given?.rounded
  (least, most) = (width.ceil_div(2), 2 * width)
  if least <= microns <= most { return none }
  "doily: {option} must be from half of --width ({unit.show_exactly(least)}) to twice it ({unit.show_exactly(most)})"
}

fn sc_refusal(given: StitchSize?, height: Measured) -> LogLine? {
  Length { microns, unit } = try given?.rounded
  least = height.ceil_div(5)
  if least <= microns < height { return none }
  "doily: --sc-height must be at least a fifth of --height ({unit.show_exactly(least)}), and less than it ({unit.show_exactly(height)})"
}

fn tr_refusal(given: StitchSize?, height: Measured) -> LogLine? {
  Length { microns, unit } = try given?.rounded
  if height < microns <= 2 * height { return none }
  "doily: --tr-height must be more than --height ({unit.show_exactly(height)}), and at most twice it ({unit.show_exactly(2 * height)})"
}

fn diameter_refusal(diameter: Length, size: Gauge) -> LogLine? {
  limit = max_stitches_across * min(size.width, size.chain_length())
  if diameter.microns <= limit { return none }
  counted: LogLine = if size.chain_length() < size.width { "chains" } else { "stitch widths" }
  "doily: --diameter can be at most {max_stitches_across} {counted}, which is {diameter.unit.show_exactly(limit)} in your stitches; check its unit"
}
