// The command: it composes a doily, saves its chart and prints its instructions.
import cli
import io
import ./chart
import ./composer { Request }
import ./doily { Doily }
import ./gauge { Gauge, Measured }
import ./instructions
import ./lengths { Length, StitchSize }
import ./plain
import ./round { Tolerance }

// A title that has no tolerance stands for this one.
const usual_tolerance = 5

// Composes a crochet doily that lies flat. Saves its symbol chart, and prints its instructions.
// Give each length a unit, as in 2.5mm, 30cm or 12in.
// A stitch's size may be a length over a count, as in 5.1cm/30 for 30 stitches in 5.1cm.
data Options {
  diameter: Length,  // how wide the doily should be, up to 1500 stitch widths and 1500 chains
  width: StitchSize,  // the width of one of your double crochets (US terms)
  height: StitchSize,  // the height of one, which is more than its width
  chain: StitchSize?,  // the length of a chain; --width by default
  cluster_width: StitchSize?,  // the width of a cluster; --width by default
  sc_height: StitchSize?,  // the height of a single crochet; 0.4 of --height by default
  tr_height: StitchSize?,  // the height of a treble; 1.4 of --height by default
  without_clusters: Bool,  // work the same design with a dc or a tr in place of each cluster
  chart: cli.File,  // where to save the chart, as SVG
  seed: Int?,  // which design to make; a new one each time if you leave this out
  tolerance: Tolerance = usual_tolerance,  // how far a round's length may be from its circle's
}

Options is cli.Cli {
  diameter as "--diameter LENGTH",
  width as "--width LENGTH",
  height as "--height LENGTH",
  chain as "--chain LENGTH",
  cluster_width as "--cluster-width LENGTH",
  sc_height as "--sc-height LENGTH",
  tr_height as "--tr-height LENGTH",
  tolerance as "--tolerance PERCENT"
}

fn standard_output() -> Path { "/dev/stdout" }

// A save replaces a file, so what's printed to the old one is lost. A pipe or a device is safe.
fn is_being_printed_to(path: Path) -> Bool {
  io.stat(path)?.kind == :file and io.is_same_file(path, standard_output())
}

// A wider doily, in stitch widths or chains, can take minutes and gigabytes.
const max_stitches_across = 1_500

// Why these measurements must be a slip, if they are. It gives only the first reason.
fn refusal(options: Options) -> LogLine? {
  if options.height.rounded.microns <= options.width.rounded.microns {
    return "doily: --height must be more than --width, since a double crochet is taller than it's wide; they may be swapped"
  }

  width_refusal("--chain", options.chain, options.width.rounded.microns)
    else width_refusal("--cluster-width", options.cluster_width, options.width.rounded.microns)
    else sc_refusal(options.sc_height, options.height.rounded.microns)
    else tr_refusal(options.tr_height, options.height.rounded.microns)
    else diameter_refusal(options.diameter, options.gauge())
}

fn width_refusal(option: Str, given: StitchSize?, width: Measured) -> LogLine? {
  Length { microns, unit } = try given?.rounded
  (least, most) = (width.ceil_div(2), 2 * width)
  if least <= microns <= most { return none }
  "doily: {option} must be from half of --width ({unit.show_exactly(least)}) to twice it ({unit.show_exactly(most)})"
}

fn sc_refusal(given: StitchSize?, height: Measured) -> LogLine? {
  Length { microns, unit } = try given?.rounded
  least = height.ceil_div(5)
  if least <= microns < height { return none }
  "doily: --sc-height must be at least a fifth of --height ({unit.show_exactly(least)}), and less than it ({unit.show_exactly(height)})"
}

fn tr_refusal(given: StitchSize?, height: Measured) -> LogLine? {
  Length { microns, unit } = try given?.rounded
  if height < microns <= 2 * height { return none }
  "doily: --tr-height must be more than --height ({unit.show_exactly(height)}), and at most twice it ({unit.show_exactly(2 * height)})"
}

fn diameter_refusal(diameter: Length, size: Gauge) -> LogLine? {
  limit = max_stitches_across * min(size.width, size.chain_length())
  if diameter.microns <= limit { return none }
  counted: LogLine = if size.chain_length() < size.width { "chains" } else { "stitch widths" }
  "doily: --diameter can be at most {max_stitches_across} {counted}, which is {diameter.unit.show_exactly(limit)} in your stitches; check its unit"
}

// A chain or a cluster that equals the width has to be rounded as the width was.
fn Options.chain_size(self) -> StitchSize? { (try @chain).rounded_like(@width) }

fn Options.cluster_size(self) -> StitchSize? { (try @cluster_width).rounded_like(@width) }

fn Options.gauge(self) -> Gauge {
  Gauge {
    width: @width.rounded.microns,
    height: @height.rounded.microns,
    chain: @chain_size()?.rounded.microns,
    cluster_width: @cluster_size()?.rounded.microns,
    sc_height: @sc_height?.rounded.microns,
    tr_height: @tr_height?.rounded.microns,
  }
}

// It has every option that shapes the pattern, so that she can make that again from it alone.
fn Options.title(self, seed: Int) -> Text {
  var title = "Doily no. {seed}: {@diameter}, in stitches of {@width} by {@height}"
  for (stitch, given) in [
    ("ch", @chain_size()),
    ("cl", @cluster_size()),
    ("sc", @sc_height),
    ("tr", @tr_height),
  ] {
    if given is some(size) { title.add(", {stitch} {size}") }
  }

  if @tolerance != usual_tolerance { title.add(", tolerance {@tolerance}") }
  if @without_clusters { title.add(", without clusters") }
  title
}

// A chart with none of these options has to stay as it always was, however long its title.
fn Options.may_shrink_title(self) -> Bool {
  @without_clusters or @gauge().is_detailed() or @tolerance != usual_tolerance
}

// The advice when the search finds nothing. At a tight tolerance, no seed may find anything.
fn what_to_try(tolerance: Tolerance) -> LogLine {
  if tolerance < usual_tolerance {
    "your --tolerance may be too tight, so try {usual_tolerance} or more"
  } else {
    "check the measurements, or try a larger or smaller --diameter, a wider --tolerance or another --seed"
  }
}

spec fn is_believable(options: Options) -> Bool {
  (width, height) = (options.width.rounded.microns, options.height.rounded.microns)
  width < height
    and (if options.chain is some(size) { width <= 2 * size.rounded.microns <= 4 * width })
    and (if options.cluster_width is some(size) { width <= 2 * size.rounded.microns <= 4 * width })
    and (if options.sc_height is some(size) { height <= 5 * size.rounded.microns < 5 * height })
    and (if options.tr_height is some(size) { height < size.rounded.microns <= 2 * height })
    and options.diameter.microns <= 1500 * width
    and (if options.chain_size() is some(size) {
      options.diameter.microns <= 1500 * size.rounded.microns
    })
}

spec fn is_as_asked(piece: Doily, options: Options) -> Bool {
  piece.gauge.width == options.width.rounded.microns
    and piece.gauge.height == options.height.rounded.microns
    and piece.gauge.chain == options.chain_size()?.rounded.microns
    and piece.gauge.cluster_width == options.cluster_size()?.rounded.microns
    and piece.gauge.sc_height == options.sc_height?.rounded.microns
    and piece.gauge.tr_height == options.tr_height?.rounded.microns
    and piece.tolerance == options.tolerance
    and (2 * piece.radius() - options.diameter.microns).abs() <= options.height.rounded.microns
    and if options.without_clusters {
      every worked in piece.rounds { plain.has_no_clusters(worked) }
    }
}

// The chart is of the doily that she asked for, and goes where she asked.
claim before chart.svg(piece, _, _) {
  any cli.read<Options>(_, _, _, _, _) returned options { is_as_asked(piece, options) }
}

claim before io.save(path, saved, _) {
  (any cli.read<Options>(_, _, _, _, _) returned options { path == options.chart.path() })
    and any chart.svg(_, _, _) returned picture { saved == picture.bytes }
}

// Clusters are only replaced if she asked, and then in the design that the search found.
claim before Doily.without_clusters(design) {
  (any cli.read<Options>(_, _, _, _, _) returned options { options.without_clusters })
    and any composer.compose(_) returned found { found == design }
}

claim before chart.svg(piece, _, _) {
  (any composer.compose(_) returned found { found == piece })
    or any Doily.without_clusters(_) returned replaced { replaced == piece }
}

// The instructions are for that same doily, in her unit, and are only printed once it's saved.
claim before instructions.write(piece, title, unit) {
  (any chart.svg(drawn, heading, _) returned _ { drawn == piece and heading == title })
    and any cli.read<Options>(_, _, _, _, _) returned options { unit == options.diameter.unit }
}

claim before io.write_stdout(_) { io.save returned _ }
claim never uses Console except [io.write_stdout, cli.read, cli.report]
claim never uses Stdout except [io.write_stdout, cli.read, cli.report]
claim never uses files except [io.save, io.stat, io.is_same_file]

// No save replaces the file that the instructions are going to.
claim before io.save(path, _, _) {
  io.is_same_file(path, standard_output()) returned false
    or any io.stat(looked_at) returned found { looked_at == path and found?.kind != :file }
}

fn main() -> u8 {
  // Success means a whole pattern.
  claim if result == 0 {
    io.save returned _
      and any instructions.write(_, _, _) returned text { io.printed() == text.bytes }
  }

  claim chart.svg.calls.size <= 1
  claim (result == 0) == (io.write_stdout returned _)
  claim (result == 1) == (composer.compose failed _ or Doily.without_clusters failed _)
  claim if result is 1 | 2 { io.save never called and io.write_stdout never called }

  // Measurements that can't be hers get a reason, with no search and no look at a file.
  claim not (any cli.read<Options>(_, _, _, _, _) returned asked { not is_believable(asked) })
    or (result == 2 and io.report called and io.stat never called and composer.compose never called)

  // No others are refused.
  claim after cli.read<Options>(_, _, _, _, _) returned asked {
    not is_believable(asked)
      or composer.compose called
      or is_being_printed_to returned true
      or is_being_printed_to failed _
  }

  options = cli.read<Options>("doily") catch e { return cli.report(e) }
  if refusal(options) is some(reason) { return io.report(2, reason) }

  is_shared = is_being_printed_to(options.chart.path()) catch e {
    return io.report(3, "doily: couldn't save the chart: {e}")
  }

  if is_shared {
    return io.report(2, "doily: --chart names the file that the instructions are going to")
  }

  request = Request {
    diameter: options.diameter.microns,
    gauge: options.gauge(),
    tolerance: options.tolerance,
    seed: options.seed else Random.below(1_000_000),
  }

  var piece = composer.compose(request) catch _ {
    return io.report(
      1,
      "doily: found no flat doily of that size in those stitches; {what_to_try(options.tolerance)}",
    )
  }

  if options.without_clusters {
    piece = piece.without_clusters() catch e {
      return io.report(
        1,
        "doily: found no flat doily without clusters: round {e.round_number} of design no. {request.seed} would be outside the tolerance, since your dc isn't the same width as your clusters; leave out --cluster-width for a design that suits plain stitches; other seeds are often refused too",
      )
    }
  }

  title = options.title(request.seed)
  io.save(options.chart.path(), chart.svg(piece, title, options.may_shrink_title())) catch e {
    return io.report(3, "doily: couldn't save the chart: {e}")
  }

  io.write_stdout(instructions.write(piece, title, options.diameter.unit)) catch e {
    return io.report(3, "doily: the instructions are incomplete: {e}")
  }

  0
}
