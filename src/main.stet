// The command: it composes a doily, saves its chart and prints its instructions.
import cli
import io
import ./chart
import ./composer { Request }
import ./gauge { Gauge, Length }
import ./instructions
import ./round { Tolerance }

// Composes a crochet doily that lies flat. Saves its symbol chart, and prints its instructions.
// Give each length a unit, as in 2.5mm, 30cm or 12in.
data Options {
  diameter: Length,          // how wide the doily should be
  width: Length,             // the width of one of your double crochets (US terms)
  height: Length,            // the height of one
  chart: cli.File,           // where to save the chart, as SVG
  seed: Int?,                // which design to make; a new one each time if you leave this out
  tolerance: Tolerance = 5,  // how far a round's length may be from its circle's
}

Options is cli.Cli {
  diameter as "--diameter LENGTH",
  width as "--width LENGTH",
  height as "--height LENGTH",
  tolerance as "--tolerance PERCENT"
}

fn main() -> u8 {
  options = cli.read<Options>("doily") catch e { return cli.report(e) }
  request = Request {
    diameter: options.diameter.microns,
    gauge: Gauge { width: options.width.microns, height: options.height.microns },
    tolerance: options.tolerance,
    seed: options.seed else Random.below(1_000_000),
  }

  piece = composer.compose(request) catch _ {
    return io.report(
      1,
      "doily: found no flat doily of that size in those stitches; check the measurements, or try a larger --diameter, a wider --tolerance or another --seed",
    )
  }

  title = "Doily no. {request.seed}: {options.diameter}, in stitches of {options.width} by {options.height}"
  io.save(options.chart.path(), chart.svg(piece, title)) catch e {
    return io.report(3, "doily: couldn't save the chart: {e}")
  }

  io.write_stdout(instructions.write(piece, title, options.diameter.unit)) catch e {
    return io.report(3, "doily: the instructions are incomplete: {e}")
  }

  0
}
