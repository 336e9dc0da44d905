// The command: it composes a doily, saves its chart and prints its instructions.
import cli
import io
import ./advice
import ./asked { gives_dc_alone, is_as_asked, is_believable }
import ./chart
import ./composer { Request }
import ./doily { Doily }
import ./instructions
import ./options { Options }
import ./refusals
import ./title { Title }

fn standard_output() -> Path { "/dev/stdout" }

// A save replaces a file, so what's printed to the old one is lost. A pipe or a device is safe.
fn is_being_printed_to(path: Path) -> Bool {
  io.stat(path)?.kind == :file and io.is_same_file(path, standard_output())
}

// The chart is of the doily that she asked for, and goes where she asked.
claim before chart.svg(piece, _) {
  any cli.read<Options>(_, _, _, _, _) returned options { is_as_asked(piece, options) }
}

claim before io.save(path, saved, _) {
  (any cli.read<Options>(_, _, _, _, _) returned options { path == options.chart.path() })
    and any chart.svg(_, _) returned picture { saved == picture.bytes }
}

// Clusters are only replaced if she asked, and then in the design that the search found.
claim before Doily.without_clusters(design) {
  (any cli.read<Options>(_, _, _, _, _) returned options { options.without_clusters })
    and any composer.compose(_) returned found { found == design }
}

claim before chart.svg(piece, _) {
  (any composer.compose(_) returned found { found == piece })
    or any Doily.without_clusters(_) returned replaced { replaced == piece }
}

// The instructions are for that same doily, in her unit, and are only printed once it's saved.
claim before instructions.write(piece, title, unit, lists_every_size) {
  (any chart.svg(drawn, heading) returned _ { drawn == piece and heading.text == title })
    and any cli.read<Options>(_, _, _, _, _) returned options {
      unit == options.diameter.unit and lists_every_size != gives_dc_alone(options)
    }
}

claim before io.write_stdout(_) { io.save returned _ }
claim never uses Console except [io.write_stdout, cli.read, cli.report]
claim never uses Stdout except [io.write_stdout, cli.read, cli.report]
claim never uses files except [io.save, io.stat, io.is_same_file]

// No save replaces the file that the instructions are going to.
claim before io.save(path, _, _) {
  io.is_same_file(path, standard_output()) returned false
    or any io.stat(looked_at) returned found { looked_at == path and found?.kind != :file }
}

pub fn main() -> u8 {
  // Success means a whole pattern.
  claim if result == 0 {
    io.save returned _
      and any instructions.write(_, _, _, _) returned text { io.printed() == text.bytes }
  }

  claim chart.svg.calls.size <= 1
  claim (result == 0) == (io.write_stdout returned _)
  claim (result == 1) == (composer.compose failed _ or Doily.without_clusters failed _)
  claim if result is 1 | 2 { io.save never called and io.write_stdout never called }

  // Measurements that can't be hers get a reason, with no search and no look at a file.
  claim not (any cli.read<Options>(_, _, _, _, _) returned asked { not is_believable(asked) })
    or (result == 2 and io.report called and io.stat never called and composer.compose never called)

  // No others are refused.
  claim after cli.read<Options>(_, _, _, _, _) returned asked {
    not is_believable(asked)
      or composer.compose called
      or is_being_printed_to returned true
      or is_being_printed_to failed _
  }

  options = cli.read<Options>("doily") catch e { return cli.report(e) }
  if refusals.first_reason(options) is some(reason) { return io.report(2, reason) }

  is_shared = is_being_printed_to(options.chart.path()) catch e {
    return io.report(3, "doily: couldn't save the chart: {e}")
  }

  if is_shared {
    return io.report(2, "doily: --chart names the file that the instructions are going to")
  }

  request = Request {
    diameter: options.diameter.microns,
    gauge: options.gauge(),
    tolerance: options.tolerance,
    seed: options.seed else Random.below(1_000_000),
  }

  var piece = composer.compose(request) catch _ {
    return io.report(1, advice.nothing_fits(options.tolerance))
  }

  if options.without_clusters {
    piece = piece.without_clusters() catch e {
      return io.report(1, advice.needs_clusters(e.round_number, request.seed))
    }
  }

  title = Title(options, request.seed)
  io.save(options.chart.path(), chart.svg(piece, title)) catch e {
    return io.report(3, "doily: couldn't save the chart: {e}")
  }

  written =
    instructions.write(piece, title.text, options.diameter.unit, options.gives_optional_size())
  io.write_stdout(written) catch e {
    return io.report(3, "doily: the instructions are incomplete: {e}")
  }

  0
}
