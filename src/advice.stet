// What she's told to try when her measurements are believable, but there's no doily for them.
import ./options { usual_tolerance }
import ./round { Tolerance }

pub fn nothing_fits(tolerance: Tolerance) -> LogLine {
  // At a tight tolerance, no seed may find anything.
  what_to_try: LogLine = if tolerance < usual_tolerance {
    "your --tolerance may be too tight, so try {usual_tolerance} or more"
  } else {
    "check the measurements, or try a larger or smaller --diameter, a wider --tolerance or another --seed"
  }

  "doily: found no flat doily of that size in those stitches; {what_to_try}"
}

pub fn needs_clusters(round_number: Int, seed: Int) -> LogLine {
  "doily: found no flat doily without clusters: round {round_number} of design no. {seed} would be outside the tolerance, since your dc isn't the same width as your clusters; leave out --cluster-width for a design that suits plain stitches; other seeds are often refused too"
}
