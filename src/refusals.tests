import server/scenarios { run_command }
import ./command { dc_sizes, reason_for, with_tool }
import ./lengths { Unit }

test "a stitch that's no taller than it's wide may have been swapped" with scenarios {
  measurements = each(
    "--diameter 17.5mm --width 2mm --height 0.7mm --tolerance 25 --seed 261",
    "--diameter 20cm --width 0.1in --height 2.54mm --seed 1",
    "--diameter 20cm --width 2mm --height 2.0004mm --seed 1",
    "--diameter 1000cm --width 5mm --height 2mm --seed 1",
  )
  with_tool(() => {
    reason = reason_for(measurements)
    expect reason.contains("--width") and reason.contains("--height") and reason.contains("swapped")
  })
}

test "a stitch that's a micrometer taller than it's wide is accepted" with scenarios {
  with_tool(() => {
    run = run_command("--diameter 1mm --width 2mm --height 2.001mm --seed 1 --chart a.svg")
    expect run.exit_code == 1 and run.stdout == "" and run.stderr.contains("found no flat doily")
  })
}

test "a diameter of over 1500 stitch widths is refused, with the largest there can be"
    with scenarios {
  (diameter, largest) =
    each(("200in", "118.11024in"), ("300.0001cm", "300cm"), ("10000cm", "300cm"))
  with_tool(() => {
    reason = reason_for("--diameter {diameter} {dc_sizes} --seed 1")
    expect reason.contains(" 1500 ") and reason.contains(" {largest} ")
  })
}

test "a diameter of exactly 1500 stitch widths is allowed, to the nearest micrometer"
    with scenarios {
  diameter = each("300cm", "300.00004cm", "118.11024in")
  with_tool(() => {
    run = run_command("--diameter {diameter} --width 2mm --height 400cm --seed 1 --chart a.svg")
    expect run.exit_code == 1 and run.stdout == "" and run.stderr.contains("found no flat doily")
  })
}

type LimitingWidth = Int where 100 <= it <= 66_666  // No length is too large for a wider stitch.

test "the largest diameter that's named is in her unit, and is accepted" (
  width: LimitingWidth,
  unit: Unit,
) with scenarios {
  set_time_limit(120s)
  stitch = Length { microns: width, unit: :mm }
  others = "--width {stitch} --height 10000cm"  // No doily fits, so the search is quick.
  with_tool(() => {
    reason =
      reason_for("--diameter {Length { microns: Measured(1500 * width + 1), unit }} {others}")
    named =
      reason.words().first_where(word => Length.read(word) is not none) else panic("it names one")
    expect Length.read(named) == Length { microns: Measured(1500 * width), unit }
    expect run_command("--diameter {named} {others} --chart a.svg").exit_code == 1
  })
}

test "the diameter is at most 1500 chains or stitch widths, whichever is less" with scenarios {
  (measurements, largest) = each(
    ("--diameter 241cm --width 2cm/10 --height 5mm --chain 4.8cm/30", "chains, which is 240cm"),
    ("--diameter 2400.001mm {dc_sizes} --chain 1.6mm", "chains, which is 2400mm"),
    ("--diameter 400cm {dc_sizes} --chain 1.6mm", "chains, which is 240cm"),
    ("--diameter 301cm {dc_sizes} --chain 2.5mm", "stitch widths, which is 300cm"),
  )
  with_tool(() => {
    expect reason_for("{measurements} --seed 1").contains(" 1500 {largest} ")
  })
}

test "a size that's out of proportion is refused, with its limits" with scenarios {
  (option, sizes, limits) = each(
    ("--chain", ["0.999mm", "4.001mm"], "from half of --width (1mm) to twice it (4mm)"),
    ("--cluster-width", ["9.99mm/10", "4.001mm"], "from half of --width (1mm) to twice it (4mm)"),
    (
      "--sc-height",
      ["0.999mm", "5mm"],
      "at least a fifth of --height (1mm), and less than it (5mm)",
    ),
    ("--tr-height", ["5mm", "10.001mm"], "more than --height (5mm), and at most twice it (10mm)"),
  )
  with_tool(() => {
    expect reason_for("--diameter 20cm {dc_sizes} {option} {each(sizes)}")
      == "doily: {option} must be {limits}\n"
  })
}

test "a limit is exact, even between two micrometers or outside a length's range" with scenarios {
  (measurements, limit) = each(
    ("--width 2.001mm --height 5mm --chain 1mm", "(1.001mm)"),
    ("--width 2mm --height 5.001mm --sc-height 1mm", "(1.001mm)"),
    ("--width 0.1mm --height 5mm --chain 1mm", "(0.05mm)"),
    ("--width 2mm --height 10000cm --tr-height 1cm", "(20000cm)"),
  )
  with_tool(() => {
    expect reason_for("--diameter 10cm {measurements}").contains(limit)
  })
}

test "each size can be at its limit" with scenarios {
  measurements = each(
    "--diameter 1mm {dc_sizes} --chain 1mm --cluster-width 4mm --sc-height 1mm --tr-height 10mm",
    "--diameter 1mm {dc_sizes} --chain 4mm --cluster-width 1mm --sc-height 4.999mm --tr-height 5.001mm",
    "--diameter 240cm --width 2mm --height 400cm --chain 1.6mm",
  )
  with_tool(() => {
    run = run_command("{measurements} --seed 1 --chart a.svg")
    expect run.exit_code == 1 and run.stdout == "" and run.stderr.contains("found no flat doily")
  })
}

test "only the first of several slips is reported" with scenarios {
  (measurements, start) = each(
    ("--diameter 20cm --width 5mm --height 2mm --tr-height 1mm/11", "--tr-height must be a length"),
    (
      "--diameter 20cm --width 1in/12 --height 2.117mm --chain 17mm",
      "--height must be more than --width",
    ),
    ("--diameter 20cm {dc_sizes} --cluster-width 4.001mm --chain 0.999mm", "--chain"),
    ("--diameter 20cm {dc_sizes} --sc-height 6mm --cluster-width 4.001mm", "--cluster-width"),
    ("--diameter 20cm {dc_sizes} --tr-height 4mm --sc-height 5cm/10", "--sc-height"),
    ("--diameter 1000cm {dc_sizes} --tr-height 10.001mm", "--tr-height"),
  )
  with_tool(() => {
    reason = reason_for("{measurements} --seed 1")
    expect reason.starts_with("doily: {start}") and reason.count("doily:") == 1
  })
}
