// These tests run the real main on a simulated machine.
import server/scenarios { read_file, run_command }
import ./command { Swatch, dc_sizes, own_sizes, reason_for, with_tool }

test "it saves a chart and prints instructions, under one title" with scenarios {
  with_tool(() => {
    run = run_command("--diameter 4in {dc_sizes} --seed 7 --chart new.svg")
    title = "Doily no. 7: 4in, in stitches of 2mm by 5mm"
    expect run.exit_code == 0 and run.stderr == ""
    expect run.stdout.starts_with(title) and run.stdout.contains(" in across")
    expect read_file("new.svg") is some(picture) and picture.contains("<title>{title}</title>")
  })
}

test "the pattern answers each option, in the diameter's unit" with scenarios {
  (arguments, diameter, height, swatch, tolerance) = each(
    ("--diameter 15cm {dc_sizes}", 15.0, 0.5, "2 cm long, and 10 rows of dc are 5 cm", 5),
    (
      "--diameter 5in --width 2.54mm --height 0.635cm --tolerance 4",
      5.0,
      0.25,
      "1 in long, and 10 rows of dc are 2.5 in",
      4,
    ),
    (
      "--diameter 70mm --width 0.1in --height 6mm --tolerance 30",
      70.0,
      6.0,
      "25.4 mm long, and 10 rows of dc are 60 mm",
      30,
    ),
  )
  with_tool(() => {
    run = run_command("{arguments} --seed 1 --chart a.svg")
    size = run.stdout.cut_text("Size: about ").1 else panic("it gives a size")
    expect size.cut(' ').0.to_float() is some(across) and (across - diameter).abs() <= height
    expect run.stdout.contains("10 ch are {swatch} high.")
    expect run.stdout.contains("within {tolerance}% of its circle")
  })
}

test "each run without a seed makes a new design" with scenarios {
  with_tool(() => {
    command = "--diameter 8cm {dc_sizes} --chart a.svg"
    (first, second) = (run_command(command), run_command(command))
    expect first.exit_code == 0 and second.exit_code == 0
    expect first.stdout.cut_text("Ring:").1 != second.stdout.cut_text("Ring:").1
  })
}

test "if nothing fits, nothing is written" with scenarios {
  with_tool(() => {
    run = run_command("--diameter 1cm {dc_sizes} --chart old.svg")
    expect run.exit_code == 1 and run.stdout == "" and run.stderr.contains("found no flat doily")
    expect read_file("old.svg") == "old"
  })
}

test "a wrong option is named" with scenarios {
  (arguments, option) = each(
    ("--diameter 30", "--diameter"),
    ("--diameter 0cm", "--diameter"),
    ("--seed 1", "--diameter"),
    ("--diameter 9cm --tolerance 0", "--tolerance"),
  )
  with_tool(() => {
    run = run_command("{arguments} {dc_sizes} --chart a.svg")
    expect run.exit_code == 2 and run.stdout == "" and run.stderr.contains(option)
  })
}

test "a chart that can't be saved, or an option that can't be read, gets its exact message"
    with scenarios {
  (options, exit_code, message) = each(
    (
      "--diameter 8cm --chart missing/doily.svg",
      3,
      `couldn't save the chart: "missing/doily.svg": no such file or folder`,
    ),
    (
      "--diameter 20cm/1 --chart doily.svg",
      2,
      "--diameter must be a length such as 2.5mm, 30cm or 12in, from 0.1mm to 10000cm (see --help)",
    ),
    (
      "--diameter 20cm --tolerance 100 --chart doily.svg",
      2,
      "--tolerance must be 1 to 99 (see --help)",
    ),
  )
  with_tool(() => {
    run = run_command("{options} {dc_sizes} --seed 1")
    expect run.exit_code == exit_code and run.stdout == "" and run.stderr == "doily: {message}\n"
    expect read_file("doily.svg") is none and read_file("missing/doily.svg") is none
  })
}

test "a swatch's length and count make the same pattern as one stitch's size" with scenarios {
  with_tool(() => {
    run = run_command("--diameter 4in --width 1in/12 --height 5cm/10 --seed 7 --chart a.svg")
    expect run.stdout.starts_with("Doily no. 7: 4in, in stitches of 0.08335in by 0.5cm\n")
    expect run
      == run_command("--diameter 4in --width 0.08335in --height 0.5cm --seed 7 --chart b.svg")
    expect read_file("a.svg") == read_file("b.svg")
  })
}

test "a wrong count is refused, and the diameter takes none" with scenarios {
  (measurements, option) = each(
    ("--diameter 20cm --width 2cm/0 --height 5mm --seed 1", "--width"),
    ("--diameter 20cm --width 2mm --height 500cm/1001", "--height"),
    ("--diameter 20cm/1 {dc_sizes}", "--diameter"),
  )
  with_tool(() => {
    expect reason_for(measurements).contains("{option} must be a length")
  })
}

test "if she gave any optional size, the gauge has every size" with scenarios {
  (arguments, line) = each(
    (
      "--diameter 30cm {dc_sizes} {own_sizes} --seed 1",
      "Gauge: 10 dc are 2 cm long, 10 ch 1.7 cm, and 10 cl 2.6 cm. 10 rows of dc are 5 cm high, of sc 2.5 cm, and of tr 7.5 cm.",
    ),
    (
      "--diameter 8in --width 1in/12 --height 5cm/10 --chain 5.1cm/30 --seed 7",
      "Gauge: 10 dc are 0.83 in long, 10 ch 0.67 in, and 10 cl 0.83 in. 10 rows of dc are 1.97 in high, of sc 0.79 in, and of tr 2.76 in.",
    ),
    (
      "--diameter 15cm {dc_sizes} --sc-height 2mm --seed 1",
      "Gauge: 10 dc are 2 cm long, 10 ch 2 cm, and 10 cl 2 cm. 10 rows of dc are 5 cm high, of sc 2 cm, and of tr 7 cm.",
    ),
  )
  with_tool(() => {
    expect run_command("{arguments} --chart a.svg").stdout.lines()[3] == line
  })
}

// With these sizes added, only the titles and the Gauge line may differ.
fn expect_same_doily(options: Str, sizes: Str) {
  first = run_command("{options} --chart a.svg")
  second = run_command("{options} {sizes} --chart b.svg")
  expect first.exit_code == 0 and second.exit_code == 0
  expect first.stdout.lines()[2] == second.stdout.lines()[2]
  expect first.stdout.lines()[4..] == second.stdout.lines()[4..]
  expect (read_file("a.svg"), read_file("b.svg")) is (some(one), some(other))
    and one.cut_text("<g ").1 == other.cut_text("<g ").1
}

test "values equal to the estimates give the same rounds" with scenarios {
  plain = "--diameter 20cm --width 2.001mm --height 5.003mm --seed {each(1..=3)}"
  estimates = "--chain 2.001mm --cluster-width 2.001mm --sc-height 2.001mm --tr-height 7.004mm"
  with_tool(() => expect_same_doily(plain, estimates))
}

test "sizes that are rounded apart from their estimates still give the same rounds" with scenarios {
  (options, size) = each(
    ("--diameter 8in --width 0.08in --height 0.18in", "--sc-height 0.072in"),
    ("--diameter 8in --width 0.08in --height 0.18in", "--tr-height 0.252in"),
    ("--diameter 4in --width 0.08in --height 1.5in/8", "--tr-height 2.1in/8"),
    ("--diameter 20cm --width 2mm --height 5cm/12", "--sc-height 2cm/12"),
    ("--diameter 8in --width 0.0787598in --height 5mm", "--chain 0.787598in/10"),
    ("--diameter 9cm --width 2.000499936mm --height 5mm", "--cluster-width 0.07875984in"),
  )
  with_tool(() => expect_same_doily("{options} --seed 1", size))
}

test "a height near its estimate is the estimate in the gauge, and as given in the title"
    with scenarios {
  options = "--diameter 100mm {dc_sizes} --seed 1 --tr-height 7.003mm"
  with_tool(() => {
    expect_same_doily(options, "--sc-height 1.998mm")

    run = run_command("{options} --sc-height 1.998mm --chart a.svg")
    expect run.stdout.lines()[0].ends_with(", sc 1.998mm, tr 7.003mm")
    expect run.stdout.lines()[3].ends_with("of sc 20 mm, and of tr 70.03 mm.")
  })
}

test "a chain is only rounded as the width was if it's the same length" with scenarios {
  (chain, shown) = each(("20.0049892mm/10", "2.001mm"), ("20.004989mm/10", "2mm"))
  with_tool(() => {
    run = run_command(
      "--diameter 9cm --width 0.0787598in --height 5mm --chain {chain} --seed 1 --chart a.svg"
    )
    expect run.stdout.lines()[0].ends_with(", ch {shown}")
  })
}

type Microns = Int where 0 <= it <= 500
type Nanometers = Int where -500 <= it <= 500

// A true length. It's counted from halfway between two micrometers, where rounding is touchiest.
data Excess { microns: Microns, past_half: Nanometers }

// The result is in billionths of an inch, and divides by 10.
fn Excess.over(self, least: Int) -> Int {
  10 * ((1_000 * (least + @microns) + 500 + @past_half) * 1_000 / 254)
}

test "a size that equals its estimate gives the same rounds, in any unit and over any count" (
  wider: Excess,
  taller: Excess,
  swatches: [Swatch; 6],
  seed: Int,
) with scenarios {
  set_time_limit(120s)
  (width, height) = (wider.over(2_000), taller.over(4_500))
  stitch = "--width {swatches[0].of(width)} --height {swatches[1].of(height)}"
  sizes = each(
    "--chain {swatches[2].of(width)} --cluster-width {swatches[3].of(width)}",
    "--sc-height {swatches[4].of(height * 4 / 10)} --tr-height {swatches[5].of(height * 14 / 10)}",
  )
  with_tool(() => expect_same_doily("--diameter 9cm {stitch} --seed {seed}", sizes))
}

test "without clusters, the chart has none, and has the instructions' title" with scenarios {
  with_tool(() => {
    run = run_command("--diameter 20cm {dc_sizes} --seed 1 --without-clusters --chart a.svg")
    title = "Doily no. 1: 20cm, in stitches of 2mm by 5mm, without clusters"
    picture = read_file("a.svg") else panic("it's saved")
    expect run.exit_code == 0 and run.stdout.lines()[0] == title and picture.count(">{title}<") == 2
    expect not run.stdout.trim_prefix(title).replace("circle", "").contains("cl")
    expect not picture.replace(title, "").contains("cluster")
  })
}

test "a design that only lies flat in her clusters isn't given without them" with scenarios {
  options = "--diameter 20cm {dc_sizes} --seed 1"
  clusters = "--cluster-width {each("1mm", "3mm")}"
  with_tool(() => {
    expect run_command("{options} {clusters} --chart a.svg").exit_code == 0

    run = run_command("{options} {clusters} --without-clusters --chart old.svg")
    expect run.exit_code == 1 and run.stdout == "" and read_file("old.svg") == "old"
    expect run.stderr.contains("found no flat doily without clusters: round ")

    expect run.stderr.contains("leave out --cluster-width")
    expect run_command("{options} --without-clusters --chart a.svg").exit_code == 0
  })
}

test "a design that lies flat without clusters is measured in plain stitches, under the same gauge"
    with scenarios {
  options = "--diameter 5cm {dc_sizes} --cluster-width 2.01mm --seed 1 --chart a.svg"
  with_tool(() => {
    (design, plain) = (run_command(options), run_command("{options} --without-clusters"))
    expect plain.exit_code == 0 and plain.stdout.lines()[1..5] == design.stdout.lines()[1..5]
    expect design.stdout.contains("Length: 5.61 cm, on a circle of 5.8 cm.")
    expect plain.stdout.contains("Length: 5.6 cm, on a circle of 5.8 cm.")
  })
}

test "what's refused with clusters is refused in the same way without them" with scenarios {
  (measurements, exit_code, reason) = each(
    ("--diameter 20cm --width 5mm --height 2mm", 2, "swapped"),
    ("--diameter 20cm {dc_sizes} --sc-height 6mm --cluster-width 4.001mm", 2, "--cluster-width"),
    ("--diameter 301cm {dc_sizes}", 2, "1500"),
    ("--diameter 1mm {dc_sizes}", 1, "found"),
  )
  with_tool(() => {
    run = run_command("{measurements} --seed 1 --without-clusters --chart old.svg")
    expect run.exit_code == exit_code and run.stdout == "" and run.stderr.contains(reason)
    expect run == run_command("{measurements} --seed 1 --chart old.svg")
    expect read_file("old.svg") == "old"
  })
}

test "--without-clusters is in the help, and takes no value" with scenarios {
  with_tool(() => {
    expect run_command("--help").stdout.contains("--without-clusters")
    expect reason_for("--diameter 5cm {dc_sizes} --without-clusters=false")
      .contains("--without-clusters")
  })
}

test "there are no instructions without a chart" with scenarios {
  with_tool(() => {
    run = run_command("--diameter 8cm {dc_sizes} --seed 1 --chart missing/a.svg")
    expect run.exit_code == 3
      and run.stdout == ""
      and run.stderr.contains("couldn't save the chart")
  })
}

test "the chart replaces a file of its name, whole or not at all" with scenarios {
  set_time_limit(120s)
  with_tool(() => {
    command = "--diameter 6cm {dc_sizes} --seed 1 --chart old.svg"
    scenarios.check_all_or_nothing(command)
    expect run_command(command).exit_code == 0
    expect read_file("old.svg") is some(picture)
      and picture.starts_with("<svg ")
      and picture.ends_with("</svg>\n")
  })
}

test "instructions that can't be printed are reported" with scenarios {
  with_tool(() => {
    run = scenarios.start_command("--diameter 8cm {dc_sizes} --seed 1 --chart a.svg")
    run.close_output()
    expect run.wait_for_exit(1m) == 3 and run.stderr().contains("instructions are incomplete")
  })
}
