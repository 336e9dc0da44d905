// These tests run the real main on a simulated machine.
import server/scenarios { read_file, run_command }
import ./chart_reader
import ./command { Swatch, dc_sizes, own_sizes, reason_for, with_tool }
import ./gauge { Measured }
import ./hands { Hand }
import ./lengths { Length, Unit }
import ./round { Tolerance }

test "it saves a chart and prints instructions, under one title" with scenarios {
  with_tool(() => {
    run = run_command("--diameter 4in {dc_sizes} --seed 7 --chart new.svg")
    title = "Doily no. 7: 4in, in stitches of 2mm by 5mm"
    expect run.exit_code == 0 and run.stderr == ""
    expect run.stdout.starts_with(title) and run.stdout.contains(" in across")
    expect read_file("new.svg") is some(picture) and picture.contains("<title>{title}</title>")
  })
}

test "the pattern answers each option, in the diameter's unit" with scenarios {
  (arguments, diameter, height, swatch, tolerance) = each(
    ("--diameter 15cm {dc_sizes}", 15.0, 0.5, "2 cm long, and 10 rows of dc are 5 cm", 5),
    (
      "--diameter 5in --width 2.54mm --height 0.635cm --tolerance 4",
      5.0,
      0.25,
      "1 in long, and 10 rows of dc are 2.5 in",
      4,
    ),
    (
      "--diameter 70mm --width 0.1in --height 6mm --tolerance 30",
      70.0,
      6.0,
      "25.4 mm long, and 10 rows of dc are 60 mm",
      30,
    ),
  )
  with_tool(() => {
    run = run_command("{arguments} --seed 1 --chart a.svg")
    size = run.stdout.cut_text("Size: about ").1 else panic("it gives a size")
    expect size.cut(' ').0.to_float() is some(across) and (across - diameter).abs() <= height
    expect run.stdout.contains("10 ch are {swatch} high.")
    expect run.stdout.contains("within {tolerance}% of its circle")
  })
}

test "the number in the title makes the same doily again" with scenarios {
  with_tool(() => {
    first = run_command("--diameter 8cm {dc_sizes} --chart a.svg")
    seed = first.stdout.cut(':').0.trim_prefix("Doily no. ")
    expect run_command("--diameter 8cm {dc_sizes} --chart b.svg --seed {seed}") == first
    expect read_file("a.svg") == read_file("b.svg")
  })
}

test "each run without a seed makes a new design" with scenarios {
  with_tool(() => {
    command = "--diameter 8cm {dc_sizes} --chart a.svg"
    (first, second) = (run_command(command), run_command(command))
    expect first.exit_code == 0 and second.exit_code == 0
    expect first.stdout.cut_text("Ring:").1 != second.stdout.cut_text("Ring:").1
  })
}

test "if nothing fits, nothing is written" with scenarios {
  with_tool(() => {
    run = run_command("--diameter 1cm {dc_sizes} --chart old.svg")
    expect run.exit_code == 1 and run.stdout == "" and run.stderr.contains("found no flat doily")
    expect read_file("old.svg") == "old"
  })
}

test "a wrong option is named" with scenarios {
  (arguments, option) = each(
    ("--diameter 30", "--diameter"),
    ("--diameter 0cm", "--diameter"),
    ("--seed 1", "--diameter"),
    ("--diameter 9cm --tolerance 0", "--tolerance"),
  )
  with_tool(() => {
    run = run_command("{arguments} {dc_sizes} --chart a.svg")
    expect run.exit_code == 2 and run.stdout == "" and run.stderr.contains(option)
  })
}

test "a chart that can't be saved, or an option that can't be read, gets its exact message"
    with scenarios {
  (options, exit_code, message) = each(
    (
      "--diameter 8cm --chart missing/doily.svg",
      3,
      `couldn't save the chart: "missing/doily.svg": no such file or folder`,
    ),
    (
      "--diameter 20cm/1 --chart doily.svg",
      2,
      "--diameter must be a length such as 2.5mm, 30cm or 12in, from 0.1mm to 10000cm (see --help)",
    ),
    (
      "--diameter 20cm --tolerance 100 --chart doily.svg",
      2,
      "--tolerance must be 1 to 99 (see --help)",
    ),
  )
  with_tool(() => {
    run = run_command("{options} {dc_sizes} --seed 1")
    expect run.exit_code == exit_code and run.stdout == "" and run.stderr == "doily: {message}\n"
    expect read_file("doily.svg") is none and read_file("missing/doily.svg") is none
  })
}

test "a swatch's length and count make the same pattern as one stitch's size" with scenarios {
  with_tool(() => {
    run = run_command("--diameter 4in --width 1in/12 --height 5cm/10 --seed 7 --chart a.svg")
    expect run.stdout.starts_with("Doily no. 7: 4in, in stitches of 0.08335in by 0.5cm\n")
    expect run
      == run_command("--diameter 4in --width 0.08335in --height 0.5cm --seed 7 --chart b.svg")
    expect read_file("a.svg") == read_file("b.svg")
  })
}

test "a wrong count is refused, and the diameter takes none" with scenarios {
  (measurements, option) = each(
    ("--diameter 20cm --width 2cm/0 --height 5mm --seed 1", "--width"),
    ("--diameter 20cm --width 2mm --height 500cm/1001", "--height"),
    ("--diameter 20cm/1 {dc_sizes}", "--diameter"),
  )
  with_tool(() => {
    expect reason_for(measurements).contains("{option} must be a length")
  })
}

test "the title adds just the sizes that she gave, for one stitch and in her units" with scenarios {
  (arguments, title) = each(
    (
      "--diameter 30cm {dc_sizes} {own_sizes} --seed 1",
      "Doily no. 1: 30cm, in stitches of 2mm by 5mm, ch 1.7mm, cl 2.6mm, sc 2.5mm, tr 7.5mm",
    ),
    (
      "--diameter 8in --width 1in/12 --height 5cm/10 --chain 5.1cm/30 --seed 7",
      "Doily no. 7: 8in, in stitches of 0.08335in by 0.5cm, ch 0.17cm",
    ),
    (
      "--diameter 15cm {dc_sizes} --tr-height 7mm --cluster-width 1in/10 --seed 2",
      "Doily no. 2: 15cm, in stitches of 2mm by 5mm, cl 0.1in, tr 7mm",
    ),
  )
  with_tool(() => {
    run = run_command("{arguments} --chart a.svg")
    expect run.exit_code == 0 and run.stdout.lines()[0] == title
    expect read_file("a.svg") is some(picture) and picture.count(">{title}<") == 2
  })
}

test "if she gave any optional size, the gauge has every size" with scenarios {
  (arguments, line) = each(
    (
      "--diameter 30cm {dc_sizes} {own_sizes} --seed 1",
      "Gauge: 10 dc are 2 cm long, 10 ch 1.7 cm, and 10 cl 2.6 cm. 10 rows of dc are 5 cm high, of sc 2.5 cm, and of tr 7.5 cm.",
    ),
    (
      "--diameter 8in --width 1in/12 --height 5cm/10 --chain 5.1cm/30 --seed 7",
      "Gauge: 10 dc are 0.83 in long, 10 ch 0.67 in, and 10 cl 0.83 in. 10 rows of dc are 1.97 in high, of sc 0.79 in, and of tr 2.76 in.",
    ),
    (
      "--diameter 15cm {dc_sizes} --sc-height 2mm --seed 1",
      "Gauge: 10 dc are 2 cm long, 10 ch 2 cm, and 10 cl 2 cm. 10 rows of dc are 5 cm high, of sc 2 cm, and of tr 7 cm.",
    ),
  )
  with_tool(() => {
    expect run_command("{arguments} --chart a.svg").stdout.lines()[3] == line
  })
}

// With these sizes added, only the titles and the Gauge line may differ.
fn expect_same_doily(options: Str, sizes: Str) {
  first = run_command("{options} --chart a.svg")
  second = run_command("{options} {sizes} --chart b.svg")
  expect first.exit_code == 0 and second.exit_code == 0
  expect first.stdout.lines()[2] == second.stdout.lines()[2]
  expect first.stdout.lines()[4..] == second.stdout.lines()[4..]
  expect (read_file("a.svg"), read_file("b.svg")) is (some(one), some(other))
    and one.cut_text("<g ").1 == other.cut_text("<g ").1
}

test "values equal to the estimates give the same rounds" with scenarios {
  plain = "--diameter 20cm --width 2.001mm --height 5.003mm --seed {each(1..=3)}"
  estimates = "--chain 2.001mm --cluster-width 2.001mm --sc-height 2.001mm --tr-height 7.004mm"
  with_tool(() => expect_same_doily(plain, estimates))
}

test "sizes that are rounded apart from their estimates still give the same rounds" with scenarios {
  (options, size) = each(
    ("--diameter 8in --width 0.08in --height 0.18in", "--sc-height 0.072in"),
    ("--diameter 8in --width 0.08in --height 0.18in", "--tr-height 0.252in"),
    ("--diameter 4in --width 0.08in --height 1.5in/8", "--tr-height 2.1in/8"),
    ("--diameter 20cm --width 2mm --height 5cm/12", "--sc-height 2cm/12"),
    ("--diameter 8in --width 0.0787598in --height 5mm", "--chain 0.787598in/10"),
    ("--diameter 9cm --width 2.000499936mm --height 5mm", "--cluster-width 0.07875984in"),
  )
  with_tool(() => expect_same_doily("{options} --seed 1", size))
}

test "a height near its estimate is the estimate in the gauge, and as given in the title"
    with scenarios {
  options = "--diameter 100mm {dc_sizes} --seed 1 --tr-height 7.003mm"
  with_tool(() => {
    expect_same_doily(options, "--sc-height 1.998mm")

    run = run_command("{options} --sc-height 1.998mm --chart a.svg")
    expect run.stdout.lines()[0].ends_with(", sc 1.998mm, tr 7.003mm")
    expect run.stdout.lines()[3].ends_with("of sc 20 mm, and of tr 70.03 mm.")
  })
}

test "a chain is only rounded as the width was if it's the same length" with scenarios {
  (chain, shown) = each(("20.0049892mm/10", "2.001mm"), ("20.004989mm/10", "2mm"))
  with_tool(() => {
    run = run_command(
      "--diameter 9cm --width 0.0787598in --height 5mm --chain {chain} --seed 1 --chart a.svg"
    )
    expect run.stdout.lines()[0].ends_with(", ch {shown}")
  })
}

type Microns = Int where 0 <= it <= 500
type Nanometers = Int where -500 <= it <= 500

// A true length. It's counted from halfway between two micrometers, where rounding is touchiest.
data Excess { microns: Microns, past_half: Nanometers }

// The result is in billionths of an inch, and divides by 10.
fn Excess.over(self, least: Int) -> Int {
  10 * ((1_000 * (least + @microns) + 500 + @past_half) * 1_000 / 254)
}

test "a size that equals its estimate gives the same rounds, in any unit and over any count" (
  wider: Excess,
  taller: Excess,
  swatches: [Swatch; 6],
  seed: Int,
) with scenarios {
  set_time_limit(120s)
  (width, height) = (wider.over(2_000), taller.over(4_500))
  stitch = "--width {swatches[0].of(width)} --height {swatches[1].of(height)}"
  sizes = each(
    "--chain {swatches[2].of(width)} --cluster-width {swatches[3].of(width)}",
    "--sc-height {swatches[4].of(height * 4 / 10)} --tr-height {swatches[5].of(height * 14 / 10)}",
  )
  with_tool(() => expect_same_doily("--diameter 9cm {stitch} --seed {seed}", sizes))
}

const title_words: List<(Text, Text)> = [
  ("Doily no.", "seed"),
  (":", "diameter"),
  (", in stitches of", "width"),
  (" by", "height"),
  (", ch", "chain"),
  (", cl", "cluster-width"),
  (", sc", "sc-height"),
  (", tr", "tr-height"),
  (", tolerance", "tolerance"),
  (", without clusters", "without-clusters"),
]

// The options that she'd type, with only this title to go by.
fn options_in(title: Str) -> Text {
  var options = "{title}"
  for (words, name) in title_words { options = options.replace(words, " --{name}") }
  options.trim()
}

test "a title's number and measurements make that pattern again" with scenarios {
  swatches = "--width 1in/12 --height 2in/11 --chain 2in/27 --cluster-width 5cm/19 --sc-height 1in/13 --tr-height 47mm/7"
  with_tool(() => {
    first = run_command("--diameter 6in {swatches} --chart a.svg")
    expect first.exit_code == 0
    expect run_command("{options_in(first.stdout.lines()[0])} --chart b.svg") == first
    expect read_file("a.svg") == read_file("b.svg")
  })
}

test "whatever she asked for, the chart's title fits its page and is enough to make it again" (
  hand: Hand,
  swatches: [Swatch; 6],
  unit: Unit,
  tolerance: Tolerance?,
  without_clusters: Bool,
  seed: Int?,
) with scenarios {
  set_time_limit(120s)
  size = hand.gauge()
  var options = "--diameter {Length { microns: Measured(16 * size.height), unit }}"
  names = ["width", "height", "chain", "cluster-width", "sc-height", "tr-height"]
  for at, given in [
    some(size.width),
    some(size.height),
    size.chain,
    size.cluster_width,
    size.sc_height,
    size.tr_height,
  ] {
    if given is some(microns) {
      options.add(" --{names[at]} {swatches[at].of(microns * 10_000_000 / 254)}")
    }
  }

  if tolerance is some(percent) { options.add(" --tolerance {percent}") }
  if without_clusters { options.add(" --without-clusters") }
  if seed is some(number) { options.add(" --seed {number}") }

  with_tool(() => {
    first = run_command("{options} --chart a.svg")
    if first.exit_code == 1 { return }

    picture = read_file("a.svg") else panic("it's saved")
    title = chart_reader.heading(picture)
    expect run_command("{options_in(title)} --chart b.svg") == first
    expect read_file("b.svg") == picture

    // A title that ends at the height is never shrunk.
    if title.count(",") > 1 { expect chart_reader.title_share(picture) < 0.96 }
  })
}

test "every option that shapes a pattern has its words in a title" with scenarios {
  with_tool(() => {
    help = run_command("--help").stdout
    listed = help.lines()
      .filter_map(line => line.trim().strip_prefix("--").map(rest => "{rest.cut(' ').0}"))
    expect listed.filter(name => name != "chart").sorted()
      == title_words.map(entry => entry.1).sorted()
  })
}

test "both titles add a tolerance that isn't 5, after her sizes" with scenarios {
  (options, ending) = each(
    ("--tolerance 4", ", tolerance 4"),
    ("--tolerance 5", ""),
    (
      "--without-clusters --tolerance 6 --tr-height 7.5mm",
      ", tr 7.5mm, tolerance 6, without clusters",
    ),
  )
  title = "Doily no. 1: 20cm, in stitches of 2mm by 5mm{ending}"
  with_tool(() => {
    run = run_command("--diameter 20cm {dc_sizes} --seed 1 {options} --chart a.svg")
    expect run.exit_code == 0 and run.stdout.lines()[0] == title
    expect read_file("a.svg") is some(picture) and picture.count(">{title}<") == 2
  })
}

test "without clusters, the chart has none, and has the instructions' title" with scenarios {
  with_tool(() => {
    run = run_command("--diameter 20cm {dc_sizes} --seed 1 --without-clusters --chart a.svg")
    title = "Doily no. 1: 20cm, in stitches of 2mm by 5mm, without clusters"
    picture = read_file("a.svg") else panic("it's saved")
    expect run.exit_code == 0 and run.stdout.lines()[0] == title and picture.count(">{title}<") == 2
    expect not run.stdout.trim_prefix(title).replace("circle", "").contains("cl")
    expect not picture.replace(title, "").contains("cluster")
  })
}

test "the number in a title without clusters makes the same doily again" with scenarios {
  with_tool(() => {
    options = "--diameter 8cm {dc_sizes} --without-clusters"
    first = run_command("{options} --chart a.svg")
    seed = first.stdout.cut(':').0.trim_prefix("Doily no. ")
    expect first.exit_code == 0 and run_command("{options} --chart b.svg --seed {seed}") == first
    expect read_file("a.svg") == read_file("b.svg")
  })
}

test "a long title fits the page if an option adds to it, and no other is shrunk" with scenarios {
  option = each(
    "--without-clusters",
    "--chain 0.08335in",
    "--without-clusters --chain 0.08335in",
    "--tolerance 4",
    "--tolerance 99",
    "--tolerance 5",
    "",
  )
  long = "--diameter 3.93701in --width 0.08335in --height 0.19685in --seed -9223372036854775808"
  with_tool(() => {
    expect run_command("{long} {option} --chart a.svg").exit_code == 0
    picture = read_file("a.svg") else panic("it's saved")
    if option is "" | "--tolerance 5" {
      expect picture.contains(`font-size="24"`)
    } else {
      expect 0.6 < chart_reader.title_share(picture) < 0.96
    }
  })
}

test "a design that only lies flat in her clusters isn't given without them" with scenarios {
  options = "--diameter 20cm {dc_sizes} --seed 1"
  clusters = "--cluster-width {each("1mm", "3mm")}"
  with_tool(() => {
    expect run_command("{options} {clusters} --chart a.svg").exit_code == 0

    run = run_command("{options} {clusters} --without-clusters --chart old.svg")
    expect run.exit_code == 1 and run.stdout == "" and read_file("old.svg") == "old"
    expect run.stderr.contains("found no flat doily without clusters: round ")

    expect run.stderr.contains("leave out --cluster-width")
    expect run_command("{options} --without-clusters --chart a.svg").exit_code == 0
  })
}

test "a design that lies flat without clusters is measured in plain stitches, under the same gauge"
    with scenarios {
  options = "--diameter 5cm {dc_sizes} --cluster-width 2.01mm --seed 1 --chart a.svg"
  with_tool(() => {
    (design, plain) = (run_command(options), run_command("{options} --without-clusters"))
    expect plain.exit_code == 0 and plain.stdout.lines()[1..5] == design.stdout.lines()[1..5]
    expect design.stdout.contains("Length: 5.61 cm, on a circle of 5.8 cm.")
    expect plain.stdout.contains("Length: 5.6 cm, on a circle of 5.8 cm.")
  })
}

test "what's refused with clusters is refused in the same way without them" with scenarios {
  (measurements, exit_code, reason) = each(
    ("--diameter 20cm --width 5mm --height 2mm", 2, "swapped"),
    ("--diameter 20cm {dc_sizes} --sc-height 6mm --cluster-width 4.001mm", 2, "--cluster-width"),
    ("--diameter 301cm {dc_sizes}", 2, "1500"),
    ("--diameter 1mm {dc_sizes}", 1, "found"),
  )
  with_tool(() => {
    run = run_command("{measurements} --seed 1 --without-clusters --chart old.svg")
    expect run.exit_code == exit_code and run.stdout == "" and run.stderr.contains(reason)
    expect run == run_command("{measurements} --seed 1 --chart old.svg")
    expect read_file("old.svg") == "old"
  })
}

test "--without-clusters is in the help, and takes no value" with scenarios {
  with_tool(() => {
    expect run_command("--help").stdout.contains("--without-clusters")
    expect reason_for("--diameter 5cm {dc_sizes} --without-clusters=false")
      .contains("--without-clusters")
  })
}

test "there are no instructions without a chart" with scenarios {
  with_tool(() => {
    run = run_command("--diameter 8cm {dc_sizes} --seed 1 --chart missing/a.svg")
    expect run.exit_code == 3
      and run.stdout == ""
      and run.stderr.contains("couldn't save the chart")
  })
}

test "the chart replaces a file of its name, whole or not at all" with scenarios {
  set_time_limit(120s)
  with_tool(() => {
    command = "--diameter 6cm {dc_sizes} --seed 1 --chart old.svg"
    scenarios.check_all_or_nothing(command)
    expect run_command(command).exit_code == 0
    expect read_file("old.svg") is some(picture)
      and picture.starts_with("<svg ")
      and picture.ends_with("</svg>\n")
  })
}

test "instructions that can't be printed are reported" with scenarios {
  with_tool(() => {
    run = scenarios.start_command("--diameter 8cm {dc_sizes} --seed 1 --chart a.svg")
    run.close_output()
    expect run.wait_for_exit(1m) == 3 and run.stderr().contains("instructions are incomplete")
  })
}
