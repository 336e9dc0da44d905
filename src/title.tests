import server/scenarios { read_file, run_command }
import ./chart_reader
import ./command { Swatch, dc_sizes, own_sizes, with_tool }
import ./hands { Hand }
import ./lengths { Unit }
import ./round { Tolerance }

test "the title adds just the sizes that she gave, for one stitch and in her units" with scenarios {
  (arguments, title) = each(
    (
      "--diameter 30cm {dc_sizes} {own_sizes} --seed 1",
      "Doily no. 1: 30cm, in stitches of 2mm by 5mm, ch 1.7mm, cl 2.6mm, sc 2.5mm, tr 7.5mm",
    ),
    (
      "--diameter 8in --width 1in/12 --height 5cm/10 --chain 5.1cm/30 --seed 7",
      "Doily no. 7: 8in, in stitches of 0.08335in by 0.5cm, ch 0.17cm",
    ),
    (
      "--diameter 15cm {dc_sizes} --tr-height 7mm --cluster-width 1in/10 --seed 2",
      "Doily no. 2: 15cm, in stitches of 2mm by 5mm, cl 0.1in, tr 7mm",
    ),
  )
  with_tool(() => {
    run = run_command("{arguments} --chart a.svg")
    expect run.exit_code == 0 and run.stdout.lines()[0] == title
    expect read_file("a.svg") is some(picture) and picture.count(">{title}<") == 2
  })
}

test "both titles add a tolerance that isn't 5, after her sizes" with scenarios {
  (options, ending) = each(
    ("--tolerance 4", ", tolerance 4"),
    ("--tolerance 5", ""),
    (
      "--without-clusters --tolerance 6 --tr-height 7.5mm",
      ", tr 7.5mm, tolerance 6, without clusters",
    ),
  )
  title = "Doily no. 1: 20cm, in stitches of 2mm by 5mm{ending}"
  with_tool(() => {
    run = run_command("--diameter 20cm {dc_sizes} --seed 1 {options} --chart a.svg")
    expect run.exit_code == 0 and run.stdout.lines()[0] == title
    expect read_file("a.svg") is some(picture) and picture.count(">{title}<") == 2
  })
}

test "a long title fits the page if an option adds to it, and no other is shrunk" with scenarios {
  option = each(
    "--without-clusters",
    "--chain 0.08335in",
    "--without-clusters --chain 0.08335in",
    "--tolerance 4",
    "--tolerance 99",
    "--tolerance 5",
    "",
  )
  long = "--diameter 3.93701in --width 0.08335in --height 0.19685in --seed -9223372036854775808"
  with_tool(() => {
    expect run_command("{long} {option} --chart a.svg").exit_code == 0
    picture = read_file("a.svg") else panic("it's saved")
    if option is "" | "--tolerance 5" {
      expect picture.contains(`font-size="24"`)
    } else {
      expect 0.6 < chart_reader.title_share(picture) < 0.96
    }
  })
}

const title_words: List<(Text, Text)> = [
  ("Doily no.", "seed"),
  (":", "diameter"),
  (", in stitches of", "width"),
  (" by", "height"),
  (", ch", "chain"),
  (", cl", "cluster-width"),
  (", sc", "sc-height"),
  (", tr", "tr-height"),
  (", tolerance", "tolerance"),
  (", without clusters", "without-clusters"),
]

// The options that she'd type, with only this title to go by.
fn options_in(title: Str) -> Text {
  var options = "{title}"
  for (words, name) in title_words { options = options.replace(words, " --{name}") }
  options.trim()
}

test "every option that shapes a pattern has its words in a title" with scenarios {
  with_tool(() => {
    help = run_command("--help").stdout
    listed = help.lines()
      .filter_map(line => line.trim().strip_prefix("--").map(rest => "{rest.cut(' ').0}"))
    expect listed.filter(name => name != "chart").sorted()
      == title_words.map(entry => entry.1).sorted()
  })
}

test "a title makes its pattern again, though she gave no seed" with scenarios {
  options = each(
    "--diameter 8cm {dc_sizes}",
    "--diameter 8cm {dc_sizes} --without-clusters",
    "--diameter 6in --width 1in/12 --height 2in/11 --chain 2in/27 --cluster-width 5cm/19 --sc-height 1in/13 --tr-height 47mm/7",
  )
  with_tool(() => {
    first = run_command("{options} --chart a.svg")
    expect first.exit_code == 0
    expect run_command("{options_in(first.stdout.lines()[0])} --chart b.svg") == first
    expect read_file("a.svg") == read_file("b.svg")
  })
}

test "whatever she asked for, the chart's title fits its page and is enough to make it again" (
  hand: Hand,
  swatches: [Swatch; 6],
  unit: Unit,
  tolerance: Tolerance?,
  without_clusters: Bool,
  seed: Int?,
) with scenarios {
  set_time_limit(120s)
  size = hand.gauge()
  var options = "--diameter {Length { microns: Measured(16 * size.height), unit }}"
  names = ["width", "height", "chain", "cluster-width", "sc-height", "tr-height"]
  for at, given in [
    some(size.width),
    some(size.height),
    size.chain,
    size.cluster_width,
    size.sc_height,
    size.tr_height,
  ] {
    if given is some(microns) {
      options.add(" --{names[at]} {swatches[at].of(microns * 10_000_000 / 254)}")
    }
  }

  if tolerance is some(percent) { options.add(" --tolerance {percent}") }
  if without_clusters { options.add(" --without-clusters") }
  if seed is some(number) { options.add(" --seed {number}") }

  with_tool(() => {
    first = run_command("{options} --chart a.svg")
    if first.exit_code == 1 { return }

    picture = read_file("a.svg") else panic("it's saved")
    title = chart_reader.heading(picture)
    expect run_command("{options_in(title)} --chart b.svg") == first
    expect read_file("b.svg") == picture

    // A title that ends at the height is never shrunk.
    if title.count(",") > 1 { expect chart_reader.title_share(picture) < 0.96 }
  })
}
