import server/scenarios { read_file, run_command }
import ./command { Swatch, dc_sizes, own_sizes, reason_for, with_tool }

test "a wrong option is named" with scenarios {
  (arguments, option) = each(
    ("--diameter 30", "--diameter"),
    ("--diameter 0cm", "--diameter"),
    ("--seed 1", "--diameter"),
    ("--diameter 9cm --tolerance 0", "--tolerance"),
  )
  with_tool(() => {
    run = run_command("{arguments} {dc_sizes} --chart a.svg")
    expect run.exit_code == 2 and run.stdout == "" and run.stderr.contains(option)
  })
}

test "a wrong count is refused, and the diameter takes none" with scenarios {
  (measurements, option) = each(
    ("--diameter 20cm --width 2cm/0 --height 5mm --seed 1", "--width"),
    ("--diameter 20cm --width 2mm --height 500cm/1001", "--height"),
    ("--diameter 20cm/1 {dc_sizes}", "--diameter"),
  )
  with_tool(() => {
    expect reason_for(measurements).contains("{option} must be a length")
  })
}

test "--without-clusters is in the help, and takes no value" with scenarios {
  with_tool(() => {
    expect run_command("--help").stdout.contains("--without-clusters")
    expect reason_for("--diameter 5cm {dc_sizes} --without-clusters=false")
      .contains("--without-clusters")
  })
}

test "a swatch's length and count make the same pattern as one stitch's size" with scenarios {
  with_tool(() => {
    run = run_command("--diameter 4in --width 1in/12 --height 5cm/10 --seed 7 --chart a.svg")
    expect run.stdout.starts_with("Doily no. 7: 4in, in stitches of 0.08335in by 0.5cm\n")
    expect run
      == run_command("--diameter 4in --width 0.08335in --height 0.5cm --seed 7 --chart b.svg")
    expect read_file("a.svg") == read_file("b.svg")
  })
}

test "if she gave any optional size, the gauge has every size" with scenarios {
  (arguments, line) = each(
    (
      "--diameter 30cm {dc_sizes} {own_sizes} --seed 1",
      "Gauge: 10 dc are 2 cm long, 10 ch 1.7 cm, and 10 cl 2.6 cm. 10 rows of dc are 5 cm high, of sc 2.5 cm, and of tr 7.5 cm.",
    ),
    (
      "--diameter 8in --width 1in/12 --height 5cm/10 --chain 5.1cm/30 --seed 7",
      "Gauge: 10 dc are 0.83 in long, 10 ch 0.67 in, and 10 cl 0.83 in. 10 rows of dc are 1.97 in high, of sc 0.79 in, and of tr 2.76 in.",
    ),
    (
      "--diameter 15cm {dc_sizes} --sc-height 2mm --seed 1",
      "Gauge: 10 dc are 2 cm long, 10 ch 2 cm, and 10 cl 2 cm. 10 rows of dc are 5 cm high, of sc 2 cm, and of tr 7 cm.",
    ),
  )
  with_tool(() => {
    expect run_command("{arguments} --chart a.svg").stdout.lines()[3] == line
  })
}

// With these sizes added, only the titles and the Gauge line may differ.
fn expect_same_doily(options: Str, sizes: Str) {
  first = run_command("{options} --chart a.svg")
  second = run_command("{options} {sizes} --chart b.svg")
  expect first.exit_code == 0 and second.exit_code == 0
  expect first.stdout.lines()[2] == second.stdout.lines()[2]
  expect first.stdout.lines()[4..] == second.stdout.lines()[4..]
  expect (read_file("a.svg"), read_file("b.svg")) is (some(one), some(other))
    and one.cut_text("<g ").1 == other.cut_text("<g ").1
}

test "values equal to the estimates give the same rounds" with scenarios {
  options = "--diameter 20cm --width 2.001mm --height 5.003mm --seed {each(1..=3)}"
  estimates = "--chain 2.001mm --cluster-width 2.001mm --sc-height 2.001mm --tr-height 7.004mm"
  with_tool(() => expect_same_doily(options, estimates))
}

test "sizes that are rounded apart from their estimates still give the same rounds" with scenarios {
  (options, size) = each(
    ("--diameter 8in --width 0.08in --height 0.18in", "--sc-height 0.072in"),
    ("--diameter 8in --width 0.08in --height 0.18in", "--tr-height 0.252in"),
    ("--diameter 4in --width 0.08in --height 1.5in/8", "--tr-height 2.1in/8"),
    ("--diameter 20cm --width 2mm --height 5cm/12", "--sc-height 2cm/12"),
    ("--diameter 8in --width 0.0787598in --height 5mm", "--chain 0.787598in/10"),
    ("--diameter 9cm --width 2.000499936mm --height 5mm", "--cluster-width 0.07875984in"),
  )
  with_tool(() => expect_same_doily("{options} --seed 1", size))
}

test "a height near its estimate is the estimate in the gauge, and as given in the title"
    with scenarios {
  options = "--diameter 100mm {dc_sizes} --seed 1 --tr-height 7.003mm"
  with_tool(() => {
    expect_same_doily(options, "--sc-height 1.998mm")

    run = run_command("{options} --sc-height 1.998mm --chart a.svg")
    expect run.stdout.lines()[0].ends_with(", sc 1.998mm, tr 7.003mm")
    expect run.stdout.lines()[3].ends_with("of sc 20 mm, and of tr 70.03 mm.")
  })
}

test "each height counts as its estimate if it's within 2 micrometers, whatever the other is"
    with scenarios {
  (sc_height, ten_sc) =
    each(("1.998", "19.98"), ("1.999", "20.01"), ("2.003", "20.01"), ("2.004", "20.04"))
  (tr_height, ten_tr) =
    each(("7.002", "70.02"), ("7.003", "70.05"), ("7.007", "70.05"), ("7.008", "70.08"))
  sizes = "--width 2mm --height 5.004mm --sc-height {sc_height}mm --tr-height {tr_height}mm"
  with_tool(() => {
    run = run_command("--diameter 60mm {sizes} --seed 1 --chart a.svg")
    expect run.stdout.lines()[3].ends_with("of sc {ten_sc} mm, and of tr {ten_tr} mm.")
  })
}

test "a height counts as its estimate even if that's too small to be given" with scenarios {
  sizes = "--width 0.1mm --height 0.245mm --sc-height 0.1mm"
  with_tool(() => {
    run = run_command("--diameter 4mm {sizes} --seed 1 --chart a.svg")
    expect run.stdout.lines()[3].contains("of sc 0.98 mm,")
  })
}

test "a chain is only rounded as the width was if it's the same length" with scenarios {
  (chain, shown) = each(("20.0049892mm/10", "2.001mm"), ("20.004989mm/10", "2mm"))
  with_tool(() => {
    run = run_command(
      "--diameter 9cm --width 0.0787598in --height 5mm --chain {chain} --seed 1 --chart a.svg"
    )
    expect run.stdout.lines()[0].ends_with(", ch {shown}")
  })
}

type Microns = Int where 0 <= it <= 500
type Nanometers = Int where -500 <= it <= 500

// A true length. It's counted from halfway between two micrometers, where rounding is touchiest.
data Excess { microns: Microns, past_half: Nanometers }

// The result is in billionths of an inch, and divides by 10.
fn Excess.over(self, least: Int) -> Int {
  10 * ((1_000 * (least + @microns) + 500 + @past_half) * 1_000 / 254)
}

test "a size that equals its estimate gives the same rounds, in any unit and over any count" (
  wider: Excess,
  taller: Excess,
  swatches: [Swatch; 6],
  seed: Int,
) with scenarios {
  set_time_limit(120s)
  (width, height) = (wider.over(2_000), taller.over(4_500))
  stitch = "--width {swatches[0].of(width)} --height {swatches[1].of(height)}"
  sizes = each(
    "--chain {swatches[2].of(width)} --cluster-width {swatches[3].of(width)}",
    "--sc-height {swatches[4].of(height * 4 / 10)} --tr-height {swatches[5].of(height * 14 / 10)}",
  )
  with_tool(() => expect_same_doily("--diameter 9cm {stitch} --seed {seed}", sizes))
}
