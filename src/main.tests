// What a run saves and prints, and what it leaves alone when it fails.
import server/scenarios { read_file, run_command }
import ./command { dc_sizes, with_tool }

test "a run saves a chart and prints instructions, under one title" with scenarios {
  with_tool(() => {
    run = run_command("--diameter 4in {dc_sizes} --seed 7 --chart new.svg")
    title = "Doily no. 7: 4in, in stitches of 2mm by 5mm"
    expect run.exit_code == 0 and run.stderr == ""
    expect run.stdout.starts_with(title) and run.stdout.contains(" in across")
    expect read_file("new.svg") is some(picture) and picture.contains("<title>{title}</title>")
  })
}

test "the pattern answers each option, in the diameter's unit" with scenarios {
  (arguments, diameter, height, swatch, tolerance) = each(
    ("--diameter 15cm {dc_sizes}", 15.0, 0.5, "2 cm long, and 10 rows of dc are 5 cm", 5),
    (
      "--diameter 5in --width 2.54mm --height 0.635cm --tolerance 4",
      5.0,
      0.25,
      "1 in long, and 10 rows of dc are 2.5 in",
      4,
    ),
    (
      "--diameter 70mm --width 0.1in --height 6mm --tolerance 30",
      70.0,
      6.0,
      "25.4 mm long, and 10 rows of dc are 60 mm",
      30,
    ),
  )
  with_tool(() => {
    run = run_command("{arguments} --seed 1 --chart a.svg")
    size = run.stdout.cut_text("Size: about ").1 else panic("it gives a size")
    expect size.cut(' ').0.to_float() is some(across) and (across - diameter).abs() <= height
    expect run.stdout.contains("10 ch are {swatch} high.")
    expect run.stdout.contains("within {tolerance}% of its circle")
  })
}

test "each run without a seed makes a new design" with scenarios {
  with_tool(() => {
    command = "--diameter 8cm {dc_sizes} --chart a.svg"
    (first, second) = (run_command(command), run_command(command))
    expect first.exit_code == 0 and second.exit_code == 0
    expect first.stdout.cut_text("Ring:").1 != second.stdout.cut_text("Ring:").1
  })
}

test "if nothing fits, nothing is written" with scenarios {
  with_tool(() => {
    run = run_command("--diameter 1cm {dc_sizes} --chart old.svg")
    expect run.exit_code == 1 and run.stdout == "" and run.stderr.contains("found no flat doily")
    expect read_file("old.svg") == "old"
  })
}

test "a chart that can't be saved, or an option that can't be read, gets its exact message"
    with scenarios {
  (options, exit_code, message) = each(
    (
      "--diameter 8cm --chart missing/doily.svg",
      3,
      `couldn't save the chart: "missing/doily.svg": no such file or folder`,
    ),
    (
      "--diameter 20cm/1 --chart doily.svg",
      2,
      "--diameter must be a length such as 2.5mm, 30cm or 12in, from 0.1mm to 10000cm (see --help)",
    ),
    (
      "--diameter 20cm --tolerance 100 --chart doily.svg",
      2,
      "--tolerance must be 1 to 99 (see --help)",
    ),
  )
  with_tool(() => {
    run = run_command("{options} {dc_sizes} --seed 1")
    expect run.exit_code == exit_code and run.stdout == "" and run.stderr == "doily: {message}\n"
    expect read_file("doily.svg") is none and read_file("missing/doily.svg") is none
  })
}

test "without clusters, the chart has none, and has the instructions' title" with scenarios {
  with_tool(() => {
    run = run_command("--diameter 20cm {dc_sizes} --seed 1 --without-clusters --chart a.svg")
    title = "Doily no. 1: 20cm, in stitches of 2mm by 5mm, without clusters"
    picture = read_file("a.svg") else panic("it's saved")
    expect run.exit_code == 0 and run.stdout.lines()[0] == title and picture.count(">{title}<") == 2
    expect not run.stdout.trim_prefix(title).replace("circle", "").contains("cl")
    expect not picture.replace(title, "").contains("cluster")
  })
}

test "a design that only lies flat in her clusters isn't given without them" with scenarios {
  options = "--diameter 20cm {dc_sizes} --seed 1"
  clusters = "--cluster-width {each("1mm", "3mm")}"
  with_tool(() => {
    expect run_command("{options} {clusters} --chart a.svg").exit_code == 0

    run = run_command("{options} {clusters} --without-clusters --chart old.svg")
    expect run.exit_code == 1 and run.stdout == "" and read_file("old.svg") == "old"
    expect run.stderr.contains("found no flat doily without clusters: round ")

    expect run.stderr.contains("leave out --cluster-width")
    expect run_command("{options} --without-clusters --chart a.svg").exit_code == 0
  })
}

test "a design that lies flat without clusters is measured in plain stitches, under the same gauge"
    with scenarios {
  options = "--diameter 5cm {dc_sizes} --cluster-width 2.01mm --seed 1 --chart a.svg"
  with_tool(() => {
    (design, plain) = (run_command(options), run_command("{options} --without-clusters"))
    expect plain.exit_code == 0 and plain.stdout.lines()[1..5] == design.stdout.lines()[1..5]
    expect design.stdout.contains("Length: 5.61 cm, on a circle of 5.8 cm.")
    expect plain.stdout.contains("Length: 5.6 cm, on a circle of 5.8 cm.")
  })
}

test "what's refused with clusters is refused in the same way without them" with scenarios {
  (measurements, exit_code, reason) = each(
    ("--diameter 20cm --width 5mm --height 2mm", 2, "swapped"),
    ("--diameter 20cm {dc_sizes} --sc-height 6mm --cluster-width 4.001mm", 2, "--cluster-width"),
    ("--diameter 301cm {dc_sizes}", 2, "1500"),
    ("--diameter 1mm {dc_sizes}", 1, "found"),
  )
  with_tool(() => {
    run = run_command("{measurements} --seed 1 --without-clusters --chart old.svg")
    expect run.exit_code == exit_code and run.stdout == "" and run.stderr.contains(reason)
    expect run == run_command("{measurements} --seed 1 --chart old.svg")
    expect read_file("old.svg") == "old"
  })
}

test "there are no instructions without a chart" with scenarios {
  with_tool(() => {
    run = run_command("--diameter 8cm {dc_sizes} --seed 1 --chart missing/a.svg")
    expect run.exit_code == 3
      and run.stdout == ""
      and run.stderr.contains("couldn't save the chart")
  })
}

test "the chart replaces a file of its name, whole or not at all" with scenarios {
  set_time_limit(120s)
  with_tool(() => {
    command = "--diameter 6cm {dc_sizes} --seed 1 --chart old.svg"
    scenarios.check_all_or_nothing(command)
    expect run_command(command).exit_code == 0
    expect read_file("old.svg") is some(picture)
      and picture.starts_with("<svg ")
      and picture.ends_with("</svg>\n")
  })
}

test "instructions that can't be printed are reported" with scenarios {
  with_tool(() => {
    run = scenarios.start_command("--diameter 8cm {dc_sizes} --seed 1 --chart a.svg")
    run.close_output()
    expect run.wait_for_exit(1m) == 3 and run.stderr().contains("instructions are incomplete")
  })
}
