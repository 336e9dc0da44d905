import server/scenarios { read_file, run_command }
import ./command { dc_sizes, own_sizes, with_tool }
import ./hands

const too_tight = "doily: found no flat doily of that size in those stitches; your --tolerance may be too tight, so try 5 or more\n"
const plain_advice = "; leave out --cluster-width for a design that suits plain stitches; other seeds are often refused too\n"

test "she isn't sent to another seed where hardly any would do" with scenarios {
  (options, ending) = each(
    ("--tolerance 1", too_tight),
    ("--cluster-width 2.6cm/10 --without-clusters", plain_advice),
  )
  with_tool(() => {
    run = run_command("--diameter 20cm {dc_sizes} {options} --seed 1 --chart new.svg")
    expect run.exit_code == 1 and run.stdout == "" and read_file("new.svg") is none
    expect run.stderr.ends_with(ending)
  })
}

test "whenever nothing fits, a tolerance under 5 is blamed, and no other" with scenarios {
  set_time_limit(120s)
  others = each("", own_sizes, "--without-clusters", "{own_sizes} --without-clusters")
  usual = "doily: found no flat doily of that size in those stitches; check the measurements, or try a larger or smaller --diameter, a wider --tolerance or another --seed\n"
  with_tool(() => {
    for tolerance in 1..=99 {
      run = run_command(
        "--diameter 1mm {dc_sizes} {others} --tolerance {tolerance} --chart old.svg"
      )
      expect run.exit_code == 1 and run.stdout == "" and read_file("old.svg") == "old"
      expect run.stderr == if tolerance < 5 { too_tight } else { usual }
    }
  })
}

test "a tight tolerance is blamed whether the doily is too small for it or too large"
    with scenarios {
  set_time_limit(120s)
  centimeters = each(1, 2, 100, 300)
  with_tool(() => {
    options = "{dc_sizes} --tolerance 2 --seed 1 --chart a.svg"
    expect run_command("--diameter 10cm {options}").exit_code == 0

    run = run_command("--diameter {centimeters}cm {options}")
    expect run.exit_code == 1 and run.stderr == too_tight
  })
}

test "whenever a design needs its clusters, the advice gets her a doily without them" (
  percent: hands.HalfToTwice,
  seed: Int,
) with scenarios {
  set_time_limit(120s)
  options = "--diameter 10cm {dc_sizes} --without-clusters --seed {seed} --chart a.svg"
  with_tool(() => {
    run = run_command("{options} --cluster-width {2 * percent}mm/100")
    if run.exit_code == 0 { return }

    expect run.exit_code == 1
      and run.stderr.ends_with(plain_advice)
      and not run.stderr.contains("--seed")
    expect run_command(options).exit_code == 0
  })
}
