// For the tests that run the real main on a simulated machine.
import server/scenarios { read_file, run_command }
import ./lengths { Unit }
import ./main

pub fn with_tool(scene: fn()) {
  scenarios.run(main.main, autostart: false, files: [("old.svg", "old")], scene)
}

pub const dc_sizes = "--width 2mm --height 5mm"
pub const own_sizes = "--tr-height 7.5mm --sc-height 2.5mm --cluster-width 2.6mm --chain 1.7mm"

// Returns the reason for a refusal, which has to leave the chart's file as it was.
pub fn reason_for(measurements: Str) -> Text {
  run = run_command("{measurements} --chart {each("old.svg", "new.svg")}")
  expect run.exit_code == 2 and run.stdout == ""
  expect read_file("old.svg") == "old" and read_file("new.svg") is none
  run.stderr
}

pub type Count = Int where 1 <= it <= 1_000

// How she writes a size down.
pub data Swatch { unit: Unit, count: Count }

// A whole number of billionths of an inch can be written exactly in every unit.
pub fn Swatch.of(self, billionths: Int) -> Text {
  length = billionths * @count
  (digits, places, suffix) = match @unit {
    :inch => (length, 9, "in")
    :mm => (254 * length, 10, "mm")
    :cm => (254 * length, 11, "cm")
  }

  "{digits / 10.pow(places)}.{(digits % 10.pow(places)).zero_pad(places)}{suffix}/{@count}"
}
