import ./helpers { five_mm_in_whole_units, machine_after }
import ./rules { Obstacle, Rules }

fn allows_cut(height: Str, lines: Str, whole_units: Bool = false) -> Bool {
  given = Clearance.read(height) else panic("the test's height is valid")
  rules = Rules {
    clearance: Clearance { ..given, whole_units },
    lifting: none,
    uses_lengths: false,
  }

  rules.verdict(machine_after(lines)) is :allowed(none)
}

fn obstacle_after(lines: Str) -> Obstacle? {
  rules = Rules {
    clearance: five_mm_in_whole_units,
    lifting: none,
    uses_lengths: lines.contains("G43"),
  }

  match rules.verdict(machine_after(lines)) {
    :allowed(_) => none
    :refused(:blocked(obstacle)) => obstacle
    :refused(_) => panic("the test's Z is high enough")
  }
}

test "a clearance height needs its units" {
  text = each("5mm", "0.2in", "-3mm")
  expect Clearance.read(text).map(clearance => "{clearance}") == text
  expect Clearance.read(each("5", "mm", "5cm", "5 mm", "1e1mm")) is none
}

test "a cut may be at the clearance height, but not a hair below it" {
  expect allows_cut("5mm", "G21 G90 G0 X0 Y0 Z{each("5.", "5.000000001", "999999999")}")
  expect not allows_cut("5mm", "G21 G90 G0 X0 Y0 Z{each("4.999999999", "0", "-5")}")
}

test "a Z with no point has to be clear both ways, unless it's known to be in whole units" {
  (height, units, lowest, lowest_if_whole) = each(
    ("5mm", "G21", 5000, 5),
    ("0.2in", "G21", 5080, 6),
    ("0.2in", "G20", 2000, 1),
    ("5mm", "G20", 1969, 1),
    ("0mm", "G21", 0, 0),
    ("-3mm", "G21", -3, -3),
  )

  start = "{units} G90 G0 X0 Y0"
  expect allows_cut(height, "{start} Z{lowest}")
  expect not allows_cut(height, "{start} Z{lowest - 1}")
  expect allows_cut(height, "{start} Z{lowest_if_whole}", whole_units: true)
  expect not allows_cut(height, "{start} Z{lowest_if_whole - 1}", whole_units: true)
}

test "inches and millimeters are compared exactly" {
  expect allows_cut("5.08mm", "G20 G90 G0 X0 Y0 Z0.2")
  expect not allows_cut("5.080000001mm", "G20 G90 G0 X0 Y0 Z0.2")
  expect allows_cut("0.2in", "G21 G90 G0 X0 Y0 Z5.08")
  expect not allows_cut("0.2in", "G21 G90 G0 X0 Y0 Z5.079999999")
}

test "a height that isn't known is never clear" {
  expect not allows_cut("5mm", "G21 G90 G0 X0 Y0{each("", " Z9. / G43 H1", " Z9. / G28 Z9.")}")
}

test "a clear place may still be one that can't be restated" {
  start = "G21 G90 G0 G43 H1 X0 Y0 Z9. M3"
  expect obstacle_after(start) is none
  expect obstacle_after("G21 G90 G0 X0 Z9") == :unknown_xy
  expect obstacle_after("{start} / M0") == :spin_in_doubt
  expect obstacle_after("{start} / T2 M6 / M3 X0 Y0 Z9") == :length_in_doubt
  expect obstacle_after("{start} / {each("G49", "G43 H0")} Z200") == :no_length
  expect obstacle_after("{start} / {each("G2", "G3")} I1 F9") == :arc_mode
  expect obstacle_after("{start} / T2 M6 / T5 M0 / {start}") == :tool_in_doubt
  expect obstacle_after("{start} / M30") == :ended
  expect not allows_cut("5mm", "{start} / M0")
}
