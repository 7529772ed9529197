import ./helpers { at_fifty, five_mm_in_whole_units, machine_after }

fn allows_cut(height: Str, lines: Str, whole_units: Bool = false) -> Bool {
  given = Clearance.read(height) else panic("the test's height is valid")
  rules = Rules {
    clearance: Clearance { ..given, whole_units },
    lifting: none,
    uses_lengths: false,
  }

  rules.verdict(machine_after(lines)) is :allowed(none)
}

fn obstacle_after(lines: Str) -> Obstacle? {
  rules = Rules {
    clearance: five_mm_in_whole_units,
    lifting: none,
    uses_lengths: lines.contains("G43"),
  }

  match rules.verdict(machine_after(lines)) {
    :allowed(_) => none
    :refused(:blocked(obstacle)) => obstacle
    :refused(_) => panic("the test's Z is high enough")
  }
}

const in_a_cut = "G21 G90 G1 X0. Y0. Z-1. F100. M3"

fn lift_height(
  lines: Str,
  height: Str = "5mm",
  no_lift: [u32] = [],
  whole_units: Bool = false,
) -> Text? {
  given = Clearance.read(height) else panic("the test's height is valid")
  rules = Rules {
    clearance: Clearance { ..given, whole_units },
    lifting: Lifting { ..at_fifty, no_lift },
    uses_lengths: lines.contains("G43"),
  }

  if rules.verdict(machine_after(lines)) is :allowed(some(lift)) { "{lift.height}" } else { none }
}

// Cuts

test "a cut may be at the clearance height, but not a hair below it" {
  expect allows_cut("5mm", "G21 G90 G0 X0 Y0 Z{each("5.", "5.000000001", "999999999")}")
  expect not allows_cut("5mm", "G21 G90 G0 X0 Y0 Z{each("4.999999999", "0", "-5")}")
}

test "a Z with no point has to be clear both ways, unless it's known to be in whole units" {
  (height, units, lowest, lowest_if_whole) = each(
    ("5mm", "G21", 5000, 5),
    ("0.2in", "G21", 5080, 6),
    ("0.2in", "G20", 2000, 1),
    ("5mm", "G20", 1969, 1),
    ("0mm", "G21", 0, 0),
    ("-3mm", "G21", -3, -3),
  )

  start = "{units} G90 G0 X0 Y0"
  expect allows_cut(height, "{start} Z{lowest}")
  expect not allows_cut(height, "{start} Z{lowest - 1}")
  expect allows_cut(height, "{start} Z{lowest_if_whole}", whole_units: true)
  expect not allows_cut(height, "{start} Z{lowest_if_whole - 1}", whole_units: true)
}

test "inches and millimeters are compared exactly" {
  expect allows_cut("5.08mm", "G20 G90 G0 X0 Y0 Z0.2")
  expect not allows_cut("5.080000001mm", "G20 G90 G0 X0 Y0 Z0.2")
  expect allows_cut("0.2in", "G21 G90 G0 X0 Y0 Z5.08")
  expect not allows_cut("0.2in", "G21 G90 G0 X0 Y0 Z5.079999999")
}

test "a height that isn't known is never clear" {
  expect not allows_cut("5mm", "G21 G90 G0 X0 Y0{each("", " Z9. / G43 H1", " Z9. / G28 Z9.")}")
}

test "a clear place may still be one that can't be restated" {
  start = "G21 G90 G0 G43 H1 X0 Y0 Z9. M3"
  expect obstacle_after(start) is none
  expect obstacle_after("G21 G90 G0 X0 Z9") == :unknown_xy
  expect obstacle_after("{start} / M0") == :spin_in_doubt
  expect obstacle_after("{start} / T2 M6 / M3 X0 Y0 Z9") == :length_in_doubt
  expect obstacle_after("{start} / {each("G49", "G43 H0")} Z200") == :no_length
  expect obstacle_after("{start} / {each("G2", "G3")} I1 F9") == :arc_mode
  expect obstacle_after("{start} / T2 M6 / T5 M0 / {start}") == :tool_in_doubt
  expect obstacle_after("{start} / M30") == :ended
  expect not allows_cut("5mm", "{start} / M0")
}

// Lifts

test "a lift may start a hair below the clearance height, but not at it" {
  expect lift_height("{in_a_cut} / Z4.999999999") == "5."
  expect lift_height("{in_a_cut} / Z{each("5.", "6.")}") is none
}

test "a Z with no point has to be below both ways, unless it's known to be in whole units" {
  (height, highest, highest_if_whole) = each(("5mm", 4, 4), ("0mm", -1, -1), ("-3mm", -3001, -4))
  expect lift_height("{in_a_cut} / Z{highest}", height) is not none
  expect lift_height("{in_a_cut} / Z{highest + 1}", height) is none
  expect lift_height("{in_a_cut} / Z{highest_if_whole}", height, whole_units: true) is not none
  expect lift_height("{in_a_cut} / Z{highest_if_whole + 1}", height, whole_units: true) is none
}

test "a lift needs all else that a cut does" {
  line = each("M0", "G2 I1.", "G28 X0", "G28 Z0", "G43 H1 Z-1. / G49 Z-1.", "M30")
  expect lift_height("{in_a_cut} / {line}") is none
}

test "a lift needs a running spindle and a feed" {
  expect lift_height("{in_a_cut} / {each("M4", "S1", "G0", "G91")}") == "5."
  expect lift_height("{in_a_cut} / {each("M5", "S0")}") is none
  expect lift_height("G21 G90 G0 X0. Y0. Z-1. M3") is none
}

test "with a list of tools, only a tool that's known not to be on it is lifted" {
  expect lift_height("T3 M6 / T5 / {in_a_cut}", no_lift: [5, 12]) == "5."
  expect lift_height("{each("T5 M6", "T12 M6 / T3", "T3")} / {in_a_cut}", no_lift: [5, 12]) is none
}

test "the height is the clearance in the job's units, rounded up to a step" {
  (height, units, written) = each(
    ("5mm", "G20", "0.1969"),
    ("5.08mm", "G20", "0.2"),
    ("0.2in", "G21", "5.08"),
    ("0.200000001in", "G20", "0.2001"),
    ("5.000000001mm", "G21", "5.001"),
    ("-5mm", "G20", "-0.1968"),
    ("-0.0009mm", "G21", "0."),
    ("999999999.999mm", "G21", "999999999.999"),
  )

  expect lift_height(in_a_cut.replace("G21", units), height) == written
}

test "there's no lift to a height that has too many digits" {
  expect lift_height(in_a_cut, each("999999999.9991mm", "999999999in")) is none
}
