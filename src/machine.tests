import ./helpers { machine_after }

const start = "G21 G90 G54 / T1 M6 / G0 G43 H1 X1 Y2 Z3 S900 M3"

fn position_after(lines: Str) -> Text {
  position = machine_after("{start} / {lines}").position
  [position.x, position.y, position.z].map(axis => axis.map(at => "{at}") else "?").join(" ")
}

test "a line inherits whatever it leaves out" {
  state = machine_after("{start} / G1 X5 F100 M7 / M8 / Y6")
  expect state.units == :millimeters and state.motion == :straight and state.spin == :forward
  expect state.feed == Number.parse("100") and state.speed == Number.parse("900")
  expect state.mist and state.flood
  expect position_after("G1 X5 F100 / Y6") == "5 6 3"
}

test "incremental moves add up exactly" {
  expect position_after("X1. / G91 X0.1 / X0.2 Z-4 / G90 Y0") == "1.3 0 -1"
}

test "an axis is lost when a number with a point is added to one without" {
  expect position_after(each("G91 X0.1", "X1. / G91 X5", "G91 X0.1 / X-0.1")) == "? 2 3"
}

test "an arc ends at its axes, and a full circle where it began" {
  expect position_after("G2 X3 I1 Z2 F50 / I-1") == "3 2 2"
}

test "T only chooses the next tool, and M6 loads it" {
  chosen = machine_after("{start} / T2")
  expect chosen.tool == 1 and chosen.next_tool == 2
  loaded = machine_after("{start} / T2 / M6")
  expect loaded.tool == 2 and loaded.next_tool is none
}

test "M6 may only have a T beside it if no other tool is waiting" {
  expect machine_after(
    each("T2 / M6 T3", "T2 / T3 M6", "T3 / T2 / G21 / T3 M6", "T1 M6 / T1 / T3 M6")
  ) fails Untrackable.two_tools
  expect machine_after(
    each("T3 / M6 T3", "T2 / T3 / T3 M6", "T2 M6 / T3 M6", "T2 / M6 / T3 M6")
  ).tool == 3
}

test "the position is lost when the machine or its coordinates move by an unknown amount" {
  expect position_after(each("T2 M6", "T2 M6 Z9", "G55", "G55 / G91 X1 Y1 Z1")) == "? ? ?"
  expect position_after(each("G49", "G43 H2", "G91 G43 H2 Z9", "G91 G28 Z0")) == "1 2 ?"
  expect position_after("G28 X0 Y0") == "? ? 3"
  expect position_after("G28 X0 / G43 H1") == "? 2 ?"
  expect position_after(each("G54", "G43 H1", "G55 X1 Y2 Z3", "G43 H2 Z3", "M0")) == "1 2 3"
}

test "a setting that controllers treat differently is in doubt until it's stated again" {
  expect machine_after("{start} / {each("M0", "M1", "T2 M6")}").is_spin_in_doubt
  expect not machine_after("{start} / {each("M0 / M3", "M5 / M0", "T2 M6 M4")}").is_spin_in_doubt
  expect machine_after("{start} / {each("T2 M6", "G28 Z9")}").is_length_in_doubt
  expect not machine_after("{start} / {each("T2 M6 / G43 H2", "G49 / G28 Z9")}").is_length_in_doubt
}

test "the tool is in doubt from an M0 that leaves a different one waiting, until the next M6" {
  doubtful = each("T5 / M0", "M0 T5", "T5 / M0 / T1 / M0 / M3", "T5 M0 / M6 / T1 M0")
  expect machine_after("{start} / {doubtful}").is_tool_in_doubt

  sure = each("M0", "T1 M0", "T5 M1", "M0 / T5", "T5 M6 M0", "T5 M0 / M6", "T5 M0 / M0 M6")
  expect not machine_after("{start} / {sure}").is_tool_in_doubt
  expect not machine_after("T1 / M0 / T5 / M0").is_tool_in_doubt
}

test "the end of the program stops the spindle and the coolant" {
  state = machine_after("{start} M8 / {each("M2", "M30")}")
  expect state.has_ended and state.spin == :stopped and not state.flood
}

test "a line that depends on what the job never said is refused" {
  expect machine_after(each("G90 G0 X1", "F100")) fails Untrackable.no_units
  expect machine_after("G21 G0 X1") fails Untrackable.no_distance
  expect machine_after("G21 G90 X1") fails Untrackable.no_motion
  expect machine_after("{start} / {each("G1 X2", "G1 X2 F0", "G2 I1")}") fails Untrackable.no_feed
  expect machine_after(each("M6", "T1 M6 / M6")) fails Untrackable.no_tool
}

test "a line that makes no sense after the ones before it is refused" {
  expect machine_after("{start} / G20") fails Untrackable.units_changed
  expect machine_after("{start} / G2 X2 F9") fails Untrackable.arc_without_center
  expect machine_after(
    "{start} / {each("X2 R1", "G28 Z0 I1")}"
  ) fails Untrackable.center_without_arc
  expect machine_after("{start} / G91 X999999999") fails Untrackable.too_far
}
