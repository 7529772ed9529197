import ./helpers { machine_after }

fn opening_after(job: Str, spin_up: Str = "", lift: Lift? = none) -> Text {
  style = Style.of(Job.read(job.replace(" / ", "\n")), Number.parse(spin_up))
  opening_lines(machine_after(job), style, lift).join(" / ")
}

const every_setting = "G20 G90 G17 G40 G80 G94 G55 / T3 M6 / T4 / S900 M4 M7 / M8"
  + " / G0 G43 H13 X1. Y2 Z-0.1 / G91 G1 X0.25 Z1.1 F12.5"

test "an opening restates every setting, and rises before it moves sideways" {
  expect opening_after(every_setting)
    == "G20 / G17 G40 G80 G94 / G90 G55 / T3 / M6 / G0 G43 H13 Z1. / S900 M4 / X1.25 Y2 / M7 / M8"
      + " / T4 / G91 G1 F12.5"
}

test "an opening states nothing that the job hadn't" {
  expect opening_after("G21 G90 G0 X1 Y2 Z3") == "G21 / G90 / G0 Z3 / X1 Y2"
}

test "an opening only starts and waits for a spindle that was running" {
  expect opening_after("G21 G90 G0 X1 Y2 Z3 S900 M3", spin_up: "2.")
    == "G21 / G90 / G0 Z3 / S900 M3 / G4 P2. / X1 Y2"
  expect opening_after("G21 G90 G0 G49 X1 Y2 Z3 S900 M3 / M5", spin_up: "2.")
    == "G21 / G90 / G0 G49 Z3 / S900 / X1 Y2"
}

test "an opening only goes home if it changes tools, and the job has a G28 that names Z" {
  rise = "G21 G90 G0 X1 Y2 Z3"
  expect opening_after("G17 G54 T1 M6 / {each("G28 Z9", "G91 G28 X0 Z0")} / {rise}")
    == "G21 / G17 / G91 G28 Z0. / G90 G54 / T1 M6 / G0 Z3 / X1 Y2"
  expect opening_after("T1 M6 / G28 X0 Y0 / {rise}") == "G21 / G90 / T1 M6 / G0 Z3 / X1 Y2"
  expect opening_after("T1 / G28 Z0 / {rise}") == "G21 / G90 / G0 Z3 / X1 Y2 / T1"
}

test "an opening puts T and M6 on two lines if any M6 in the job has no T" {
  rise = "G21 G90 G0 X1 Y2 Z3"
  expect opening_after("G28 Z0 / {each("T2 / M6 / T1 M6", "T2 M6 / T1 / M6")} / {rise}")
    == "G21 / G91 G28 Z0. / G90 / T1 / M6 / G0 Z3 / X1 Y2"
  expect opening_after("T1 / M6 T1 / {rise}") == "G21 / G90 / T1 M6 / G0 Z3 / X1 Y2"
}

test "an opening also puts them on two lines if a different tool is waiting" {
  rise = "G21 G90 G0 X1 Y2 Z3"
  expect opening_after("T1 M6 / T2 / {rise}") == "G21 / G90 / T1 / M6 / G0 Z3 / X1 Y2 / T2"
  expect opening_after("T1 M6 / T1 / {rise}") == "G21 / G90 / T1 M6 / G0 Z3 / X1 Y2 / T1"
  expect opening_after("T2 / T2 M6 / {rise}") == "G21 / G90 / T2 M6 / G0 Z3 / X1 Y2"
}

test "running an opening brings back the state that it was written from" {
  expect machine_after(opening_after(every_setting)) == machine_after(every_setting)
}

const up_to_five = Lift {
  height: Number { value: 5, has_point: true },
  feed: Number { value: 50, has_point: true },
}

test "the way up states its own modes" {
  expect way_up_text(up_to_five, "\r\n") == "G90 G0 Z5.\r\n"
}

test "after a lift, an opening is at the lift's height, and feeds down just before its last line" {
  expect opening_after(every_setting, spin_up: "2.", lift: up_to_five)
    == "G20 / G17 G40 G80 G94 / G90 G55 / T3 / M6 / G0 G43 H13 Z5. / S900 M4 / G4 P2. / X1.25 Y2"
      + " / M7 / M8 / T4 / G1 Z1. F50. / G91 F12.5"
}

test "after the way down, the last line restores G91 and G0 if they were in effect, and the feed" {
  (modes, last) = each(("G1", "F9"), ("G0", "G0 F9"), ("G91", "G91 F9"), ("G0 G91", "G91 G0 F9"))
  job = "G21 G90 G1 X1 Y2 Z-3 F9 M3 / {modes}"
  opening = opening_after(job, lift: up_to_five)
  expect opening == "G21 / G90 / G0 Z5. / M3 / X1 Y2 / G1 Z-3 F50. / {last}"
  expect machine_after(opening) == machine_after(job)
}
