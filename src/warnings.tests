import ./block { WorkOffset }

// The lines follow a first one that leaves the tool at the clearance height.
fn warnings_for(lines: Str) -> List<Warning> {
  source = "G21 G90 G0 X0 Y0 Z5. F9 / {lines}".replace(" / ", "\n")
  find(Job.read(source), Clearance { height: 5, units: :millimeters })
}

fn once(concern: Concern, first_line: Int) -> List<Warning> {
  [Warning { concern, first_line, count: 1 }]
}

test "an ordinary job has no warnings" {
  expect warnings_for("X1. / G1 X1. Z6. / X2. Z-1. / X3.0001 / G91 X0.001 Z7. / M30").is_empty()
}

test "a feed across the clearance height suggests that the height is too low" {
  expect warnings_for("{each("G1 X1.", "G1 Y1.", "G2 I1.", "G3 I1.")} / M30")
    == once(:feeds_while_clear, 2)
}

test "a controller might read a coordinate differently" {
  expect warnings_for("Z6 / M30") == once(:no_point, 2)
  expect warnings_for("G91 / X0.0004 / M30") == once(:fine_step, 3)
}

test "a job with no end may have been cut short" {
  expect warnings_for("Z6. / Z7.") == once(:no_end, 3)
}

test "a repeated warning is given once" {
  [warning] = warnings_for("Z6 / Z7 / X1 Y1 / M30") else panic("there's one warning")
  expect "{warning}".starts_with("line 2 and 2 more: a coordinate has no decimal point.")
}

test "a job in inches may take finer steps" {
  clearance = Clearance { height: 1, units: :inches }
  axis = each("X", "Y", "Z")
  expect find(Job.read("G20 G91 G0 {axis}0.0001 M30"), clearance).is_empty()
  expect find(Job.read("G20 G91 G0 {axis}0.00015 M30"), clearance) == once(:fine_step, 1)
}

test "one warning names the line that first has a second work offset" (offsets: List<WorkOffset?>) {
  var lines = List<Text>(), first_lines = Map<WorkOffset, Int>()
  for index, offset in offsets {
    lines.push(offset.map(code => "G{code}") else "X1.")
    if offset is some(code) and not first_lines.has(code) { first_lines[code] = index + 2 }
  }

  found = warnings_for((lines + ["M30"]).join(" / ")).map(warning => "{warning}")
  if first_lines.values().get(1) is some(line) {
    expect found is [only] and only.starts_with("line {line}: ") and only.contains("work offset")
  } else {
    expect found.is_empty()
  }
}
