import ./helpers { two_slots }

fn settings_with(memory: Size) -> Settings {
  Settings { memory, clearance: Clearance { height: 5, units: :millimeters } }
}

fn texts(source: Str, memory: Size) -> List<Text> {
  sections = cut(Job.read(source), settings_with(memory))
  sections.map(section => section.bytes.utf8_lossy().lines().join(" / "))
}

fn refusal(source: Str, memory: Size) -> Text {
  _ = cut(Job.read(source), settings_with(memory)) catch TooLarge(e) { return "{e}" }
  "accepted"
}

test "each section has an opening, its share of the lines, and closing stops" {
  expect texts(two_slots, 200) == [
    "% / O0042 (TWO SLOTS) / (SECTION 1) / G21 G90 G54 / T1 M6 / S2000 M3 / G0 X0. Y0."
      + " / G43 H1 Z5. M8 / G1 Z-1. F120. / X40. (FIRST SLOT, FROM LEFT TO RIGHT) / Z5. / Y20."
      + " / M5 / M9 / M30 / %",
    "% / O0042 (TWO SLOTS) / (SECTION 2) / G21 / G90 G54 / T1 M6 / G0 G43 H1 Z5. / S2000 M3"
      + " / X40. Y20. / M8 / G1 F120. / Z-1. (SECOND SLOT, FROM RIGHT TO LEFT, AND THEN UP AND AWAY)"
      + " / X0. / G0 Z25. / M30 / %",
  ]
}

test "a job that just fits stays whole" {
  exact = two_slots.size + "(SECTION 1)\n".size
  expect texts(two_slots, exact).size == 1
  expect texts(two_slots, exact - 1).size == 2
}

test "a job with no end is given the closing stops" {
  expect texts("G21 G90 G0 Z5", 99) == ["(SECTION 1) / G21 G90 G0 Z5 / M5 / M9 / M30"]
}

test "the added lines end as the job's do" {
  sections = cut(Job.read(two_slots.replace("\n", "\r\n")), settings_with(220))
  expect sections.size == 2
  for section in sections { expect not section.bytes.replace("\r\n", "").has('\n') }
}

test "a refusal names the lines that don't fit, and the least memory that would do" {
  expect refusal(two_slots, 173)
    == "lines 12 to 14 don't fit in a section of 173 bytes, and have no place to cut at or above"
      + " 5mm. The job needs a memory of at least 174 bytes."
  expect refusal(two_slots, 174) == "accepted"
}

test "a refusal says why a clear place wasn't used" {
  expect refusal("G21 G90 G0 Z9\nZ10\nZ11\nM30", 30)
    .contains("The tool is clear after line 1, but X or Y isn't known.")
}

test "an earlier cut is chosen if only its shorter opening leaves room" {
  // Cutting after the packed line would take 2 more bytes to restate than the line itself has.
  source = "G21 G90 G0 X0 Y0 Z5 ({"a".repeat(40)})\nS1M3T2\nZ0 ({"b".repeat(44)})\nM30"
  expect texts(source, 93)[1].contains("X0 Y0 / S1M3T2 / Z0")
}

test "file names sort in running order" {
  expect file_name(0, 2) == "section-001.nc"
  expect file_name(8, 1000) == "section-0009.nc" and file_name(999, 1000) == "section-1000.nc"
}
