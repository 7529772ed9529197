import ./helpers { at_fifty, finishing_pass, five_mm, two_slots, zigzag }
import ./model { Habits, Mill, Setup, Step, job_of }
import ./sections { cut }
import ./too_large { TooLarge }

fn sheet_for(source: Str, memory: Size, spin_up: Number? = none, lifting: Lifting? = none) -> Text {
  settings = Settings { memory, clearance: five_mm, spin_up, lifting }
  job = Job.read(source)
  sheet("slots.nc", job, cut(job, settings), settings, [])
}

test "the sheet shows where each section lies, and what was added to it" {
  expect sheet_for(two_slots, 200) == """
    REVIEW SHEET
      Job        slots.nc
      Units      millimeters
      Memory     200 bytes
      Clearance  5mm
      Sections   2

    WARNINGS
      None

    BEFORE YOU RUN
      [ ] At 5mm, every tool clears the part, clamps and all else on the table.
      [ ] The sections will run in order, with no change to the part or the offsets.
      [ ] M6 is safe where a section ends, and with that tool already in the spindle.
      [ ] The controller waits for the spindle to reach its speed. If not, use --spin-up.
      [ ] The controller has 200 bytes free for each section.

    section-001.nc
      Job lines   3 to 11
      Size        157 of 200 bytes
      Tools       T1
      Starts at   not known
      Lowest Z    Z-1.
      Ends at     X40. Y20. Z5.
      Closing     M5, M9, M30
      Checked by  ____________

    section-002.nc
      Job lines   12 to 15
      Size        174 of 200 bytes
      Tools       T1
      Starts at   X40. Y20. Z5.
      Lowest Z    Z-1.
      Ends at     X0. Y20. Z25.
      Opening     G21
                  G90 G54
                  T1 M6
                  G0 G43 H1 Z5.
                  S2000 M3
                  X40. Y20.
                  M8
                  G1 F120.
      Closing     the job's own
      Checked by  ____________

    """
}

test "the checklist only has what the sections rely on" {
  expect sheet_for(two_slots, 200, spin_up: Number.parse("2."))
    .contains("[ ] G4 P2. is long enough")
  expect sheet_for(two_slots, 999).count("[ ]") == 1
}

test "the sheet doesn't guess at what the job never says" {
  text = sheet_for("G21 G90 G0 X1.", 99)
  expect text.contains("X1. Y? Z?") and text.contains("Lowest Z    not known")
  expect text.contains("none named") and text.contains("M5, M9, M30")
}

test "the lowest Z isn't a safe height when the tool goes below it" {
  (lines, lowest) = each(
    ("G91 G43 H1 Z-45.\nG1 Z-20. F100.", "not known: see line 2"),
    ("G28 Z-5.", "Z-5."),
    ("G91 Z-51.\nG28 Z0.", "Z-1."),
  )

  expect sheet_for("G21 G90 G0 X0. Y0. Z50.\n{lines}", 999).contains("Lowest Z    {lowest}\n")
}

test "the lowest Z counts the opening's own move" {
  padding = "({"a".repeat(50)})"
  text = sheet_for("G21 G90 G0 X0. Y0. Z5. {padding}\nZ50. {padding}\nM30", 110)
  expect text.count("Lowest Z    Z5.\n") == 2
}

test "the sheet counts the lifts, shows each one, and gives the job's own positions" {
  text = sheet_for(finishing_pass(), 160, lifting: at_fifty)
  expect text.contains("  Sections   2\n  Lifts      1\n")
  expect text.contains("Ends at     X10. Y16. Z-1.\n  Closing     G90 G0 Z5., M5, M9, M30\n")
  expect text.contains("Starts at   X10. Y16. Z-1.\n  Lowest Z    Z-1.\n")
  expect text.contains("[ ] T3 can come straight up out of its cut")
  expect text.contains("[ ] F50. (millimeters a minute) is safe for going back down")
}

test "the checklist names each lifted tool once, and no other" {
  start = "M3\nG0 X0. Y0. Z5.\nG1 Z-1. F100.\n"
  pass = "{start}{zigzag(40)}G0 Z5.\n"
  text = sheet_for("G20 G90\n{pass}T1 M6\n{start}G0 Z5.\nT2 M6\n{pass}M30", 200, lifting: at_fifty)
  expect text.count("can come straight up") == 2
  expect text.contains("[ ] The unnamed tool can") and text.contains("[ ] T2 can")
  expect text.contains("[ ] F50. (inches a minute)")
}

test "with no lift, there's nothing to confirm about lifts" {
  expect sheet_for(two_slots, 200, lifting: at_fifty)
    == sheet_for(two_slots, 200).replace("Sections   2\n", "Sections   2\n  Lifts      0\n")
}

fn tightest_sections(job: Job, lifting: Lifting?) -> List<Section> {
  cut(job, Settings { memory: 0, clearance: five_mm, lifting }) catch TooLarge(e) {
    cut(job, Settings { memory: e.least_memory, clearance: five_mm, lifting })
  }
}

test "a model mill reaches each section's lowest Z, and never goes down past it" (
  setup: Setup,
  steps: List<Step>,
  habits: Habits,
) {
  source = job_of(setup, steps + steps)
  job = Job.read(source)
  for section in tightest_sections(job, each(none, at_fifty)) {
    var mill = Mill { habits }
    mill.run(section.bytes.utf8_lossy())
    (_, some(rest)) = details(job, section, 0).cut_text("Lowest Z") else panic("it has that row")
    shown = rest.cut('\n').0.trim()
    if shown.strip_prefix("Z") is some(digits) and Number.parse(digits) is some(z) {
      lowest = (z.value * mill.unit()).to_int(:down)
      expect mill.moves.any(move => move.tip_height == lowest)
      expect mill.moves.all(move => move.to[2] >= move.from[2] or move.tip_height >= lowest)
    } else {
      // Only an incremental move can go to a height that the job doesn't state.
      expect shown.starts_with("not known") and section.bytes.contains("G91")
    }
  }
}
