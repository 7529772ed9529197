import ./audit
import ./helpers { two_slots }
import ./model { Habits, Mill, Step, job_of }

fn settings_with(memory: Size) -> Settings {
  Settings { memory, clearance: Clearance { height: 5, units: :millimeters } }
}

fn texts(source: Str, memory: Size) -> List<Text> {
  sections = cut(Job.read(source), settings_with(memory))
  sections.map(section => section.bytes.utf8_lossy().lines().join(" / "))
}

fn refusal(source: Str, memory: Size) -> Text {
  _ = cut(Job.read(source), settings_with(memory)) catch TooLarge(e) { return "{e}" }
  "accepted"
}

test "each section has an opening, its share of the lines, and closing stops" {
  expect texts(two_slots, 200) == [
    "% / O0042 (TWO SLOTS) / (SECTION 1) / G21 G90 G54 / T1 M6 / S2000 M3 / G0 X0. Y0."
      + " / G43 H1 Z5. M8 / G1 Z-1. F120. / X40. (FIRST SLOT, FROM LEFT TO RIGHT) / Z5. / Y20."
      + " / M5 / M9 / M30 / %",
    "% / O0042 (TWO SLOTS) / (SECTION 2) / G21 / G90 G54 / T1 M6 / G0 G43 H1 Z5. / S2000 M3"
      + " / X40. Y20. / M8 / G1 F120. / Z-1. (SECOND SLOT, FROM RIGHT TO LEFT, AND THEN UP AND AWAY)"
      + " / X0. / G0 Z25. / M30 / %",
  ]
}

test "a job that just fits stays whole" {
  exact = two_slots.size + "(SECTION 1)\n".size
  expect texts(two_slots, exact).size == 1
  expect texts(two_slots, exact - 1).size == 2
}

test "a job with no end is given the closing stops" {
  expect texts("G21 G90 G0 Z5", 99) == ["(SECTION 1) / G21 G90 G0 Z5 / M5 / M9 / M30"]
}

test "the added lines end as the job's do" {
  sections = cut(Job.read(two_slots.replace("\n", "\r\n")), settings_with(220))
  expect sections.size == 2
  for section in sections { expect not section.bytes.replace("\r\n", "").has('\n') }
}

test "a refusal names the lines that don't fit, and the least memory that would do" {
  expect refusal(two_slots, 173)
    == "lines 12 to 14 don't fit in a section of 173 bytes, and have no place to cut at or above"
      + " 5mm. The job needs a memory of at least 174 bytes."
  expect refusal(two_slots, 174) == "accepted"
}

test "a refusal says why a clear place wasn't used" {
  expect refusal("G21 G90 G0 Z9\nZ10\nZ11\nM30", 30)
    .contains("Z is high enough after line 1, but X or Y isn't known.")
}

test "a job that uses tool lengths isn't cut before the first one is in effect" {
  source = "G21 G90 G0 X0 Y0 Z200 ({"a".repeat(40)})\nG43 H1 Z0 ({"b".repeat(40)})\nM30"
  expect refusal(source, 99).contains("after line 1, but G43 isn't in effect")
  expect refusal(source.replace("G43 H1 ", ""), 99) == "accepted"
}

test "an earlier cut is chosen if only its shorter opening leaves room" {
  // Cutting after the packed line would take 2 more bytes to restate than the line itself has.
  source = "G21 G90 G0 X0 Y0 Z5 ({"a".repeat(40)})\nS1M3T2\nZ0 ({"b".repeat(44)})\nM30"
  expect texts(source, 93)[1].contains("X0 Y0 / S1M3T2 / Z0")
}

test "file names sort in running order" {
  expect file_name(0, 2) == "section-001.nc"
  expect file_name(8, 1000) == "section-0009.nc" and file_name(999, 1000) == "section-1000.nc"
}

// A memory near the least that will do, which makes for many cuts.
fn tight_settings(job: Job, spare: u8) -> Settings {
  settings_with(least_memory(job, find_starts(job, settings_with(0))) + spare / 4)
}

test "a model mill makes the same moves from the sections as from the job" (
  steps: List<Step>,
  habits: Habits,
  spare: u8,
) {
  source = job_of(steps)
  job = Job.read(source)
  settings = tight_settings(job, spare)
  sections = cut(job, settings)
  expect audit.passes(job, sections, settings.clearance)

  var whole = Mill { habits }, in_pieces = Mill { habits }
  whole.run(source)
  for index, section in sections {
    expect section.bytes.size <= settings.memory
    if index > 0 {
      expect in_pieces.at[2] - in_pieces.origin - in_pieces.length >= 5000
      expect in_pieces.length != 0  // Without it, that isn't the height of the tool's tip.
      in_pieces.disturb()
    }

    in_pieces.run(section.bytes.utf8_lossy())
    expect in_pieces.spindle == "M5" and in_pieces.coolant.is_empty()
  }

  expect in_pieces.moves.filter(move => move.label is not none) == whole.moves
  for added in in_pieces.moves.filter(move => move.label is none) {
    expect added.motion == "G0" and added.tip_height >= 5000
    expect added.from[2] == added.to[2] or added.from[..2] == added.to[..2]
  }
}

// Tries every way to cut a job that has no marks and its own end, one section at a time.
fn fewest_sections(job: Job, starts: [Start], memory: Size) -> Int? {
  var reached = starts[..1].map(start => start.place)
  for count in 1..=starts.size {
    room = memory - "(SECTION {count})\n".size
    froms = starts.filter(start => reached.has(start.place))
    if froms.any(
      from => from.opening.size + job.text_between(from.place, job.lines.size).size <= room
    ) {
      return count
    }

    reached = starts
      .map(start => start.place)
      .filter(
        to => froms.any(
          from => from.place < to
            and from.opening.size + job.text_between(from.place, to).size + "M5\nM9\nM30\n".size
              <= room
        )
      )
  }

  none
}

test "no other choice of cuts needs fewer sections or less memory" (steps: List<Step>, spare: u8) {
  job = Job.read(job_of(steps))
  settings = tight_settings(job, spare)
  starts = find_starts(job, settings)
  expect fewest_sections(job, starts, settings.memory) == cut(job, settings).size
  expect fewest_sections(job, starts, least_memory(job, starts) - 1) is none
}
