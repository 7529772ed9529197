// The sheet that the machinist reviews before running any section.
import unicode
import ./block { Axes }
import ./job { Job, Line }
import ./layout { Section, file_name, lift_count }
import ./lift { Lifting }
import ./number { Number }
import ./settings { Settings }
import ./warnings { Warning }

pub fn sheet(
  job_name: Str,
  job: Job,
  sections: [Section],
  settings: Settings,
  warnings: [Warning],
) -> Text {
  var parts: List<Text> = [
    "REVIEW SHEET\n" + summary(job_name, job, sections, settings),
    "WARNINGS\n" + warning_list(warnings),
    "BEFORE YOU RUN\n" + checklist(job, sections, settings),
  ]

  for index, section in sections {
    parts.push("{file_name(index, sections.size)}\n{details(job, section, settings.memory)}")
  }

  parts.join("\n")
}

fn summary(job_name: Str, job: Job, sections: [Section], settings: Settings) -> Text {
  var rows: List<List<Text>> = [
    ["Job", job_name],
    ["Units", job.machine_at(job.lines.size).units?.name else "not stated"],
    ["Memory", "{settings.memory} bytes"],
    ["Clearance", "{settings.clearance}"],
    ["Sections", "{sections.size}"],
  ]

  if settings.lifting is not none { rows.push(["Lifts", "{lift_count(sections)}"]) }
  if not settings.cut_after.is_empty() {
    rows.push(["Cut after", settings.cut_after.keys().sorted().map(line => "{line}").join(", ")])
  }

  indented_table(rows)
}

fn warning_list(warnings: [Warning]) -> Text {
  if warnings.is_empty() { return "  None\n" }
  warnings.map(warning => "  [ ] {warning}\n").join("")
}

// What the sections take for granted, and only the machinist can confirm.
fn checklist(job: Job, sections: [Section], settings: Settings) -> Text {
  inherited = sections.map(section => job.machine_at(section.from))
  var checks: List<Text> = []
  if sections.size > 1 {
    checks.push(
      "At {settings.clearance}, every tool clears the part, clamps and all else on the table."
    )
    checks.push("The sections will run in order, with no change to the part or the offsets.")
  }

  if inherited.any(state => state.tool is not none) {
    checks.push(
      if job.sends_z_home() {
        "M6 is safe with that tool already in the spindle."
      } else {
        "M6 is safe where a section ends, and with that tool already in the spindle."
      }
    )
  }

  if inherited.any(state => state.spin != :stopped) {
    checks.push(
      if settings.spin_up is some(time) {
        "G4 P{time} is long enough for the spindle to reach its speed."
      } else {
        "The controller waits for the spindle to reach its speed. If not, use --spin-up."
      }
    )
  }

  if settings.lifting is some(lifting) { checks += lift_checks(job, sections, lifting) }
  checks.push("The controller has {settings.memory} bytes free for each section.")
  checks.map(check => "  [ ] {check}\n").join("")
}

fn lift_checks(job: Job, sections: [Section], lifting: Lifting) -> List<Text> {
  lifted = sections.filter_map(section => if section.ends_with_lift() {
    job.machine_at(section.to)
  } else {
    none
  })

  units = lifted.first()?.units else return []
  tools = Set.of(lifted.map(state => state.tool.map(tool => "T{tool}") else "The unnamed tool"))
  tools.map(tool => "{tool} can come straight up out of its cut, with no undercut above it.")
    + ["F{lifting.feed} ({units.name} a minute) is safe for going back down into the cut."]
}

fn details(job: Job, section: Section, memory: Size) -> Text {
  lines = job.lines[section.from..section.to]
  is_last = section.to == job.lines.size
  var rows: List<List<Text>> = [
    ["Job lines", "{lines[0].number} to {lines[lines.size - 1].number}"],
    ["Size", "{section.bytes.size} of {memory} bytes"],
    ["Tools", tools_needed(job, section)],
    ["Starts at", position_text(job.machine_at(section.from).position)],
    ["Lowest Z", lowest_z_text(job.machine_at(section.from).position.z, lines)],
    ["Ends at", position_text(job.machine_at(section.to).position)],
  ]

  for index, line in section.opening.lines() {
    rows.push([if index == 0 { "Opening" } else { "" }, line])
  }

  added = ((section.way_up else "").lines() + ["M5, M9, M30"]).join(", ")
  rows.push(["Closing", if is_last and job.has_end() { "the job's own" } else { added }])
  rows.push(["Checked by", "____________"])
  indented_table(rows)
}

// Includes the tool that the opening loads, even if the section changes it before cutting.
fn tools_needed(job: Job, section: Section) -> Text {
  var tools = Set<u32>()
  for place in section.from..=section.to {
    if job.machine_at(place).tool is some(tool) { tools.add(tool) }
  }

  if tools.is_empty() { "none named" } else { tools.map(tool => "T{tool}").join(", ") }
}

// The lowest height that the tool is sent to. That includes `start`, where the opening puts it, and
// the point that a G28 goes home by way of.
fn lowest_z_text(start: Number?, lines: [Line]) -> Text {
  var heights = List<Number>()
  if start is some(z) { heights.push(z) }
  for line in lines {
    given = line.axes.z else continue
    state = line.after
    if state.distance == :incremental and given.value >= 0 { continue }
    if state.distance == :absolute {
      heights.push(given)
    } else if state.position.z is some(z) and not state.is_length_in_doubt {
      heights.push(z)
    } else {
      return "not known: see line {line.number}"
    }
  }

  heights.min_by(z => z.value).map(z => "Z{z}") else "not known"
}

fn position_text(position: Axes) -> Text {
  if position.is_empty() { return "not known" }
  "X{coordinate(position.x)} Y{coordinate(position.y)} Z{coordinate(position.z)}"
}

fn coordinate(axis: Number?) -> Text { axis.map(number => "{number}") else "?" }

fn indented_table(rows: [List<Text>]) -> Text {
  unicode.format_table(rows, []).lines().map(line => "  {line}\n").join("")
}
