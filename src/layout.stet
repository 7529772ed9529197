// What a section's file holds, how many bytes that takes, and what it's called.
import ./cuts { Cut, cut_before }
import ./job { Job }

// Holds the job's lines from the place `from` up to the place `to`. `bytes` is the whole file.
// `way_up` is the line that lifts the tool after them, if it's down.
pub data Section { from: Size, to: Size, opening: Text, way_up: Text?, bytes: List<u8> }

pub fn Section.ends_with_lift(self) -> Bool { @way_up is not none }

pub fn lift_count(sections: [Section]) -> Size {
  sections.count(section => section.ends_with_lift())
}

// The numbers are padded so that the files are listed in the order that they run.
pub fn file_name(index: Size, count: Size) -> Text {
  "section-{(index + 1).zero_pad(max(3, "{count}".size))}.nc"
}

spec fn heading(job: Job, index: Int) -> [u8] {
  opaque
  job.head + "(SECTION ".bytes + signed_decimal(index + 1) + ")".bytes + job.newline.bytes
}

spec fn closing_stops(job: Job) -> [u8] {
  opaque
  newline = job.newline.bytes
  "M5".bytes + newline + "M9".bytes + newline + "M30".bytes + newline + job.tail
}

// The section is its heading, its opening, its share of the lines, its way up and its stops, and
// nothing else. Only a section that holds the job's own M2 or M30 goes without the stops.
pub spec fn is_laid_out(section: Section, index: Size, job: Job) -> Bool {
  opaque
  has_own_end = section.to == job.lines.size and job.has_end()
  section.from <= section.to <= job.lines.size
    and section.bytes
      == heading(job, index)
        + section.opening.bytes
        + job.text_between(section.from, section.to)
        + (section.way_up else "").bytes
        + (if has_own_end { job.tail } else { closing_stops(job) })
}

fn closing_of(job: Job) -> List<u8> {
  claim result == closing_stops(job)

  concat(["M5{job.newline}M9{job.newline}M30{job.newline}", job.tail])
}

fn heading_of(job: Job, index: Size) -> List<u8> {
  claim result == heading(job, index)

  concat([job.head, "(SECTION {index + 1}){job.newline}"])
}

// What follows the job's last line.
fn last_closing_of(job: Job) -> List<u8> {
  if job.has_end() { job.tail } else { closing_of(job) }
}

// The sections that these cuts divide the job into.
pub fn sections_of(job: Job, chosen: [Cut]) -> List<Section> {
  claim result.size == chosen.size + 1
  claim every index, section in result {
    lies_between(section, cut_before(chosen, index), chosen.get(index), job)
  }

  claim every index, section in result { is_laid_out(section, index, job) }
  claim every index, section in result { section.bytes.size == size_of_parts(section, index, job) }

  var sections = List<Section>()
  for index in 0..chosen.size + 1 {
    sections.push(laid_out(job, index, cut_before(chosen, index), chosen.get(index)))
  }

  sections
}

spec fn lies_between(section: Section, start: Cut, end: Cut?, job: Job) -> Bool {
  section.from == start.place
    and section.opening == start.opening
    and section.to == (end?.place else job.lines.size)
    and section.way_up == end?.way_up
    and section.from <= section.to <= job.lines.size
}

spec fn size_of_parts(section: Section, index: Size, job: Job) -> Int {
  require section.from <= section.to <= job.lines.size

  has_own_end = section.to == job.lines.size and job.has_end()
  heading(job, index).size
    + section.opening.size
    + (job.offset_at(section.to) - job.offset_at(section.from))
    + (section.way_up?.size else 0)
    + (if has_own_end { job.tail.size } else { closing_stops(job).size })
}

// `end` is none for the last section.
fn laid_out(job: Job, index: Size, start: Cut, end: Cut?) -> Section {
  claim lies_between(result, start, end, job)
  claim is_laid_out(result, index, job)
  claim result.bytes.size == size_of_parts(result, index, job)

  to = end?.place else job.lines.size
  way_up = end?.way_up
  lines = job.text_between(start.place, to)
  closing = if to == job.lines.size { last_closing_of(job) } else { closing_of(job) }
  bytes = concat([heading_of(job, index), start.opening, lines, way_up else "", closing])
  Section { from: start.place, to, opening: start.opening, way_up, bytes }
}

// Tells whether a section fits, without laying it out. Its bytes are counted as offsets in the
// job's body: it fits if what's needed at its end is within the limit from its start.
pub data Budget {
  room: Int,           // the memory, less all of a heading but the section's number
  stops: Size,         // the closing of every section but the last
  needed_at_end: Int,  // by the last section
}

pub fn Budget.of(job: Job, memory: Size) -> Budget {
  Budget {
    room: memory - (heading_of(job, 0).size - digits(1)),
    stops: closing_of(job).size,
    needed_at_end: job.body.size + last_closing_of(job).size,
  }
}

// The limit of the section with this index, if it begins at `start`.
pub fn Budget.limit(self, index: Size, start: Cut) -> Int {
  start.offset + @room - digits(index + 1) - start.opening.size
}

pub fn Budget.needed_at(self, end: Cut) -> Int { end.offset + (end.way_up?.size else 0) + @stops }

fn digits(number: Int) -> Int {
  require number > 0
  claim result == signed_decimal(number).size

  number.ilog10() + 1
}

// Each section that ends at one of these cuts is within the budget.
pub spec fn fit_before_last(chosen: [Cut], budget: Budget) -> Bool {
  every index, cut in chosen {
    budget.needed_at(cut) <= budget.limit(index, cut_before(chosen, index))
  }
}

pub spec fn all_fit(chosen: [Cut], budget: Budget) -> Bool {
  fit_before_last(chosen, budget)
    and budget.needed_at_end <= budget.limit(chosen.size, cut_before(chosen, chosen.size))
}
