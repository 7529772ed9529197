// What a section's file holds, and what it's called.
import ./job { Job }

// Holds the job's lines from the place `from` up to the place `to`. `bytes` is the whole file.
// `way_up` is the line that lifts the tool after them, or is empty.
pub data Section { from: Size, to: Size, opening: Text, way_up: Text, bytes: List<u8> }

pub fn Section.ends_with_lift(self) -> Bool { not @way_up.is_empty() }

pub fn lift_count(sections: [Section]) -> Size {
  sections.count(section => section.ends_with_lift())
}

// The numbers are padded so that the files are listed in the order that they run.
pub fn file_name(index: Size, count: Size) -> Text {
  "section-{(index + 1).zero_pad(max(3, "{count}".size))}.nc"
}

spec fn heading(job: Job, index: Int) -> [u8] {
  opaque
  job.head + "(SECTION ".bytes + signed_decimal(index + 1) + ")".bytes + job.newline.bytes
}

spec fn closing_stops(job: Job) -> [u8] {
  opaque
  newline = job.newline.bytes
  "M5".bytes + newline + "M9".bytes + newline + "M30".bytes + newline + job.tail
}

// The section is its heading, its opening, its share of the lines, its way up and its stops, and
// nothing else. Only a section that holds the job's own M2 or M30 goes without the stops.
pub spec fn is_laid_out(section: Section, index: Size, job: Job) -> Bool {
  opaque
  has_own_end = section.to == job.lines.size and job.has_end()
  section.from <= section.to <= job.lines.size
    and section.bytes
      == heading(job, index)
        + section.opening.bytes
        + job.text_between(section.from, section.to)
        + section.way_up.bytes
        + (if has_own_end { job.tail } else { closing_stops(job) })
}

pub fn closing_of(job: Job) -> List<u8> {
  claim result == closing_stops(job)

  concat(["M5{job.newline}M9{job.newline}M30{job.newline}", job.tail])
}

pub fn heading_of(job: Job, index: Size) -> List<u8> {
  claim result == heading(job, index)

  concat([job.head, "(SECTION {index + 1}){job.newline}"])
}

pub fn laid_out(job: Job, index: Size, from: Size, to: Size, opening: Str, way_up: Str) -> Section {
  require from <= to <= job.lines.size
  claim result.from == from and result.to == to
  claim result.opening == opening and result.way_up == way_up
  claim is_laid_out(result, index, job)
  spec ending = if to == job.lines.size and job.has_end() { job.tail } else { closing_stops(job) }
  spec share = job.offset_at(to) - job.offset_at(from)
  claim result.bytes.size
    == heading(job, index).size + opening.size + share + way_up.size + ending.size

  closing = if to == job.lines.size and job.has_end() { job.tail } else { closing_of(job) }
  bytes = concat([heading_of(job, index), opening, job.text_between(from, to), way_up, closing])
  Section { from, to, opening, way_up, bytes }
}
