// Cuts a job into the fewest sections that fit the controller's memory.
import ./clearance { Clearance, Obstacle, can_resume, is_raised, obstacle }
import ./job { Job }
import ./number { Number }
import ./opening { Style, changes_tool_safely, opening_text, restores_state }

pub data Settings { memory: Size, clearance: Clearance, spin_up: Number? = none }

// Holds the job's lines from the place `from` up to the place `to`. `bytes` is the whole file.
pub data Section { from: Size, to: Size, opening: Text, bytes: List<u8> }

// The numbers are padded so that the files are listed in the order that they run.
pub fn file_name(index: Size, count: Size) -> Text {
  "section-{(index + 1).zero_pad(max(3, "{count}".size))}.nc"
}

// A place where a section could begin, and the opening that it would need.
data Start { place: Size, opening: Text }

// The lines between these two places have no cut among them, and don't fit in one section.
data Stuck { from: Size, to: Size }

// The sections follow one another from the start of the job to this place, with no gap or overlap.
spec fn run_up_to(sections: [Section], place: Int) -> Bool {
  if sections.is_empty() { return place == 0 }
  sections[0].from == 0
    and sections[sections.size - 1].to == place
    and every i in 1..sections.size { sections[i - 1].to == sections[i].from }
}

spec fn heading(job: Job, index: Int) -> [u8] {
  opaque
  job.head + "(SECTION ".bytes + signed_decimal(index + 1) + ")".bytes + job.newline.bytes
}

spec fn closing_stops(job: Job) -> [u8] {
  opaque
  newline = job.newline.bytes
  "M5".bytes + newline + "M9".bytes + newline + "M30".bytes + newline + job.tail
}

// The section is its heading, its opening, its share of the lines and its stops, and nothing else.
// Only a section that holds the job's own M2 or M30 goes without the stops.
spec fn is_laid_out(section: Section, index: Size, job: Job) -> Bool {
  opaque
  has_own_end = section.to == job.lines.size and job.has_end()
  section.from <= section.to <= job.lines.size
    and section.bytes
      == heading(job, index)
        + section.opening.bytes
        + job.text_between(section.from, section.to)
        + (if has_own_end { job.tail } else { closing_stops(job) })
}

spec fn may_cut_at(job: Job, place: Size, clearance: Clearance) -> Bool {
  line = job.lines.get(place - 1) else return false
  uses_lengths = any each in job.lines { each.after.tool_length is some(:offset(1..)) }
  is_raised(line.after, clearance) and can_resume(line.after, uses_lengths)
}

pub fn cut(job: Job, settings: Settings) -> List<Section> {
  // Every section fits in memory.
  claim if succeeds {
    every section in result { section.bytes.size <= settings.memory }
  }

  // Every cut is at or above the clearance height, and nothing else forbids it.
  claim if succeeds {
    every section in result {
      section.to == job.lines.size or may_cut_at(job, section.to, settings.clearance)
    }
  }

  // The same goes for each place that an opening returns to, which rules out an empty last section
  // that opens with the tool down.
  claim if succeeds {
    every section in result {
      section.from == 0 or may_cut_at(job, section.from, settings.clearance)
    }
  }

  // The job's lines are shared out in order, and each section has just its share, unchanged.
  claim if succeeds { run_up_to(result, job.lines.size) }
  claim if succeeds {
    every index, section in result { is_laid_out(section, index, job) }
  }

  // Each opening is written from the state at its cut, and its commands bring that state back.
  // It changes tools in the way that the job does.
  claim if succeeds {
    style = Style.of(job, settings.spin_up)
    every section in result {
      if section.from == 0 {
        section.opening == ""
      } else {
        state = job.machine_at(section.from)
        section.opening == opening_text(state, style, none, job.newline)
          and restores_state(state, style, none)
          and changes_tool_safely(state, style, none)
      }
    }
  }

  starts = find_starts(job, settings)
  pack(job, starts, settings.memory) catch stuck {
    fail TooLarge {
      first_line: job.lines[stuck.from].number,
      last_line: job.lines[stuck.to - 1].number,
      settings,
      least_memory: least_memory(job, starts),
      near_miss: near_miss(job, stuck, settings.clearance),
      mixed_line: mixed_line(job, stuck),
      whole_units_line: whole_units_line(job, stuck, settings.clearance),
    }
  }
}

fn find_starts(job: Job, settings: Settings) -> List<Start> {
  claim result.size > 0 and result[0].place == 0 and result[0].opening == ""
  claim every i in 1..result.size {
    may_cut_at(job, result[i].place, settings.clearance)
      and result[i].opening == opening_text(
        job.machine_at(result[i].place),
        Style.of(job, settings.spin_up),
        none,
        job.newline,
      )
  }

  // No place that allows a cut is overlooked.
  claim every place in 1..job.lines.size {
    if may_cut_at(job, place, settings.clearance) {
      any start in result { start.place == place }
    }
  }

  uses_lengths = job.uses_tool_lengths()
  style = Style.of(job, settings.spin_up)
  var starts: List<Start> = [Start { place: 0, opening: "" }]
  for place in 1..job.lines.size {
    state = job.machine_at(place)
    if settings.clearance.allows_cut(state, uses_lengths) {
      starts.push(Start { place, opening: opening_text(state, style, none, job.newline) })
    }
  }

  starts
}

fn pack(job: Job, starts: [Start], memory: Size) -> List<Section> {
  require starts.size > 0 and starts[0].place == 0
  claim if succeeds {
    run_up_to(result, job.lines.size) and every section in result {
      section.bytes.size <= memory
        and (any start in starts {
          start.place == section.from and start.opening == section.opening
        })
        and (section.to == job.lines.size
          or any i in 1..starts.size { starts[i].place == section.to })
    }
  }

  claim if succeeds {
    every index, section in result { is_laid_out(section, index, job) }
  }

  stops = "M5{job.newline}M9{job.newline}M30{job.newline}"
  closing = concat([stops, job.tail])
  last_closing = if job.has_end() { job.tail } else { closing }

  // The proof of the layout is slow without this step and the one on `top`.
  prove closing == closing_stops(job)

  var sections = List<Section>(), current = 0
  loop {
    Start { place: from, opening } = starts[current]
    top = concat([job.head, "(SECTION {sections.size + 1}){job.newline}", opening])
    prove top == heading(job, sections.size) + opening.bytes  // See above.
    rest = job.text_between(from, job.lines.size)
    if top.size + rest.size + last_closing.size <= memory {
      sections.push(Section {
        from,
        to: job.lines.size,
        opening,
        bytes: framed(top, rest, last_closing),
      })

      return sections
    }

    limit = job.offset_at(from) + memory - top.size - closing.size
    current = best_start_after(job, starts, current, limit)
      else fail Stuck { from, to: starts.get(current + 1)?.place else job.lines.size }
    to = starts[current].place
    sections.push(Section {
      from,
      to,
      opening,
      bytes: framed(top, job.text_between(from, to), closing),
    })
  }
}

fn framed(top: [u8], lines: [u8], closing: [u8]) -> List<u8> { top + lines + closing }

// Of the starts whose offset is within the limit, picks the one whose own section can reach
// farthest. That's usually the last, but an earlier one may have a shorter opening.
fn best_start_after(job: Job, starts: [Start], current: Size, limit: Int) -> Size? {
  claim if result is some(index) {
    current < index < starts.size and job.offset_at(starts[index].place) <= limit
  }

  var best: Size? = none, best_reach = Int.min_value()
  for index in current + 1..starts.size {
    offset = job.offset_at(starts[index].place)
    if offset > limit { break }
    reach = offset - starts[index].opening.size
    if reach >= best_reach {
      best = index
      best_reach = reach
    }
  }

  best
}

pub data TooLarge {
  first_line: Int,
  last_line: Int,
  settings: Settings,
  least_memory: Size,
  near_miss: NearMiss?,
  mixed_line: Int?,
  whole_units_line: Int?,
}

// A line after which Z is high enough, but something else prevents a cut.
pub data NearMiss { line: Int, obstacle: Obstacle }

pub TooLarge is Shown {
  fn text(self) -> Text {
    var message = "lines {@first_line} to {@last_line} don't fit in a section of {@settings.memory}"
      + " bytes, and have no place to cut at or above {@settings.clearance}."
    if @near_miss is some(miss) {
      message += " Z is high enough after line {miss.line}, but {miss.obstacle.message}."
    }

    if @mixed_line is some(line) {
      message += " Line {line} loses the position, as it adds numbers with and without a point."
    }

    if @whole_units_line is some(line) {
      message += " If the controller reads Z5 as Z5.0, --whole-units allows a cut after line {line}."
    }

    "{message} The job needs a memory of at least {@least_memory} bytes."
  }
}

// A job that fits in some memory fits in any larger one, so this can search by halves.
fn least_memory(job: Job, starts: [Start]) -> Size {
  var too_small: Size = 0, enough: Size = Size.largest()
  while enough - too_small > 1 {
    middle = too_small + (enough - too_small) / 2
    if fits(job, starts, middle) { enough = middle } else { too_small = middle }
  }

  enough
}

fn fits(job: Job, starts: [Start], memory: Size) -> Bool {
  _ = pack(job, starts, memory) catch _ { return false }
  true
}

fn near_miss(job: Job, stuck: Stuck, clearance: Clearance) -> NearMiss? {
  uses_lengths = job.uses_tool_lengths()
  for line in job.lines[stuck.from..stuck.to - 1] {
    if clearance.is_met_by(line.after) and obstacle(line.after, uses_lengths) is some(found) {
      return NearMiss { line: line.number, obstacle: found }
    }
  }

  none
}

// The first of the lines whose incremental move can't be added to the position before it.
fn mixed_line(job: Job, stuck: Stuck) -> Int? {
  for place in stuck.from..stuck.to {
    line = job.lines[place]
    from = job.machine_at(place).position
    is_mixed = [(from.x, line.axes.x), (from.y, line.axes.y), (from.z, line.axes.z)].any(
      axis => axis is (some(start), some(step)) and not start.can_add(step)
    )
    if line.is_move and line.after.distance == :incremental and is_mixed { return line.number }
  }

  none
}

// The first of the lines after which --whole-units would allow a cut.
fn whole_units_line(job: Job, stuck: Stuck, clearance: Clearance) -> Int? {
  uses_lengths = job.uses_tool_lengths()
  with_flag = Clearance { ..clearance, whole_units: true }
  lines = job.lines[stuck.from..stuck.to - 1]
  lines.first_where(line => with_flag.allows_cut(line.after, uses_lengths))?.number
}
