// Cuts a job into sections that fit the controller's memory, after each line that the user lists,
// and otherwise with the fewest lifts and then the fewest sections.
import ./clearance { Clearance, is_raised, is_rounded_up }
import ./job { Job }
import ./layout { Section, is_laid_out }
import ./lift { Lift }
import ./listed
import ./opening {
  Style, changes_tool_safely, opening_text, restores_state, rises_clear, way_up_text,
}
import ./plan { Place }
import ./rules { Obstacle, Remedy, Rules, can_resume, may_lift }
import ./settings { Settings }

// A place where a section could begin, and the opening that it would need. If the tool is down
// there, the section before has to end with `way_up`.
data Start { place: Size, opening: Text, way_up: Text = "", is_listed: Bool = false }

// The lines between these two places have no cut among them, and don't fit in one section.
data Stuck { from: Size, to: Size }

// The sections follow one another from the start of the job to this place, with no gap or overlap.
spec fn run_up_to(sections: [Section], place: Int) -> Bool {
  if sections.is_empty() { return place == 0 }
  sections[0].from == 0
    and sections[sections.size - 1].to == place
    and every i in 1..sections.size { sections[i - 1].to == sections[i].from }
}

spec fn has_lengths(job: Job) -> Bool {
  any line in job.lines { line.after.tool_length is some(:offset(1..)) }
}

spec fn may_cut_at(job: Job, place: Size, clearance: Clearance) -> Bool {
  line = job.lines.get(place - 1) else return false
  is_raised(line.after, clearance) and can_resume(line.after, has_lengths(job))
}

spec fn lift_at(job: Job, place: Size, settings: Settings) -> Lift? {
  line = job.lines.get(place - 1) else return none
  rules = Rules {
    clearance: settings.clearance,
    lifting: settings.lifting,
    uses_lengths: has_lengths(job),
  }

  if rules.verdict(line.after) is :allowed(lift) { lift } else { none }
}

// The user allows a lift here, and this one has their feed and their clearance height.
spec fn is_allowed(lift: Lift, job: Job, place: Size, settings: Settings) -> Bool {
  line = job.lines.get(place - 1) else return false
  lifting = settings.lifting else return false
  may_lift(line.after, settings.clearance, has_lengths(job), lifting.no_lift)
    and lift.feed == lifting.feed
    and line.after.units is some(units)
    and is_rounded_up(lift.height, units, settings.clearance)
}

spec fn may_end_at(job: Job, place: Size, settings: Settings) -> Bool {
  match lift_at(job, place, settings) {
    some(lift) => is_allowed(lift, job, place, settings)
    none => may_cut_at(job, place, settings.clearance)
  }
}

// Since the last M6 before this place, an M0 has left one tool loaded and a different one waiting.
spec fn follows_change_by_hand(job: Job, place: Int) -> Bool {
  claim result == (job.lines.get(place - 1) is some(last) and last.after.is_tool_in_doubt)

  line = job.lines.get(place - 1) else return false
  is_change = line.block.stop == :pause
    and (line.after.tool, line.after.next_tool) is (some(loaded), some(waiting))
    and loaded != waiting
  is_change or (not line.block.changes_tool and follows_change_by_hand(job, place - 1))
}

pub fn cut(job: Job, settings: Settings) -> List<Section> {
  // Every section fits in memory.
  claim if succeeds {
    every section in result { section.bytes.size <= settings.memory }
  }

  // Each listed line is the last job line of a section, and isn't the last of the job.
  claim if succeeds {
    every number in settings.cut_after {
      any section in result {
        0 < section.to < job.lines.size and job.lines[section.to - 1].number == number
      }
    }
  }

  // Every cut is at or above the clearance height, or has a lift that's allowed. Nothing else
  // forbids it.
  claim if succeeds {
    every section in result {
      section.to == job.lines.size or may_end_at(job, section.to, settings)
    }
  }

  // No section but the last ends with a tool that may have been fitted by hand.
  claim if succeeds {
    every section in result {
      section.to == job.lines.size or not follows_change_by_hand(job, section.to)
    }
  }

  // A section that ends with the tool down takes it straight up to a clear height. No other does.
  claim if succeeds {
    every section in result {
      if section.to < job.lines.size and lift_at(job, section.to, settings) is some(lift) {
        section.way_up == way_up_text(lift, job.newline)
          and rises_clear(job.machine_at(section.to), lift, settings.clearance)
      } else {
        section.way_up == ""
      }
    }
  }

  // Each place that an opening returns to allows a cut too, which rules out an empty last section
  // that opens at a rapid with the tool down.
  claim if succeeds {
    every section in result { section.from == 0 or may_end_at(job, section.from, settings) }
  }

  // The job's lines are shared out in order, and each section has just its share, unchanged.
  claim if succeeds { run_up_to(result, job.lines.size) }
  claim if succeeds {
    every index, section in result { is_laid_out(section, index, job) }
  }

  // Each opening is written from the state at its cut, and its commands bring that state back.
  // It changes tools in the way that the job does.
  claim if succeeds {
    style = Style.of(job, settings.spin_up)
    every section in result {
      if section.from == 0 {
        section.opening == ""
      } else {
        state = job.machine_at(section.from)
        lift = lift_at(job, section.from, settings)
        section.opening == opening_text(state, style, lift, job.newline)
          and restores_state(state, style, lift)
          and changes_tool_safely(state, style, lift)
      }
    }
  }

  rules = Rules.of(job, settings)
  listed.check(job, settings.cut_after, rules)
  var starts = find_starts(job, settings)
  if settings.lifting is not none { starts = with_fewest_lifts(job, starts, settings.memory) }
  pack(job, starts, settings.memory) catch stuck {
    fail TooLarge {
      first_line: job.lines[stuck.from].number,
      last_line: job.lines[stuck.to - 1].number,
      settings,
      least_memory: least_memory(job, starts),
      near_miss: near_miss(job, stuck, rules),
      mixed_line: mixed_line(job, stuck),
      suggestions: suggestions(job, stuck, rules),
    }
  }
}

fn find_starts(job: Job, settings: Settings) -> List<Start> {
  claim result.size > 0 and result[0].place == 0 and result[0].opening == ""
  claim every i in 1..result.size {
    place = result[i].place
    lift = lift_at(job, place, settings)
    style = Style.of(job, settings.spin_up)
    place < job.lines.size
      and may_end_at(job, place, settings)
      and result[i].opening == opening_text(job.machine_at(place), style, lift, job.newline)
      and (if lift is some(up) {
        result[i].way_up == way_up_text(up, job.newline)
      } else {
        result[i].way_up == ""
      })
  }

  // No place that allows a cut or a lift is overlooked.
  claim every place in 1..job.lines.size {
    if may_cut_at(job, place, settings.clearance) or lift_at(job, place, settings) is not none {
      any start in result { start.place == place }
    }
  }

  claim every i in 1..result.size {
    line = job.lines.get(result[i].place - 1)
    line is some(before) and result[i].is_listed == settings.cut_after.has(before.number)
  }

  rules = Rules.of(job, settings)
  style = Style.of(job, settings.spin_up)
  var starts: List<Start> = [Start { place: 0, opening: "" }]
  for place in 1..job.lines.size {
    state = job.machine_at(place)
    :allowed(lift) = rules.verdict(state) else continue
    starts.push(Start {
      place,
      opening: opening_text(state, style, lift, job.newline),
      way_up: if lift is some(up) { way_up_text(up, job.newline) } else { "" },
      is_listed: settings.cut_after.has(job.lines[place - 1].number),
    })
  }

  starts
}

// Leaves out the starts that `pack` shouldn't use, since it only saves sections. If the job can't
// fit, they're all kept, to find the lines at fault and the least memory.
fn with_fewest_lifts(job: Job, take starts: List<Start>, memory: Size) -> List<Start> {
  require starts.size > 0
  claim result.size > 0 and result[0] == starts[0]
  claim every i in 1..result.size {
    any j in 1..starts.size { result[i] == starts[j] }
  }

  claim every start in starts { not start.is_listed or result.has(start) }

  first = starts[..1]
  later = starts[1..]
  clear_or_listed = first + later.filter(start => start.way_up.is_empty() or start.is_listed)
  if fits(job, clear_or_listed, memory) { return clear_or_listed }

  stops = layout.closing_of(job).size
  places = later.map(start => Place {
    offset: job.offset_at(start.place),
    closing: start.way_up.size + stops,
    opening: start.opening.size,
    is_lift: not start.way_up.is_empty(),
    is_required: start.is_listed,
  })

  last_closing = if job.has_end() { job.tail.size } else { stops }
  end = Place { offset: job.body.size, closing: last_closing, opening: 0, is_lift: false }
  room = memory - job.head.size - "(SECTION ){job.newline}".size
  cuts = plan.best_cuts(places, end, room) else return starts
  first + cuts.map(index => later[index])
}

// A section ends at each listed start, up to the one at the index `last`.
spec fn cuts_at_listed(sections: [Section], starts: [Start], last: Int) -> Bool {
  every i, start in starts {
    if 0 < i <= last and start.is_listed {
      any section in sections { section.to == start.place }
    }
  }
}

fn pack(job: Job, starts: [Start], memory: Size) -> List<Section> {
  require starts.size > 0 and starts[0].place == 0
  claim if succeeds {
    run_up_to(result, job.lines.size) and every section in result {
      section.bytes.size <= memory
        and (any start in starts {
          start.place == section.from and start.opening == section.opening
        })
        and ((section.to == job.lines.size and section.way_up == "") or any i in 1..starts.size {
          starts[i].place == section.to and starts[i].way_up == section.way_up
        })
    }
  }

  claim if succeeds {
    every index, section in result { is_laid_out(section, index, job) }
  }

  claim if succeeds { cuts_at_listed(result, starts, starts.size - 1) }

  stops = layout.closing_of(job).size
  last_closing = if job.has_end() { job.tail.size } else { stops }
  last_listed = starts.find_last_where(start => start.is_listed) else 0
  var sections = List<Section>(), current = 0
  loop {
    invariant current < starts.size and run_up_to(sections, starts[current].place)
    invariant cuts_at_listed(sections, starts, current)

    Start { place: from, opening, .. } = starts[current]
    reach = job.offset_at(from) + memory - layout.heading_of(job, sections.size).size - opening.size
    if current >= last_listed and job.body.size + last_closing <= reach {
      sections.push(layout.laid_out(job, sections.size, from, job.lines.size, opening, way_up: ""))
      return sections
    }

    current = best_start_after(job, starts, current, limit: reach - stops)
      else fail Stuck { from, to: starts.get(current + 1)?.place else job.lines.size }
    Start { place: to, way_up, .. } = starts[current]
    sections.push(layout.laid_out(job, sections.size, from, to, opening, way_up))
  }
}

// Of the starts whose offset and way up are within the limit, picks the one whose own section can
// reach farthest. That's usually the last, but an earlier one may have a shorter opening. It
// never passes a listed start, and always picks one that's within the limit.
fn best_start_after(job: Job, starts: [Start], current: Size, limit: Int) -> Size? {
  claim if result is some(index) {
    current < index < starts.size
      and job.offset_at(starts[index].place) + starts[index].way_up.size <= limit
      and every i in current + 1..index { not starts[i].is_listed }
  }

  var best: Size? = none, best_reach = Int.min_value()
  for index in current + 1..starts.size {
    offset = job.offset_at(starts[index].place)
    if offset > limit { break }
    has_room = offset + starts[index].way_up.size <= limit
    if starts[index].is_listed {
      return if has_room { index } else { best }
    }

    if not has_room { continue }
    reach = offset - starts[index].opening.size
    if reach >= best_reach {
      best = index
      best_reach = reach
    }
  }

  best
}

pub data TooLarge {
  first_line: Int,
  last_line: Int,
  settings: Settings,
  least_memory: Size,
  near_miss: NearMiss?,
  mixed_line: Int?,
  suggestions: List<Suggestion>,
}

// A line after which Z is high enough, but something else prevents a cut.
pub data NearMiss { line: Int, obstacle: Obstacle }

// A line after which another option would allow a cut.
pub data Suggestion { line: Int, remedy: Remedy }

pub TooLarge is Shown {
  fn text(self) -> Text {
    or_lift = if @settings.lifting is none { "" } else { ", or to lift the tool" }
    var message = "lines {@first_line} to {@last_line} don't fit in a section of {@settings.memory}"
      + " bytes, and have no place to cut at or above {@settings.clearance}{or_lift}."
    if @near_miss is some(miss) {
      message += " Z is high enough after line {miss.line}, but {miss.obstacle.message}."
    }

    if @mixed_line is some(line) {
      message += " Line {line} loses the position, as it adds numbers with and without a point."
    }

    for suggestion in @suggestions {
      message += " {suggestion.remedy.advice("after line {suggestion.line}")}"
    }

    "{message} The job needs a memory of at least {@least_memory} bytes."
  }
}

// A job that fits in some memory fits in any larger one, so this can search by halves.
fn least_memory(job: Job, starts: [Start]) -> Size {
  var too_small: Size = 0, enough: Size = Size.largest()
  while enough - too_small > 1 {
    middle = too_small + (enough - too_small) / 2
    if fits(job, starts, middle) { enough = middle } else { too_small = middle }
  }

  enough
}

fn fits(job: Job, starts: [Start], memory: Size) -> Bool {
  _ = pack(job, starts, memory) catch _ { return false }
  true
}

fn near_miss(job: Job, stuck: Stuck, rules: Rules) -> NearMiss? {
  for line in job.lines[stuck.from..stuck.to - 1] {
    if rules.verdict(line.after) is :refused(:blocked(found)) {
      return NearMiss { line: line.number, obstacle: found }
    }
  }

  none
}

// The first of the lines whose incremental move can't be added to the position before it.
fn mixed_line(job: Job, stuck: Stuck) -> Int? {
  for place in stuck.from..stuck.to {
    line = job.lines[place]
    from = job.machine_at(place).position
    is_mixed = [(from.x, line.axes.x), (from.y, line.axes.y), (from.z, line.axes.z)].any(
      axis => axis is (some(start), some(step)) and not start.can_add(step)
    )
    if line.is_move and line.after.distance == :incremental and is_mixed { return line.number }
  }

  none
}

// For each option, the first of the lines after which it would allow a cut.
fn suggestions(job: Job, stuck: Stuck, rules: Rules) -> List<Suggestion> {
  lines = job.lines[stuck.from..stuck.to - 1]
  Remedy.all.filter_map(remedy => {
    helped = try lines.first_where(line => rules.is_helped_by(remedy, line.after))
    Suggestion { line: helped.number, remedy }
  })
}
