// The refusal of a job that doesn't fit: which lines are at fault, and what would help.
import ./cuts { Cut }
import ./job { Job, Line }
import ./layout { Budget }
import ./pack { Stuck }
import ./rules { Obstacle, Remedy, Rules }
import ./settings { Settings }

pub data TooLarge {
  first_line: Int,
  last_line: Int,
  settings: Settings,
  least_memory: Size,
  near_miss: NearMiss?,
  mixed_line: Int?,
  suggestions: List<Suggestion>,
}

// A line after which Z is high enough, but something else prevents a cut.
pub data NearMiss { line: Int, obstacle: Obstacle }

// A line after which another option would allow a cut.
pub data Suggestion { line: Int, remedy: Remedy }

pub TooLarge is Shown {
  fn text(self) -> Text {
    or_lift = if @settings.lifting is none { "" } else { ", or to lift the tool" }
    var message = "lines {@first_line} to {@last_line} don't fit in a section of {@settings.memory}"
      + " bytes, and have no place to cut at or above {@settings.clearance}{or_lift}."
    if @near_miss is some(miss) {
      message += " Z is high enough after line {miss.line}, but {miss.obstacle.message}."
    }

    if @mixed_line is some(line) {
      message += " Line {line} loses the position, as it adds numbers with and without a point."
    }

    for suggestion in @suggestions {
      message += " {suggestion.remedy.advice("after line {suggestion.line}")}"
    }

    "{message} The job needs a memory of at least {@least_memory} bytes."
  }
}

pub fn TooLarge.of(job: Job, settings: Settings, cuts: [Cut], stuck: Stuck) -> TooLarge {
  rules = Rules.of(job, settings)
  to = stuck.to else job.lines.size

  // A cut after the last of the lines wouldn't shorten them.
  inner_lines = job.lines[stuck.from..to - 1]
  TooLarge {
    first_line: job.lines[stuck.from].number,
    last_line: job.lines[to - 1].number,
    settings,
    least_memory: least_memory(job, cuts),
    near_miss: near_miss(inner_lines, rules),
    mixed_line: mixed_line(job, stuck.from, to),
    suggestions: suggestions(inner_lines, rules),
  }
}

// A job that fits in some memory fits in any larger one, so this can search by halves.
pub fn least_memory(job: Job, cuts: [Cut]) -> Size {
  var too_small: Size = 0, enough: Size = Size.largest()
  while enough - too_small > 1 {
    middle = too_small + (enough - too_small) / 2
    if pack.fits(cuts, Budget.of(job, middle)) { enough = middle } else { too_small = middle }
  }

  enough
}

fn near_miss(lines: [Line], rules: Rules) -> NearMiss? {
  for line in lines {
    if rules.verdict(line.after) is :refused(:blocked(found)) {
      return NearMiss { line: line.number, obstacle: found }
    }
  }

  none
}

// The first of the lines whose incremental move can't be added to the position before it.
fn mixed_line(job: Job, from: Size, to: Size) -> Int? {
  for place in from..to {
    line = job.lines[place]
    before = job.machine_at(place).position
    is_mixed = [(before.x, line.axes.x), (before.y, line.axes.y), (before.z, line.axes.z)].any(
      axis => axis is (some(start), some(step)) and not start.can_add(step)
    )
    if line.is_move and line.after.distance == :incremental and is_mixed { return line.number }
  }

  none
}

// For each option, the first of the lines after which it would allow a cut.
fn suggestions(lines: [Line], rules: Rules) -> List<Suggestion> {
  Remedy.all.filter_map(remedy => {
    helped = try lines.first_where(line => rules.is_helped_by(remedy, line.after))
    Suggestion { line: helped.number, remedy }
  })
}
