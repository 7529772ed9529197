// Reads the finished sections back, each on a freshly reset machine, and compares them with the
// job. This runs on every conversion, and covers the step from an opening's blocks to its text.
import ./clearance { Clearance }
import ./job { Job, Line }
import ./sections { Section }

pub fn passes(job: Job, sections: [Section], clearance: Clearance) -> Bool {
  var place = 0
  for section in sections {
    if section.from != place or not replays(job, section, clearance) { return false }
    place = section.to
  }

  place == job.lines.size
}

fn replays(job: Job, section: Section, clearance: Clearance) -> Bool {
  replay = Job.read(section.bytes) catch _ { return false }

  // The job's own lines come after the title and the opening.
  from = 1 + section.opening.count("\n")
  to = from + section.to - section.from
  if to > replay.lines.size { return false }

  // The same lines, run from the same state, make the same moves at the same feeds.
  replay.machine_at(from) == job.machine_at(section.from)
    and replay.text_between(from, to) == job.text_between(section.from, section.to)
    and opens_safely(replay, from, clearance)
    and replay.lines[to..].all(line => stays_put(line))
    and replay.has_end()
}

// G28 isn't counted as a move, but it does name axes.
fn stays_put(line: Line) -> Bool { not line.is_move and line.axes.is_empty() }

// Every move before `end` is a rapid to a clear height, and a sideways one starts from one too.
fn opens_safely(replay: Job, end: Size, clearance: Clearance) -> Bool {
  for place, line in replay.lines[..end] {
    is_vertical = line.axes.x is none and line.axes.y is none
    is_safe_move = line.is_move
      and line.after.motion == :rapid
      and clearance.is_met_by(line.after)
      and (is_vertical or clearance.is_met_by(replay.machine_at(place)))
    if not stays_put(line) and not is_safe_move { return false }
  }

  true
}
