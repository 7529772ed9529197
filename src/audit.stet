// Reads the finished sections back, each on a freshly reset machine, and compares them with the
// job. This runs on every conversion, and covers the step from an opening's blocks to its text.
import ./clearance { Clearance }
import ./job { Job, Line }
import ./sections { Section }

pub fn passes(job: Job, sections: [Section], clearance: Clearance) -> Bool {
  homes_z = job.sends_z_home()
  var place = 0
  for section in sections {
    if section.from != place or not replays(job, section, clearance, homes_z) { return false }
    place = section.to
  }

  place == job.lines.size
}

fn replays(job: Job, section: Section, clearance: Clearance, homes_z: Bool) -> Bool {
  replay = Job.read(section.bytes) catch _ { return false }

  // The job's own lines come after the title and the opening.
  from = 1 + section.opening.count("\n")
  to = from + section.to - section.from
  if to > replay.lines.size { return false }

  // The same lines, run from the same state, make the same moves at the same feeds.
  replay.machine_at(from) == job.machine_at(section.from)
    and replay.text_between(from, to) == job.text_between(section.from, section.to)
    and opens_safely(replay, from, clearance)
    and homes_as_needed(replay.lines[..from], homes_z)
    and replay.lines[to..].all(line => stays_put(line))
    and replay.has_end()
}

// G28 isn't counted as a move, but it does name axes.
fn stays_put(line: Line) -> Bool { not line.is_move and line.axes.is_empty() }

// Every move before `end` is a trip straight up to home, or a rapid to a clear height. A sideways
// one starts from such a height too.
fn opens_safely(replay: Job, end: Size, clearance: Clearance) -> Bool {
  for place, line in replay.lines[..end] {
    is_vertical = line.axes.x is none and line.axes.y is none
    is_safe_move = line.is_move
      and line.after.motion == :rapid
      and clearance.is_met_by(line.after)
      and (is_vertical or clearance.is_met_by(replay.machine_at(place)))
    is_straight_home =
      line.goes_home and line.after.distance == :incremental and line.axes.is_only_z_zero()
    if not stays_put(line) and not is_safe_move and not is_straight_home { return false }
  }

  true
}

// In a job that sends Z home, a trip there is the last move before each tool change. There are no
// other trips.
fn homes_as_needed(opening: [Line], homes_z: Bool) -> Bool {
  var is_home = false
  for line in opening {
    if not stays_put(line) { is_home = line.goes_home }
    if line.changes_tool and is_home != homes_z { return false }
  }

  opening.count(line => line.goes_home) == opening.count(line => homes_z and line.changes_tool)
}
