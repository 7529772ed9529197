// Reads the finished sections back, each on a freshly reset machine, and compares them with the
// job. This runs on every conversion, and covers the step from an opening's blocks to its text.
import ./block { Axes }
import ./clearance { Clearance }
import ./job { Job, Line }
import ./layout { Section }
import ./machine { Machine }
import ./settings { Settings }

pub fn passes(job: Job, sections: [Section], settings: Settings) -> Bool {
  homes_z = job.sends_z_home()
  var place = 0
  for section in sections {
    if section.from != place or not replays(job, section, settings, homes_z) { return false }
    place = section.to
  }

  place == job.lines.size
}

fn replays(job: Job, section: Section, settings: Settings, homes_z: Bool) -> Bool {
  replay = Job.read(section.bytes) catch _ { return false }

  // The job's own lines come after the title and the opening.
  from = 1 + section.opening.count("\n")
  to = from + section.to - section.from
  if to > replay.lines.size { return false }

  // The same lines, run from the same state, make the same moves at the same feeds.
  replay.machine_at(from) == job.machine_at(section.from)
    and replay.text_between(from, to) == job.text_between(section.from, section.to)
    and opens_safely(replay, from, settings)
    and homes_as_needed(replay.lines[..from], homes_z)
    and closes_safely(replay, to, settings)
    and (section.to == job.lines.size
      or settings.clearance.is_met_by(replay.machine_at(replay.lines.size)))
    and replay.has_end()
}

// G28 isn't counted as a move, but it does name axes.
fn stays_put(line: Line) -> Bool { not line.is_move and line.axes.is_empty() }

fn is_vertical(line: Line) -> Bool { line.axes.x is none and line.axes.y is none }

fn is_rapid_to_clear(line: Line, clearance: Clearance) -> Bool {
  line.is_move and line.after.motion == :rapid and clearance.is_met_by(line.after)
}

// Every move before `end` is a trip straight up to home, a rapid to a clear height, or a lift's way
// down. A sideways one starts from a clear height too.
fn opens_safely(replay: Job, end: Size, settings: Settings) -> Bool {
  for place, line in replay.lines[..end] {
    before = replay.machine_at(place)
    is_safe_move = is_rapid_to_clear(line, settings.clearance)
      and (is_vertical(line) or settings.clearance.is_met_by(before))
    is_straight_home =
      line.goes_home and line.after.distance == :incremental and line.axes.is_only_z_zero()
    if stays_put(line) or is_safe_move or is_straight_home { continue }
    if not is_way_down(before, line.after, replay.machine_at(end), settings) { return false }
  }

  true
}

// A feed straight down from a clear height to where the job resumes, with its tool already turning.
fn is_way_down(before: Machine, after: Machine, resumed: Machine, settings: Settings) -> Bool {
  lifting = settings.lifting else return false
  position = Axes { ..resumed.position, z: before.position.z }
  settings.clearance.is_met_by(before)
    and before.is_spindle_running()
    and before == Machine { ..after, position, motion: before.motion, feed: before.feed }
    and after == Machine { ..resumed, distance: :absolute, motion: :straight, feed: lifting.feed }
}

// The only move from `start` on is a lift: a rapid straight up, of a turning tool that may be
// lifted.
fn closes_safely(replay: Job, start: Size, settings: Settings) -> Bool {
  before = replay.machine_at(start)
  closing = replay.lines[start..]
  has_lift = closing.first() is some(line)
    and settings.lifting is some(lifting)
    and not lifting.forbids(before.tool)
    and settings.clearance.level_of(before) is :lowered(_)
    and is_rapid_to_clear(line, settings.clearance)
    and is_vertical(line)
    and line.after.is_spindle_running()
  closing[if has_lift { 1 } else { 0 }..].all(line => stays_put(line))
}

// In a job that sends Z home, a trip there is the last move before each tool change. There are no
// other trips.
fn homes_as_needed(opening: [Line], homes_z: Bool) -> Bool {
  var is_home = false
  for line in opening {
    if not stays_put(line) { is_home = line.goes_home }
    if line.changes_tool and is_home != homes_z { return false }
  }

  opening.count(line => line.goes_home) == opening.count(line => homes_z and line.changes_tool)
}
