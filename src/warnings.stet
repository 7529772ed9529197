// Things that don't block a conversion, but that may mean the job isn't what we took it for.
import ./block { Axes }
import ./clearance { Clearance, is_raised }
import ./job { Job, Line }
import ./machine { Machine }
import ./number { Number }

pub table Concern   | message: Str {
  feeds_while_clear | "a feed ends at or above the clearance height. If it cuts metal, that height is too low"
  no_point          | "a coordinate has no decimal point. Such a Z is only clear if it's clear as steps too, but a section's lowest Z takes Z5 for Z5.0"
  fine_step         | "an incremental move is finer than 0.001mm or 0.0001in. If the controller rounds it, an opening's position will be off"
  second_offset     | "the job names a second work offset. The clearance height must clear everything on the table under every work offset"
  no_end            | "the job stops without M2 or M30. Check that the file is complete"
}

pub data Warning { concern: Concern, first_line: Int, count: Size }

pub Warning is Shown {
  fn text(self) -> Text {
    others = if @count > 1 { " and {@count - 1} more" } else { "" }
    "line {@first_line}{others}: {@concern.message}."
  }
}

// The two ends of a G1 are under the same offsets, and the second is at or right above the first.
spec fn is_retract(from: Machine, to: Machine) -> Bool {
  to.motion == :straight
    and to.work_offset == from.work_offset
    and to.tool_length == from.tool_length
    and to.position.x?.value == from.position.x?.value
    and to.position.y?.value == from.position.y?.value
    and (from.position.z, to.position.z) is (some(low), some(high))
    and low.value <= high.value
}

// The line is a feed that may be cutting, and yet it ends high enough for a section to end there.
spec fn may_cut_while_raised(job: Job, index: Size, clearance: Clearance) -> Bool {
  line = job.lines.get(index) else return false
  line.is_move
    and line.after.motion is some(:straight | :clockwise | :anticlockwise)
    and is_raised(line.after, clearance)
    and not is_retract(job.machine_at(index), line.after)
}

// The warnings are in the order of their first lines. Those that share one are in Concern's order.
pub fn find(job: Job, clearance: Clearance) -> List<Warning> {
  // No section can end where a downward or sideways feed has just put the tool, without a warning.
  claim every index in 0..job.lines.size {
    if may_cut_while_raised(job, index, clearance) {
      any warning in result { warning.concern == :feeds_while_clear }
    }
  }

  var found = Map<Concern, Warning>()
  for index, line in job.lines {
    invariant every concern, warning in found { warning.concern == concern }
    invariant found.has(:feeds_while_clear)
      or every done in 0..index { not may_cut_while_raised(job, done, clearance) }

    if feeds_while_clear(job, index, clearance) { tally(edit found, :feeds_while_clear, line) }
    if lacks_point(line, clearance) { tally(edit found, :no_point, line) }
    if has_fine_step(line) { tally(edit found, :fine_step, line) }
  }

  // These two are about the whole job, so each names one line.
  if line_with_second_offset(job) is some(line) { tally(edit found, :second_offset, line) }
  if not job.has_end() and job.lines.last() is some(last) { tally(edit found, :no_end, last) }

  found.values().sorted_by(warning => warning.first_line)
}

fn tally(edit found: Map<Concern, Warning>, concern: Concern, line: Line) {
  found.get_or_insert(concern, Warning { concern, first_line: line.number, count: 0 }).count += 1
}

fn feeds_while_clear(job: Job, index: Size, clearance: Clearance) -> Bool {
  claim if may_cut_while_raised(job, index, clearance) { result }

  line = job.lines[index]
  line.is_move
    and line.after.motion != :rapid
    and clearance.is_met_by(line.after)
    and not only_rises(line, job.machine_at(index))
}

// Whether the move is a G1 that's known to go straight up, or nowhere.
fn only_rises(line: Line, before: Machine) -> Bool {
  zero = Number { value: 0, has_point: true }
  from = if line.after.distance == :incremental {
    Axes { x: zero, y: zero, z: zero }
  } else {
    before.position_under_offsets_of(line.after)
  }

  to = line.axes
  line.after.motion == :straight
    and (to.x is none or to.x?.value == from.x?.value)
    and (to.y is none or to.y?.value == from.y?.value)
    and (to.z is none or ((from.z, to.z) is (some(low), some(high)) and low.value <= high.value))
}

fn lacks_point(line: Line, clearance: Clearance) -> Bool {
  not clearance.whole_units and any_coordinate(line, at => not at.has_point and at.value != 0)
}

fn has_fine_step(line: Line) -> Bool {
  line.after.distance == :incremental
    and line.after.units is some(units)
    and any_coordinate(line, step => step.value % units.step() != 0)
}

fn any_coordinate(line: Line, matches: fn(Number) -> Bool) -> Bool {
  [line.axes.x, line.axes.y, line.axes.z].any(axis => axis is some(number) and matches(number))
}

// A move that's made with no offset named yet counts as naming G54.
fn line_with_second_offset(job: Job) -> Line? {
  first = try job.lines.first_where(line => line.is_move or line.after.work_offset is not none)
  first_offset = first.after.work_offset else 54
  job.lines.first_where(line => line.after.work_offset is some(named) and named != first_offset)
}
