// The lines that bring a freshly reset machine to the state that a section inherits, and the one
// that lifts the tool out of that state at the end of the section before.
import ./block { Axes, Block, Motion }
import ./clearance { Clearance, is_lowered, is_rounded_up }
import ./job { Job }
import ./lift { Lift }
import ./machine { Machine }
import ./number { Number }
import ./rules { can_resume }

// What all of a job's openings have in common.
pub data Style {
  spin_up: Number? = none,      // the P of a G4 that waits for the spindle
  homes_z: Bool = false,        // before a tool change
  splits_change: Bool = false,  // into T and then M6, for a changer that loads the waiting tool
}

pub fn Style.of(job: Job, spin_up: Number?) -> Style {
  claim result.spin_up == spin_up
  claim result.homes_z
    == any line in job.lines { line.block.goes_home and line.block.axes.z is not none }
  claim result.splits_change
    == any line in job.lines { line.block.changes_tool and line.block.tool is none }

  Style {
    spin_up,
    homes_z: job.sends_z_home(),
    splits_change: job.lines.any(line => line.changes_tool and not line.names_tool),
  }
}

// G28 goes by way of the point that it names, so without G91 this would go down to Z0 first.
const z_home = Block {
  distance: :incremental,
  goes_home: true,
  axes: Axes { z: Number { value: 0, has_point: true } },
}

// The order matters. The tool is loaded while the spindle is still, and reaches its height before
// it moves sideways. Old controllers want their units on a line alone, and one M code to a line.
// The coolant is off and the spindle still after the last section, so neither is stopped here.
fn blocks(state: Machine, style: Style, lift: Lift?) -> [Block; 15] {
  height = lift?.height else state.position.z
  last_motion = if lift is none { Motion.rapid } else { Motion.straight }
  has_tool = state.tool is not none
  is_spinning = state.spin != :stopped

  // A changer that loads the waiting tool would take T1 M6 for the one that the last section left.
  is_split = style.splits_change or state.has_other_tool_waiting()
  [
    Block { units: state.units },
    Block { basics: state.basics },
    if has_tool and style.homes_z { z_home } else { Block {} },
    Block { distance: :absolute, work_offset: state.work_offset },
    Block { tool: if is_split { state.tool } else { none } },
    Block { tool: if is_split { none } else { state.tool }, changes_tool: has_tool },
    Block { motion: :rapid, tool_length: state.tool_length, axes: Axes { z: height } },
    Block { speed: state.speed, spin: if is_spinning { state.spin } else { none } },
    Block { dwell: if is_spinning { style.spin_up } else { none } },
    Block { axes: Axes { x: state.position.x, y: state.position.y } },
    Block { coolant: if state.mist { :mist } else { none } },
    Block { coolant: if state.flood { :flood } else { none } },
    Block { tool: state.next_tool },
    if lift is some(up) { way_down(state, up) } else { Block {} },
    Block {
      distance: if state.distance == :absolute { none } else { state.distance },
      motion: if state.motion == last_motion { none } else { state.motion },
      feed: state.feed,
    },
  ]
}

fn way_up(lift: Lift) -> Block {
  Block { distance: :absolute, motion: :rapid, axes: Axes { z: lift.height } }
}

fn way_down(state: Machine, lift: Lift) -> Block {
  Block { motion: :straight, axes: Axes { z: state.position.z }, feed: lift.feed }
}

// The way up is a rapid from below the clearance height to a clear one. It changes nothing else.
pub fn rises_clear(state: Machine, lift: Lift, clearance: Clearance) -> Bool {
  claim if state.is_coherent()
      and is_lowered(state, clearance)
      and state.units is some(units)
      and is_rounded_up(lift.height, units, clearance) {
    succeeds and result
  }

  raised = state.after(way_up(lift))
  position = Axes { ..state.position, z: lift.height }
  clearance.level_of(state) is :lowered(_)
    and clearance.is_met_by(raised)
    and raised == Machine { ..state, distance: :absolute, motion: :rapid, position }
}

// Wherever a cut is allowed, its opening takes a machine that knows nothing to exactly the state
// that the job had reached. Apart from G28, which `changes_tool_safely` covers, its only moves are
// rapids, to the job's height or the lift's and then across at it, and a lift's way down.
pub fn restores_state(state: Machine, style: Style, lift: Lift?) -> Bool {
  claim if state.is_coherent()
      and state.position.z is not none
      and can_resume(state, uses_lengths: false)
      and (lift is none or (state.is_spindle_running() and state.feed is not none)) {
    succeeds and result
  }

  height = lift?.height else state.position.z
  var fresh = Machine {}
  for block in blocks(state, style, lift) {
    before = fresh
    fresh = fresh.after(block)
    is_safe_rapid = fresh.motion == :rapid
      and fresh.position.z == height
      and (before.position.z == height or (block.axes.x is none and block.axes.y is none))
    is_way_down = lift is some(up) and feeds_back_down(before, fresh, state, up)
    if block.is_move() and not is_safe_rapid and not is_way_down { return false }
  }

  fresh == state
}

// The move starts right above the point that the tool was lifted from, and ends there. It's at the
// lift's feed, and the job's tool, offsets, spindle and coolant are in effect before it starts.
fn feeds_back_down(before: Machine, after: Machine, state: Machine, lift: Lift) -> Bool {
  above = Axes { ..state.position, z: lift.height }
  before.is_spindle_running()
    and before == Machine { ..after, position: above, motion: before.motion, feed: before.feed }
    and after == Machine { ..state, distance: :absolute, motion: :straight, feed: lift.feed }
}

// In a job that sends Z home, an opening only changes tools with Z at home. It goes there once for
// the change, and straight up. No other opening has a G28. In a job that has an M6 with no T, an
// opening's M6 has none either. Nor does it name one tool while the job has left another waiting.
pub fn changes_tool_safely(state: Machine, style: Style, lift: Lift?) -> Bool {
  claim result

  var is_home = false, trips = 0, changes = 0
  for block in blocks(state, style, lift) {
    if block.goes_home {
      if block.distance != :incremental or not block.axes.is_only_z_zero() { return false }
      trips += 1
    }

    if block.changes_tool {
      if style.homes_z and (not is_home or block.is_move()) { return false }
      if style.splits_change and block.tool is not none { return false }
      if (block.tool, state.next_tool) is (some(named), some(waiting)) and named != waiting {
        return false
      }

      changes += 1
    }

    is_home = block.goes_home or (is_home and not block.is_move())
  }

  changes <= 1 and trips == (if style.homes_z { changes } else { 0 })
}

pub fn way_up_text(lift: Lift, newline: Str) -> Text { spelled(way_up(lift)) + newline }

pub fn opening_text(state: Machine, style: Style, lift: Lift?, newline: Str) -> Text {
  opening_lines(state, style, lift).join(newline) + newline
}

fn opening_lines(state: Machine, style: Style, lift: Lift?) -> List<Text> {
  blocks(state, style, lift).map(block => spelled(block)).filter(line => not line.is_empty())
}

// Writes the words that an opening uses, which don't include arcs or stops.
fn spelled(block: Block) -> Text {
  var words = List<Text>()
  if block.units is some(units) { words.push(units.code) }
  if block.basics.xy_plane { words.push("G17") }
  if block.basics.no_compensation { words.push("G40") }
  if block.basics.no_cycle { words.push("G80") }
  if block.basics.feed_per_minute { words.push("G94") }
  if block.distance is some(distance) { words.push(distance.code) }
  if block.work_offset is some(code) { words.push("G{code}") }
  if block.motion is some(motion) { words.push(motion.code) }
  if block.goes_home { words.push("G28") }
  if block.tool_length is some(length) { words.push("{length}") }
  if block.axes.x is some(x) { words.push("X{x}") }
  if block.axes.y is some(y) { words.push("Y{y}") }
  if block.axes.z is some(z) { words.push("Z{z}") }
  if block.dwell is some(time) { words.push("G4 P{time}") }
  if block.feed is some(feed) { words.push("F{feed}") }
  if block.speed is some(speed) { words.push("S{speed}") }
  if block.tool is some(tool) { words.push("T{tool}") }
  if block.changes_tool { words.push("M6") }
  if block.spin is some(spin) { words.push(spin.code) }
  if block.coolant is some(coolant) { words.push(coolant.code) }
  words.join(" ")
}
