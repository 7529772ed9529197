// What a job has told the machine so far, which is all that its later lines can inherit.
import ./block { Axes, Basics, Block, Distance, Motion, Spin, ToolLength, Units, WorkOffset }
import ./number { Number }

// A setting is none until the job states it. Nothing is assumed about the controller's defaults.
pub data Machine {
  basics: Basics = Basics {},
  units: Units? = none,
  distance: Distance? = none,
  work_offset: WorkOffset? = none,
  tool_length: ToolLength? = none,
  motion: Motion? = none,

  // In work coordinates. An axis is none whenever the job doesn't tell us where it is.
  position: Axes = Axes {},
  feed: Number? = none,
  speed: Number? = none,
  tool: u32? = none,       // in the spindle
  next_tool: u32? = none,  // chosen by T, and waiting for M6
  spin: Spin = :stopped,
  mist: Bool = false,
  flood: Bool = false,

  // Controllers disagree on whether a tool change or a pause stops the spindle, and on whether a
  // tool change or a trip home cancels G43. The doubt lasts until the job states the setting again.
  is_spin_in_doubt: Bool = false,
  is_length_in_doubt: Bool = false,

  // The waiting tool may have been fitted by hand at an M0. That doubt lasts until the next M6.
  is_tool_in_doubt: Bool = false,
  has_ended: Bool = false,
}

// H0 is always a length of zero, so G43 H0 is another way to write G49.
pub fn Machine.has_tool_length(self) -> Bool { @tool_length is some(:offset(h)) and h != 0 }

pub fn Machine.has_other_tool_waiting(self) -> Bool {
  (@tool, @next_tool) is (some(loaded), some(waiting)) and loaded != waiting
}

// With no S at all, the speed may have been set by hand.
pub fn Machine.is_spindle_running(self) -> Bool { @spin != :stopped and @speed?.value != 0 }

// True of a fresh machine, and so of every state that a job reaches.
pub fn Machine.is_coherent(self) -> Bool {
  can_move = @units is not none and @distance is not none and @motion is not none
  (@position.is_empty() or can_move)
    and (not @is_spin_in_doubt or @spin != :stopped)
    and (not @is_length_in_doubt or @has_tool_length())
}

// Why a block can't be followed, given the ones before it.
pub table Untrackable | message: Str {
  no_units            | "a move or a feed rate comes before G20 or G21 has set the units"
  units_changed       | "the units change partway through the job"
  no_distance         | "a move comes before G90 or G91"
  no_motion           | "a move comes before G0, G1, G2 or G3"
  no_feed             | "a cutting move needs a feed rate above zero"
  no_tool             | "M6 needs a T word, on its line or since the last tool change"
  two_tools           | "M6 shares its line with a T, but another tool is waiting, which some changers would load"
  arc_without_center  | "an arc needs I and J, or R"
  center_without_arc  | "I, J and R are only for G2 and G3"
  too_far             | "the position has more than 9 digits before its point"
}

// The state is the one that the block leaves a machine in.
pub spec fn Machine.follows(self, before: Machine, block: Block) -> Bool {
  opaque
  @settings_follow(before, block)
    and @has_tool_on_any_changer(before, block)
    and @doubts_follow(before, block)
    and @position_follows(before, block)
}

// A setting is what the block states, or else what it was.
spec fn Machine.settings_follow(self, before: Machine, block: Block) -> Bool {
  ends = block.stop == :end
  is_dry = ends or block.coolant == :off
  chosen = block.tool else before.next_tool
  @basics.xy_plane == (block.basics.xy_plane or before.basics.xy_plane)
    and @basics.no_compensation == (block.basics.no_compensation or before.basics.no_compensation)
    and @basics.no_cycle == (block.basics.no_cycle or before.basics.no_cycle)
    and @basics.feed_per_minute == (block.basics.feed_per_minute or before.basics.feed_per_minute)
    and @units == (block.units else before.units)
    and (before.units is none or @units == before.units)
    and @distance == (block.distance else before.distance)
    and @work_offset == (block.work_offset else before.work_offset)
    and @tool_length == (block.tool_length else before.tool_length)
    and @motion == (block.motion else before.motion)
    and @feed == (block.feed else before.feed)
    and @speed == (block.speed else before.speed)
    and @tool == (if block.changes_tool { chosen } else { before.tool })
    and @next_tool == (if block.changes_tool { none } else { chosen })
    and @spin == (if ends { Spin.stopped } else { block.spin else before.spin })
    and @mist == (not is_dry and (before.mist or block.coolant == :mist))
    and @flood == (not is_dry and (before.flood or block.coolant == :flood))
    and @has_ended == (before.has_ended or ends)
}

// Some changers load the tool that's named beside M6, and others the one that was waiting.
spec fn Machine.has_tool_on_any_changer(self, before: Machine, block: Block) -> Bool {
  if not block.changes_tool { return true }
  @tool == (block.tool else before.next_tool) and @tool == (before.next_tool else block.tool)
}

spec fn Machine.doubts_follow(self, before: Machine, block: Block) -> Bool {
  may_have_stopped = block.stop is some(:pause | :optional_pause)
    or (block.spin is none and (block.changes_tool or before.is_spin_in_doubt))
  may_have_canceled = block.goes_home
    or (block.tool_length is none and (block.changes_tool or before.is_length_in_doubt))
  may_have_swapped = block.stop == :pause
    and (@tool, @next_tool) is (some(loaded), some(waiting))
    and loaded != waiting
  @is_spin_in_doubt == (@spin != :stopped and may_have_stopped)
    and @is_length_in_doubt == (@has_tool_length() and may_have_canceled)
    and @is_tool_in_doubt
      == (may_have_swapped or (before.is_tool_in_doubt and not block.changes_tool))
}

spec fn Machine.position_follows(self, before: Machine, block: Block) -> Bool {
  has_same_length = @tool_length == before.tool_length
    and not (before.is_length_in_doubt and block.tool_length is not none)
  from = if @work_offset == before.work_offset { before.position } else { Axes {} }
  @axis_follows(@position.x, from.x, block.axes.x, block)
    and @axis_follows(@position.y, from.y, block.axes.y, block)
    and @axis_follows(@position.z, if has_same_length { from.z } else { none }, block.axes.z, block)
}

// `word` is what the block gives for this axis.
spec fn Machine.axis_follows(
  self,
  to: Number?,
  from: Number?,
  word: Number?,
  block: Block,
) -> Bool {
  if block.changes_tool { return to is none }
  given = word else return to == from
  if block.goes_home { return to is none }
  if @distance == :absolute { return to == given }
  start = from else return to is none
  total_with = with_point(start) + with_point(given)
  total_without = without_point(start) + without_point(given)
  @distance == :incremental and match to {
    some(end) => with_point(end) == total_with and without_point(end) == total_without
    none => total_with != 0 and total_without != 0
  }
}

// We don't know how long a controller takes a number with no point to be. So a position is only
// right on every controller if the numbers with a point and those without add up separately.
spec fn with_point(number: Number) -> Int {
  if number.has_point { number.value.units } else { 0 }
}

spec fn without_point(number: Number) -> Int {
  if number.has_point { 0 } else { number.value.units }
}

// Carries out a block's words in the order that a controller does, whatever their order on the
// line.
pub fn Machine.after(self, block: Block) -> Machine {
  claim if succeeds and @is_coherent() { result.is_coherent() and result.follows(self, block) }

  // No move is accepted that would rely on the controller's defaults.
  claim if succeeds and block.is_move() {
    result.units is not none
      and result.distance is not none
      and result.motion is some(motion)
      and (motion == :rapid or (result.feed is some(feed) and feed.value > 0))
  }

  // A height is never carried over a tool change, a trip home or a new work offset.
  claim if succeeds and result.position.z is some(z) {
    not block.changes_tool
      and not (block.goes_home and block.axes.z is not none)
      and (result.work_offset == @work_offset or block.axes.z == z)
  }

  var next = self
  next.set_modes(block)
  next.set_tool(block)
  next.set_offsets(block)
  next.set_spindle_and_coolant(block)
  next.move(block)
  next.stop(block)
  next
}

fn Machine.set_modes(edit self, block: Block) {
  if @units is not none and block.units is not none and @units != block.units {
    fail Untrackable.units_changed
  }

  @basics.xy_plane = @basics.xy_plane or block.basics.xy_plane
  @basics.no_compensation = @basics.no_compensation or block.basics.no_compensation
  @basics.no_cycle = @basics.no_cycle or block.basics.no_cycle
  @basics.feed_per_minute = @basics.feed_per_minute or block.basics.feed_per_minute
  @units = block.units else @units
  @distance = block.distance else @distance
  @motion = block.motion else @motion
  @feed = block.feed else @feed
  if @feed is not none and @units is none { fail Untrackable.no_units }
}

fn Machine.set_tool(edit self, block: Block) {
  if block.changes_tool
      and (block.tool, @next_tool) is (some(named), some(waiting))
      and named != waiting {
    fail Untrackable.two_tools
  }

  @next_tool = block.tool else @next_tool
  if not block.changes_tool { return }
  if @next_tool is none { fail Untrackable.no_tool }
  @tool = @next_tool.take()
  @is_tool_in_doubt = false
  @doubt_spin()
  @doubt_length()
}

fn Machine.set_offsets(edit self, block: Block) {
  if block.work_offset is none and block.tool_length is none { return }
  before = self
  @work_offset = block.work_offset else @work_offset
  if block.tool_length is not none {
    @tool_length = block.tool_length
    @is_length_in_doubt = false
  }

  @position = before.position_under_offsets_of(self)
}

// What's still known of this position once a line has stated the offsets that `next` has. A new
// offset leaves the tool where it is, but changes its coordinates by an unknown amount. So may a
// G43 that was in doubt, when it's restated.
pub fn Machine.position_under_offsets_of(self, next: Machine) -> Axes {
  if next.work_offset != @work_offset { return Axes {} }
  is_restated = @is_length_in_doubt and not next.is_length_in_doubt
  if next.tool_length != @tool_length or is_restated { return Axes { ..@position, z: none } }
  @position
}

fn Machine.set_spindle_and_coolant(edit self, block: Block) {
  @speed = block.speed else @speed
  if block.spin is some(spin) {
    @spin = spin
    @is_spin_in_doubt = false
  }

  match block.coolant {
    none => {}
    some(:mist) => @mist = true
    some(:flood) => @flood = true
    some(:off) => @stop_coolant()
  }
}

fn Machine.move(edit self, block: Block) {
  if block.goes_home {
    if block.describes_arc { fail Untrackable.center_without_arc }
    if block.axes.x is not none { @position.x = none }
    if block.axes.y is not none { @position.y = none }
    if block.axes.z is not none { @position.z = none }
    @doubt_length()
  } else if block.is_move() {
    if @units is none { fail Untrackable.no_units }
    distance = @distance else fail Untrackable.no_distance
    motion = @motion else fail Untrackable.no_motion
    if motion.is_arc and not block.describes_arc { fail Untrackable.arc_without_center }
    if block.describes_arc and not motion.is_arc { fail Untrackable.center_without_arc }
    if motion != :rapid and not (@feed is some(feed) and feed.value > 0) {
      fail Untrackable.no_feed
    }

    @position = Axes {
      x: moved(@position.x, block.axes.x, distance),
      y: moved(@position.y, block.axes.y, distance),
      z: moved(@position.z, block.axes.z, distance),
    }
  }

  // A tool change moves the machine, and some controllers make it after the line's own move.
  if block.changes_tool { @position = Axes {} }
}

fn moved(from: Number?, word: Number?, distance: Distance) -> Number? {
  given = word else return from
  if distance == :absolute { return given }
  start = try from
  if not start.can_add(given) { return none }
  end = start.plus(given) else fail Untrackable.too_far
  end
}

fn Machine.stop(edit self, block: Block) {
  match block.stop {
    none => {}
    some(:optional_pause) => @doubt_spin()
    some(:pause) => {
      @doubt_spin()
      if @has_other_tool_waiting() { @is_tool_in_doubt = true }
    }
    some(:end) => {
      @spin = :stopped
      @is_spin_in_doubt = false
      @stop_coolant()
      @has_ended = true
    }
  }
}

fn Machine.stop_coolant(edit self) {
  @mist = false
  @flood = false
}

fn Machine.doubt_spin(edit self) { @is_spin_in_doubt = @spin != :stopped }
fn Machine.doubt_length(edit self) { @is_length_in_doubt = @has_tool_length() }
