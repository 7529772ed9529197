// Decides where the tool may be lifted out of its cut, so that a section can end there.
import ./clearance { Clearance, can_resume, is_lowered, is_rounded_up, obstacle }
import ./machine { Machine }
import ./number { Number, Positive }

// What the user allows.
pub data Lifting {
  feed: Positive,
  no_lift: List<u32> = [],  // the tools that can't come straight up
}

// For asking whether --lift would help, which doesn't depend on its feed.
pub const at_any_feed = Lifting { feed: Number { value: 1, has_point: true } }

// Tool numbers with commas between them.
pub data ToolList { tools: List<u32> }

pub ToolList is Shown {
  fn text(self) -> Text { @tools.map(tool => "{tool}").join(",") }
}

pub ToolList is FromText {
  misfit = "must be tool numbers with commas between them, such as 5,12"

  fn read(text: Str) -> ToolList? {
    var tools = List<u32>()
    for digits in text.split(',') { tools.push(try u32.of(try digits.parse_digits(10))) }
    ToolList { tools }
  }
}

// The tool goes straight up to `height`, and the next section brings it back down at `feed`.
pub data Lift { height: Number, feed: Positive }

// What a lift needs, as NOTES.md lists it.
pub spec fn may_lift(
  state: Machine,
  clearance: Clearance,
  uses_lengths: Bool,
  no_lift: [u32],
) -> Bool {
  is_lowered(state, clearance)
    and can_resume(state, uses_lengths)
    and state.spin is :forward | :backward
    and not (state.speed is some(speed) and speed.value == 0)
    and state.feed is not none
    and (no_lift.is_empty() or state.tool is not none)
    and every tool in no_lift { state.tool != tool }
}

// Returns none unless a lift may follow the line that left the machine in this state.
pub fn Lifting.lift_from(self, state: Machine, clearance: Clearance, uses_lengths: Bool) -> Lift? {
  claim if result is some(lift) {
    may_lift(state, clearance, uses_lengths, @no_lift)
      and lift.feed == @feed
      and state.units is some(units)
      and is_rounded_up(lift.height, units, clearance)
  }

  claim if result is none and may_lift(state, clearance, uses_lengths, @no_lift) {
    state.units is some(units) and clearance.height_in(units) is none
  }

  if clearance.level_of(state) != :lowered or obstacle(state, uses_lengths) is not none {
    return none
  }

  if @hindrance(state) is not none { return none }
  Lift { height: try clearance.height_in(try state.units), feed: @feed }
}

// Why a tool that's down can't be lifted, at a place that has all else that a cut needs.
pub table Hindrance | message: Str {
  still_spindle     | "the spindle isn't running"
  no_feed           | "the job hasn't stated a feed"
  listed_tool       | "the tool is in --no-lift"
  unknown_tool      | "the job hasn't loaded a tool, so it may be one in --no-lift"
}

pub fn Lifting.hindrance(self, state: Machine) -> Hindrance? {
  if not state.is_spindle_running() { return :still_spindle }
  if state.feed is none { return :no_feed }
  if not @forbids(state.tool) { return none }
  if state.tool is none { :unknown_tool } else { :listed_tool }
}

// Until the job loads a tool, the one in the spindle could be any of those listed.
pub fn Lifting.forbids(self, tool: u32?) -> Bool {
  if tool is some(number) { @no_lift.has(number) } else { not @no_lift.is_empty() }
}
