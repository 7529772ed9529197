// Decides whether a section may end after a line. If it may not, says why, and which option would
// allow it.
import ./clearance { Clearance, is_lowered, is_raised, is_rounded_up }
import ./job { Job }
import ./lift { Lift, Lifting }
import ./machine { Machine }
import ./number { Number }
import ./settings { Settings }

// All that the decision depends on, besides the state that the line leaves.
pub data Rules {
  clearance: Clearance,
  lifting: Lifting?,

  // The job has a G43 somewhere, so its Z is only the height of the tool's tip while one is in
  // effect.
  uses_lengths: Bool,
}

pub fn Rules.of(job: Job, settings: Settings) -> Rules {
  Rules {
    clearance: settings.clearance,
    lifting: settings.lifting,
    uses_lengths: job.uses_tool_lengths(),
  }
}

pub type Verdict =
  | allowed(Lift?)  // with no lift if the tool is already clear
  | refused(Reason)

pub type Reason =
  | unknown_z
  | doubtful_z(Number)
  | too_low(Number)            // and --lift wasn't given
  | no_lift(Number, Obstacle)  // though --lift was given
  | blocked(Obstacle)          // though Z is high enough

pub fn Reason.message(self, clearance: Clearance) -> Text {
  below = "below the clearance height of {clearance}"
  match self {
    :unknown_z => "Z isn't known there"
    :doubtful_z(z) => "Z{z} has no point, and may be {below}"
    :too_low(z) => "Z{z} is {below}"
    :no_lift(z, obstacle) => "Z{z} is {below}, and there's no lift, since {obstacle.message}"
    :blocked(obstacle) => "Z is high enough, but {obstacle.message}"
  }
}

// What prevents a cut or a lift, apart from the tool's height. They're looked for in this
// order.
pub table Obstacle | message: Str {
  ended            | "the program has ended"
  unknown_xy       | "X or Y isn't known"
  spin_in_doubt    | "the spindle hasn't had M3, M4 or M5 since a pause or a tool change"
  length_in_doubt  | "G43 hasn't been stated since a tool change or G28"
  no_length        | "G43 isn't in effect, so Z isn't the height of the tool's tip"
  arc_mode         | "G2 or G3 is in effect, and can't be restated without a move"
  still_spindle    | "the spindle isn't running"
  no_feed          | "the job hasn't stated a feed"
  listed_tool      | "the tool is in --no-lift"
  unknown_tool     | "the job hasn't loaded a tool, so it may be one in --no-lift"
  long_height      | "that height has too many digits"
  tool_in_doubt    | "the tool may have been changed by hand"
}

// What a cut needs besides its height, as README.md and NOTES.md give it.
pub spec fn can_resume(state: Machine, uses_lengths: Bool) -> Bool {
  state.position.x is not none
    and state.position.y is not none
    and state.motion is not some(:clockwise | :anticlockwise)
    and not state.is_spin_in_doubt
    and not state.is_length_in_doubt
    and not state.is_tool_in_doubt
    and (state.tool_length is some(:offset(1..)) or not uses_lengths)
    and not state.has_ended
}

// What a lift needs, as README.md and NOTES.md give it.
pub spec fn may_lift(
  state: Machine,
  clearance: Clearance,
  uses_lengths: Bool,
  no_lift: [u32],
) -> Bool {
  is_lowered(state, clearance)
    and can_resume(state, uses_lengths)
    and state.spin is :forward | :backward
    and not (state.speed is some(speed) and speed.value == 0)
    and state.feed is not none
    and (no_lift.is_empty() or state.tool is not none)
    and every tool in no_lift { state.tool != tool }
}

// Whether a section may end after the line that left the machine in this state.
pub fn Rules.verdict(self, state: Machine) -> Verdict {
  claim (result is :allowed(none))
    == (is_raised(state, @clearance) and can_resume(state, @uses_lengths))

  claim if result is :allowed(some(lift)) {
    @lifting is some(lifting)
      and may_lift(state, @clearance, @uses_lengths, lifting.no_lift)
      and lift.feed == lifting.feed
      and state.units is some(units)
      and is_rounded_up(lift.height, units, @clearance)
  }

  // A lift that has all that it needs is only refused if its height can't be written.
  claim if result is not :allowed(some(_))
      and @lifting is some(lifting)
      and may_lift(state, @clearance, @uses_lengths, lifting.no_lift) {
    state.units is some(units) and @clearance.height_in(units) is none
  }

  match @clearance.level_of(state) {
    :unknown => :refused(:unknown_z)
    :in_doubt(z) => :refused(:doubtful_z(z))
    :raised => @verdict_when_raised(state)
    :lowered(z) => @verdict_when_lowered(state, z)
  }
}

fn Rules.verdict_when_raised(self, state: Machine) -> Verdict {
  if @obstacle_to_opening(state) is some(found) { return :refused(:blocked(found)) }
  if state.is_tool_in_doubt { return :refused(:blocked(:tool_in_doubt)) }
  :allowed(none)
}

fn Rules.verdict_when_lowered(self, state: Machine, z: Number) -> Verdict {
  lifting = @lifting else return :refused(:too_low(z))
  obstacle = @obstacle_to_opening(state) else obstacle_to_lift(state, lifting)
  if obstacle is some(found) { return :refused(:no_lift(z, found)) }
  units = state.units else panic("a height that's known has units")
  height = @clearance.height_in(units) else return :refused(:no_lift(z, :long_height))
  if state.is_tool_in_doubt { return :refused(:no_lift(z, :tool_in_doubt)) }
  :allowed(Lift { height, feed: lifting.feed })
}

// Why the next section's opening couldn't restate this state.
fn Rules.obstacle_to_opening(self, state: Machine) -> Obstacle? {
  if state.has_ended { return :ended }
  if state.position.x is none or state.position.y is none { return :unknown_xy }
  if state.is_spin_in_doubt { return :spin_in_doubt }
  if state.is_length_in_doubt { return :length_in_doubt }
  if @uses_lengths and not state.has_tool_length() { return :no_length }
  if state.motion is some(motion) and motion.is_arc { return :arc_mode }
  none
}

fn obstacle_to_lift(state: Machine, lifting: Lifting) -> Obstacle? {
  if not state.is_spindle_running() { return :still_spindle }
  if state.feed is none { return :no_feed }
  if not lifting.forbids(state.tool) { return none }
  if state.tool is none { :unknown_tool } else { :listed_tool }
}

// An option that a refusal may suggest, and what has to be true for it to be safe.
pub table Remedy | option: Str     | condition: Str {
  whole_units    | "--whole-units" | "the controller reads Z5 as Z5.0"
  lift           | "--lift"        | "the tool can come straight up"
}

// `location` is "there", or such as "after line 7".
pub fn Remedy.advice(self, location: Str) -> Text {
  "If {@condition}, {@option} allows a cut {location}."
}

// Whether --lift would help doesn't depend on its feed.
const at_any_feed = Lifting { feed: Number { value: 1, has_point: true } }

// Whether adding the option would let a section end in this state, which these rules refuse.
pub fn Rules.is_helped_by(self, remedy: Remedy, state: Machine) -> Bool {
  match remedy {
    :whole_units => {
      clearance = Clearance { ..@clearance, whole_units: true }
      Rules { ..self, clearance, lifting: none }.verdict(state) is :allowed(none)
    }
    :lift => @lifting is none
      and Rules { ..self, lifting: at_any_feed }.verdict(state) is :allowed(some(_))
  }
}
