// The lines that the user lists in --cut-after, and why one of them can't end a section.
import ./clearance { Clearance, Obstacle, obstacle }
import ./job { Job }
import ./lift { Lifting, at_any_feed }
import ./machine { Machine }

// Line numbers with commas between them.
pub data LineList { numbers: List<Int> }

pub LineList is Shown {
  fn text(self) -> Text { @numbers.map(number => "{number}").join(",") }
}

pub LineList is FromText {
  misfit = "must be line numbers, counted from 1, with commas between them, such as 120,4500"

  fn read(text: Str) -> LineList? {
    var numbers = List<Int>()
    for digits in text.split(',') { numbers.push(try Int.of(try digits.parse_digits(10))) }
    if numbers.has(0) { none } else { LineList { numbers } }
  }
}

pub data CannotEnd { line: Int, reason: Text }

pub CannotEnd is Shown {
  fn text(self) -> Text { "line {@line} can't end a section: {@reason}" }
}

// Fails for the lowest of the lines that allows neither a cut nor a lift after it.
pub fn check(job: Job, numbers: Set<Int>, clearance: Clearance, lifting: Lifting?) {
  claim if succeeds {
    every number in numbers {
      any place in 1..job.lines.size {
        state = job.lines[place - 1].after
        job.lines[place - 1].number == number
          and (clearance.allows_cut(state, job.uses_tool_lengths())
            or (lifting is some(allowed)
              and allowed.lift_from(state, clearance, job.uses_tool_lengths()) is not none))
      }
    }
  }

  uses_lengths = job.uses_tool_lengths()
  for line in numbers.keys().sorted() {
    place = job.place_after(line) catch e { fail CannotEnd { line, reason: e.message } }
    state = job.machine_at(place)
    if clearance.allows_cut(state, uses_lengths) { continue }
    if lifting is some(allowed) and allowed.lift_from(state, clearance, uses_lengths) is not none {
      continue
    }

    fail CannotEnd { line, reason: why_not(state, clearance, lifting, uses_lengths) }
  }
}

// Explains a state that allows neither a cut nor a lift.
fn why_not(state: Machine, clearance: Clearance, lifting: Lifting?, uses_lengths: Bool) -> Text {
  z = state.position.z else return "Z isn't known there"
  if clearance.is_met_by(state) {
    in_the_way = obstacle(state, uses_lengths) else panic("something prevents a cut")
    return "Z is high enough, but {in_the_way.message}"
  }

  if clearance.level_of(state) == :in_doubt {
    doubt = "Z{z} has no point, and may be below the clearance height of {clearance}"
    with_flag = Clearance { ..clearance, whole_units: true }
    if not with_flag.allows_cut(state, uses_lengths) { return doubt }
    return "{doubt}. If the controller reads Z5 as Z5.0, --whole-units allows a cut there."
  }

  too_low = "Z{z} is below the clearance height of {clearance}"
  if lifting is some(allowed) {
    cause = why_no_lift(state, clearance, allowed, uses_lengths)
    return "{too_low}, and there's no lift, since {cause}"
  }

  if at_any_feed.lift_from(state, clearance, uses_lengths) is none { return too_low }
  "{too_low}. If the tool can come straight up, --lift allows a cut there."
}

// Explains a state with the tool down. A change by hand is only the reason if there's no other.
fn why_no_lift(state: Machine, clearance: Clearance, lifting: Lifting, uses_lengths: Bool) -> Text {
  if obstacle(state, uses_lengths) is some(found) and found != :tool_in_doubt {
    return found.message
  }

  if lifting.hindrance(state) is some(found) { return found.message }
  if state.units is some(units) and clearance.height_in(units) is none {
    return "that height has too many digits"
  }

  Obstacle.tool_in_doubt.message
}
