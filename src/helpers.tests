// Helpers that the tests of several modules share.
import ./block { Block }
import ./clearance { Clearance }
import ./lift { Lifting }
import ./machine { Machine }
import ./number { Number }
import ./words

// Runs lines that are separated by " / ".
pub fn machine_after(lines: Str) -> Machine {
  var state = Machine {}
  for line in lines.split_text(" / ") { state = state.after(Block.of(words.split(line))) }
  state
}

// Two slots, with the tool raised between them. The second relies on the first one's G1 and feed.
pub const two_slots = """
  %
  O0042 (TWO SLOTS)
  G21 G90 G54
  T1 M6
  S2000 M3
  G0 X0. Y0.
  G43 H1 Z5. M8
  G1 Z-1. F120.
  X40. (FIRST SLOT, FROM LEFT TO RIGHT)
  Z5.
  Y20.
  Z-1. (SECOND SLOT, FROM RIGHT TO LEFT, AND THEN UP AND AWAY)
  X0.
  G0 Z25.
  M30
  %

  """

pub const five_mm = Clearance { height: 5, units: :millimeters }
pub const five_mm_in_whole_units = Clearance { ..five_mm, whole_units: true }

pub const at_fifty = Lifting { feed: Number { value: 50, has_point: true } }

// Moves from side to side, 10 bytes at a time, and never rises.
pub fn zigzag(moves: Size) -> Text {
  List.filled_by(moves, i => "X{10 + i % 2 * 30}. Y{10 + i % 90}.\n").join("")
}

pub fn finishing_pass(moves: Size = 14) -> Text {
  "G21 G90\nT3 M6\nS8000 M3\nG0 X0. Y0. Z5.\nG1 Z-1. F100.\n{zigzag(moves)}G0 Z5.\nM30\n"
}
