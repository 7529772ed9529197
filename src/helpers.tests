// Helpers that the tests of several modules share.
import ./block { Block }
import ./machine { Machine }
import ./words

// Runs lines that are separated by " / ".
pub fn machine_after(lines: Str) -> Machine {
  var state = Machine {}
  for line in lines.split_text(" / ") { state = state.after(Block.of(words.split(line))) }
  state
}

// Two slots, with the tool raised between them. The second relies on the first one's G1 and feed.
pub const two_slots = """
  %
  O0042 (TWO SLOTS)
  G21 G90 G54
  T1 M6
  S2000 M3
  G0 X0. Y0.
  G43 H1 Z5. M8
  G1 Z-1. F120.
  X40. (FIRST SLOT, FROM LEFT TO RIGHT)
  Z5.
  Y20.
  Z-1. (SECOND SLOT, FROM RIGHT TO LEFT, AND THEN UP AND AWAY)
  X0.
  G0 Z25.
  M30
  %

  """
