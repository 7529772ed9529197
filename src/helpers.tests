// Helpers that the tests of several modules share.
import ./block { Block }
import ./machine { Machine }
import ./words

// Runs lines that are separated by " / ".
pub fn machine_after(lines: Str) -> Machine {
  var state = Machine {}
  for line in lines.split_text(" / ") { state = state.after(Block.of(words.split(line))) }
  state
}
