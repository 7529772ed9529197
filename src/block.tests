import ./words

fn block_of(line: Str) -> Block { Block.of(words.split(line)) }

test "a block holds what its line asks for" {
  expect block_of("N5 G90 G55 G0 G43 H2 Z15. S900 M3 M8") == Block {
    distance: :absolute,
    work_offset: 55,
    motion: :rapid,
    tool_length: :offset(2),
    axes: Axes { z: Number.parse("15.") },
    speed: Number.parse("900"),
    spin: :forward,
    coolant: :flood,
  }

  expect block_of("T03 M06") == Block { tool: 3, changes_tool: true }
  expect block_of("G3 I1 J2") == Block { motion: :anticlockwise, describes_arc: true }
  expect block_of("(nothing)") == Block {}
}

test "a command outside the subset is unknown" {
  word = each("G18", "G41", "G53", "G54.1", "G81", "G92", "G93", "G-1", "M98", "A5", "D1", "K0")
  expect block_of("G0 X1 {word}") fails Invalid.unknown(_)
}

test "a line that could be read in two ways is refused" {
  line = each("X1 X2", "G0 G1", "G90 G91", "M3 M5", "G43 G49 H1", "G49 G43 H1", "I1 R2", "R2 J1")
  expect block_of(line) fails Invalid.conflict(_)
}

test "words that need each other have to come together" {
  expect block_of(each("G4", "P2", "G4 X2.")) fails Invalid.unpaired_dwell
  expect block_of(each("G43 Z5", "H1")) fails Invalid.unpaired_tool_length
  expect block_of("G4 P1 X2.") fails Invalid.dwell_with_move
  expect block_of("G28") fails Invalid.home_without_axis
}

test "values are checked as they come in" {
  expect block_of(each("F-1", "S-1", "G4 P-1")) fails Invalid.negative(_)
  expect block_of(each("T1.5", "T-1", "G43 H0.5", "N1.5")) fails Invalid.not_whole(_)
}

fn is_accepted(line: Str) -> Bool {
  _ = block_of(line) catch _ { return false }
  true
}

// A code is tried alone, and with each word that one might need.
fn accepted_codes(letter: Str) -> List<Int> {
  List
    .filled_by(300, code => code)
    .filter(code => ["", "P1", "H1", "Z0"].any(other => is_accepted("{letter}{code} {other}")))
}

test "exactly the codes that the README lists are accepted" {
  expect accepted_codes("G")
    == [0, 1, 2, 3, 4, 17, 20, 21, 28, 40, 43, 49, 54, 55, 56, 57, 58, 59, 80, 90, 91, 94]
  expect accepted_codes("M") == [0, 1, 2, 3, 4, 5, 6, 7, 8, 9, 30]
}
