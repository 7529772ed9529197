import ./block { WorkOffset }
import ./helpers { five_mm, five_mm_in_whole_units }
import ./model { Habits, Mill }

// The lines follow a first one that leaves the tool at the clearance height.
fn warnings_for(lines: Str) -> List<Warning> {
  source = "G21 G90 G0 X0 Y0 Z5. F9 / {lines}".replace(" / ", "\n")
  find(Job.read(source), five_mm)
}

fn once(concern: Concern, first_line: Int) -> List<Warning> {
  [Warning { concern, first_line, count: 1 }]
}

test "an ordinary job has no warnings" {
  expect warnings_for("X1. / G1 X1. Z6. / X2. Z-1. / X3.0001 / G91 X0.001 / Z7. / M30").is_empty()
}

test "a feed across the clearance height suggests that the height is too low" {
  expect warnings_for("{each("G1 X1.", "G1 Y1.", "G2 I1.", "G3 I1.")} / M30")
    == once(:feeds_while_clear, 2)
}

test "so does one that goes down to that height, or up to it at a slant" {
  expect warnings_for("{each("Z9. / G1 Z5.", "Z9. / G91 G1 Z-4.", "Z0. / G1 X1. Z5.")} / M30")
    == once(:feeds_while_clear, 3)
}

test "an absolute coordinate on an axis that wasn't known may go either way" {
  (earlier, feed) = each(
    ("G28 Z0", "Z9."),
    ("G28 X0", "X0 Z9."),
    ("G28 Y0", "Y0"),
    ("G90", "G54 Z9."),
    ("G43 H1 Z5.", "G43 H2 Z9."),
    ("G43 H1 G28 X0 / Z5.", "G43 H1 Z9."),
  )

  expect warnings_for("{earlier} / G1 {feed} / M30")
    == once(:feeds_while_clear, 3 + earlier.count("/"))
}

test "a G1 that's known to go straight up or nowhere gets no warning" {
  lines = each(
    "G1 X0. Y0. Z5.",
    "Z-1. / G1 Z5.",
    "G28 X0 Y0 / G1 Z6.",
    "G28 X0 Y0 / G91 G1 X0 Y0. Z1.",
    "G54 G43 H1 Z5. / G54 G43 H1 G1 Z6.",
  )

  expect warnings_for("{lines} / M30").is_empty()
}

test "a feed's height is judged as a cut's is, but its direction takes Z5 for Z5.0" {
  expect warnings_for("X1. Z9. / G1 {each("Z6", "X1 Z6000")} / M30") == once(:no_point, 3)

  job = Job.read("G21 G90 G0 Z9\nG1 Z6 F9 M30")
  expect find(job, five_mm_in_whole_units) == once(:feeds_while_clear, 2)
}

// What may share a line with a move, or come just before it, and changes what's known of its start.
table Prelude | words: Str {
  offset      | "G55"
  other       | "G56"
  length      | "G43 H1"
  no_length   | "G49"
  home_x      | "G91 G28 X0.\n"
  home_z      | "G91 G28 Z0.\n"
  new_tool    | "T1 M6\n"
}

table Kind | words: Str {
  rapid    | "G0"
  straight | "G1"
  arc      | "G2 I1."
}

// In steps of 5mm, so that moves often end where they began, or just at the clearance height.
type Coordinate = Int where -1 <= it <= 2

data DrawnMove { prelude: Prelude?, kind: Kind, is_incremental: Bool, to: [Coordinate?; 3] }

fn DrawnMove.lines(self) -> Text {
  var text = "{@prelude?.words else ""} {if @is_incremental { "G91" } else { "G90" }} {@kind.words}"
  for axis, letter in ["X", "Y", "Z"] {
    if @to[axis] is some(steps) { text += " {letter}{5 * steps}." }
  }

  text + "\n"
}

fn warned_feeds(job: Job) -> Size {
  find(job, five_mm).first_where(warning => warning.concern == :feeds_while_clear)?.count else 0
}

test "a feed that ends high enough for a cut is warned of, unless a model mill only rises by it" (
  moves: List<DrawnMove>,
) {
  var source = "G21 G90 G0 X0. Y0. Z5. F9.\n", count = 0
  var mill = Mill {
    habits: Habits {
      pauses_stop_spindle: false,
      home_cancels_length: each(false, true),
      counts_steps: false,
      loads_waiting_tool: false,
      changes_by_hand: false,
    },
  }

  mill.run(source)
  for move in moves {
    source += move.lines()
    mill.moves.clear()
    mill.run(move.lines())
    job = Job.read(source)
    last = job.lines[job.lines.size - 1]
    earlier_count = replace(edit count, warned_feeds(job))
    is_warned = count > earlier_count
    if move.kind == :rapid or not last.is_move or not five_mm.is_met_by(last.after) {
      expect not is_warned
    } else {
      made = mill.moves.last() else panic("the mill moved too")
      only_rises =
        made.arc.is_empty() and made.from[..2] == made.to[..2] and made.from[2] <= made.to[2]
      expect is_warned or only_rises
    }
  }
}

test "a controller might read a coordinate differently" {
  expect warnings_for("Z6 / M30") == once(:no_point, 2)
  expect warnings_for("G91 / X0.0004 / M30") == once(:fine_step, 3)
}

test "a job with no end may have been cut short" {
  expect warnings_for("Z6. / Z7.") == once(:no_end, 3)
}

test "a repeated warning is given once" {
  [warning] = warnings_for("Z6 / Z7 / X1 Y1 / M30") else panic("there's one warning")
  expect "{warning}".starts_with("line 2 and 2 more: a coordinate has no decimal point.")
}

test "a job in inches may take finer steps" {
  clearance = Clearance { height: 1, units: :inches }
  axis = each("X", "Y", "Z")
  expect find(Job.read("G20 G91 G0 {axis}0.0001 M30"), clearance).is_empty()
  expect find(Job.read("G20 G91 G0 {axis}0.00015 M30"), clearance) == once(:fine_step, 1)
}

table Action | words: Str    | is_move: Bool {
  stay       | "M8"          | false
  go_home    | "G28 Z0"      | false
  rapid      | "G90 G0 X1."  | true
  step       | "G91 G1 Z-1." | true
  circle     | "G90 G2 I1."  | true
}

test "one warning names the line that first has a second work offset, named or not" (
  lines: List<(WorkOffset?, Action)>,
) {
  var source = "G21 F9\n", first_lines = Map<WorkOffset, Int>()
  for index, (named, action) in lines {
    source += "{named.map(code => "G{code}") else ""} {action.words}\n"
    offset: WorkOffset? = named
      else if action.is_move and first_lines.is_empty() { 54 } else { none }
    if offset is some(code) and not first_lines.has(code) { first_lines[code] = index + 2 }
  }

  expected = first_lines.values().get(1).map(line => once(:second_offset, line)) else []
  expect find(Job.read("{source}M30"), five_mm) == expected
}
