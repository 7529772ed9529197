// A plain model of a real mill, and generated jobs to run on it. It calls none of the program's
// code. Unlike the program, it always knows where the spindle is, in the machine's own coordinates.

// The ways in which controllers, and the people who run them, disagree.
pub data Habits {
  pauses_stop_spindle: Bool,
  home_cancels_length: Bool,
  counts_steps: Bool,        // reads X10, which has no point, as 10 thousandths
  loads_waiting_tool: Bool,  // takes T2 and then M6 T3 to load tool 2
  changes_by_hand: Bool,     // swaps the loaded tool for the waiting one at M0
}

// Lengths are in these steps, so that a thousandth of either unit is a whole number of them.
const millimeter = 10_000
const inch = 254_000

pub type Point = [Int; 3]

const home: Point = [900 * millimeter, 800 * millimeter, 700 * millimeter]
const over_the_table: Point = [300 * millimeter, 200 * millimeter, 400 * millimeter]

// What stays in effect from line to line, and what another program might leave it as.
pub table Mode | left_over: Str {
  units        | "G20"
  plane        | "G18"
  compensation | "G41"
  cycle        | "G81"
  feed_mode    | "G93"
  distance     | "G91"
  origin       | "G53"
  length       | "H77"
  motion       | "G3"
  feed         | "F999"
  speed        | "S999"
  tool         | "T99"
  next_tool    | "T98"
}

// A move, with every setting that was in effect. `label` is its line's N, which added lines lack.
pub data Move {
  label: Text?,
  from: Point,
  to: Point,
  tip_height: Int,  // at the end, in work coordinates
  arc: List<Text>,
  modes: Map<Mode, Text>,
  spindle: Text,
  coolant: Set<Text>,
}

// What a G28 does.
pub data Trip { from: Point, via: Point, to: Point }

pub data Mill {
  habits: Habits,
  at: Point = home,
  modes: Map<Mode, Text> = Map(),  // has only those that a program has stated
  waiting_tool: Text? = none,      // chosen on an earlier line, since the last M6
  spindle: Text = "M5",
  coolant: Set<Text> = Set(),
  has_ended: Bool = false,
  has_used_lengths: Bool = false,
  has_sent_z_home: Bool = false,
  has_had_lone_m6: Bool = false,
  moves: List<Move> = [],

  // The G28s of the added lines, and whether Z was at home for each of their M6s.
  added_trips: List<Trip> = [],
  added_changes_at_home: List<Bool> = [],

  // The M3, M4 and P words of the added lines, in order.
  spin_ups: List<Text> = [],
}

fn thousandths(word: Str) -> Int {
  value = word[1..].to_float() else panic("not a word")
  (value * 1000).round().to_int() else panic("too large")
}

fn Mill.coordinate(self, word: Str) -> Int {
  if @habits.counts_steps and not word.has('.') {
    thousandths(word) / 1000
  } else {
    thousandths(word)
  }
}

fn Mill.is_in(self, mode: Mode, word: Str) -> Bool { @modes.get(mode) == word }
fn Mill.number_of(self, mode: Mode) -> Int { thousandths(@modes.get(mode) else "G0") }

pub fn Mill.unit(self) -> Int {
  if @is_in(:units, "G20") { inch } else { millimeter }
}

pub fn Mill.length(self) -> Int { @number_of(:length) * 110 }

// Where the tool is, in work coordinates.
pub fn Mill.tip(self) -> Point {
  origin = @number_of(:origin) * 70
  [@at[0] - origin, @at[1] - origin, @at[2] - origin - @length()]
}

// Between two sections, someone runs another program, which leaves the spindle over the table and
// changes every mode that the job had stated. It may leave another tool waiting, too.
pub fn Mill.disturb(edit self, chooses_tool: Bool) {
  @at = over_the_table
  if chooses_tool and @modes.has(:next_tool) { @waiting_tool = Mode.next_tool.left_over }
  @has_ended = false
  for mode, word in copy @modes {
    @modes[mode] = match word {
      "G20" => "G21"
      "G91" => "G90"
      "G3" => "G2"
      else => mode.left_over
    }
  }
}

pub fn Mill.run(edit self, program: Str) {
  for line in program.lines() {
    if not line.starts_with("(") and not @has_ended { @run_line(line.words().list()) }
  }
}

fn Mill.run_line(edit self, words: [Str]) {
  var label: Text? = none, targets: [Int?; 3] = [none, none, none], arc = List<Text>()
  from = @at
  for word in words {
    match word[0] {
      'N' => label = word
      'X' | 'Y' | 'Z' => targets[word[0] - 'X'] = @coordinate(word)
      'I' | 'J' | 'R' => arc.push(word)
      'F' => @modes[:feed] = word
      'S' => @modes[:speed] = word
      'T' => @modes[:next_tool] = word
      'H' => @modes[:length] = word
      'P' => {}
      else => @run_code(word)
    }

    if label is none and (word is "M3" | "M4" or word[0] == 'P') { @spin_ups.push(word) }
    if label is none and word == "M6" { @added_changes_at_home.push(from[2] == home[2]) }
  }

  chosen = words.first_where(word => word[0] == 'T')
  if words.has("M6") {
    @waiting_tool = none
    @has_had_lone_m6 = @has_had_lone_m6 or chosen is none
  } else if chosen is some(tool) {
    @waiting_tool = tool
  }

  if @habits.changes_by_hand
      and words.has("M0")
      and @modes.has(:tool)
      and @waiting_tool is some(tool) {
    @modes[:tool] = tool
  }

  @has_used_lengths = @has_used_lengths or @length() != 0

  // G28 goes home by way of the point that it names.
  if not arc.is_empty() or targets.any(target => target is not none) { @move(label, targets, arc) }
  if not words.has("G28") { return }
  via = @at
  @go_home(targets.map(target => target is not none))
  @has_sent_z_home = @has_sent_z_home or targets[2] is not none
  if label is none {
    _ = @moves.pop()  // It's kept as part of the trip.
    @added_trips.push(Trip { from, via, to: @at })
  }
}

fn Mill.run_code(edit self, code: Str) {
  match code {
    "G0" | "G1" | "G2" | "G3" => @modes[:motion] = code
    "G4" | "G28" | "G43" => {}
    "G17" => @modes[:plane] = code
    "G20" | "G21" => @modes[:units] = code
    "G40" => @modes[:compensation] = code
    "G49" => @modes[:length] = "H0"
    "G54" | "G55" | "G56" | "G57" | "G58" | "G59" => @modes[:origin] = code
    "G80" => @modes[:cycle] = code
    "G90" | "G91" => @modes[:distance] = code
    "G94" => @modes[:feed_mode] = code
    "M0" | "M1" => @pause()
    "M3" | "M4" | "M5" => @spindle = code
    "M6" => {
      @modes[:tool] = @modes.get(:next_tool) else panic("no tool was chosen")
      if @habits.loads_waiting_tool and @waiting_tool is some(tool) { @modes[:tool] = tool }
      @pause()
      @go_home([true, true, true])
    }
    "M7" | "M8" => @coolant.add(code)
    "M9" => @coolant = Set()
    "M2" | "M30" => {
      @spindle = "M5"
      @coolant = Set()
      @has_ended = true
    }
    else => panic("the model doesn't know {code}")
  }
}

fn Mill.pause(edit self) {
  if @habits.pauses_stop_spindle { @spindle = "M5" }
}

fn Mill.go_home(edit self, axes: [Bool]) {
  for axis in 0..3 {
    if axes[axis] { @at[axis] = home[axis] }
  }

  if @habits.home_cancels_length and @length() != 0 { @modes[:length] = "H0" }
}

fn Mill.move(edit self, take label: Text?, targets: [Int?; 3], take arc: List<Text>) {
  from = @at
  tip = @tip()
  for axis in 0..3 {
    if targets[axis] is some(target) {
      @at[axis] += target * @unit() / 1000 - if @is_in(:distance, "G91") { 0 } else { tip[axis] }
    }
  }

  @moves.push(Move {
    label,
    from,
    to: @at,
    tip_height: @tip()[2],
    arc,
    modes: @modes,
    spindle: @spindle,
    coolant: @coolant,
  })
}

pub type Small = Int where -9 <= it <= 9
pub type OneToThree = Int where 1 <= it <= 3

pub table Setting | words: Str {
  absolute        | "G90"
  incremental     | "G91"
  xy_plane        | "G17"
  no_compensation | "G40"
  no_cycle        | "G80"
  feed_per_minute | "G94"
  first_offset    | "G54"
  second_offset   | "G55"
  third_offset    | "G56"
  fourth_offset   | "G57"
  fifth_offset    | "G58"
  sixth_offset    | "G59"
  no_length       | "G49"
  zero_length     | "G43 H0"
  forward         | "M3"
  backward        | "M4"
  stop_spindle    | "M5"
  mist            | "M7"
  flood           | "M8"
  dry             | "M9"
  pause           | "M0"
  optional_pause  | "M1"
  dwell           | "G4 P1."
  home_x          | "G28 X0"
  home_y          | "G28 Y0"
  home_z          | "G28 Z0"
  home_all        | "G28 X0 Y0 Z0"
}

pub table Arc | words: Str {
  circle      | "I2."
  circle_by_j | "J-1.5"
  by_center   | "X3. Y1. I1. J2."
  by_radius   | "X-2. Y4. R9."
  helix_down  | "Z-1. I2."
  helix_up    | "X1. Y1. Z7. R-9."
}

pub type Step =
  | set(Setting)
  | feed(OneToThree)
  | speed(OneToThree)
  | length(OneToThree)
  | choose_tool(OneToThree)
  | change_tool(OneToThree)
  | change_tool_in_two_lines(OneToThree)
  | pause_for_tool(OneToThree)
  | rise(is_rapid: Bool, height: Small)
  | cut(x: Small, z: Small)
  | arc(is_clockwise: Bool, shape: Arc)
  | travel(x: Small, y: Small)
  | restart  // states enough to allow a cut again

// What a job states before its steps. A bare one names no work offset, tool or tool length.
pub data Setup { is_in_inches: Bool, is_bare: Bool }

// Heights are on both sides of Z5. A motion code is left out if it's unchanged.
pub fn job_of(setup: Setup, steps: [Step]) -> Text {
  var lines: List<Text> = [if setup.is_in_inches { "G20 F10." } else { "G21 F10." }]
  if not setup.is_bare { lines += ["G17 G40 G80 G94 G54", "T1 M6", "S100"] }

  var motion = "", is_tool_waiting = false
  for step in [Step.restart] + steps {
    line: Text = match step {
      :set(setting) => setting.words
      :feed(n) => "F{n}.5"
      :speed(n) => "S{n}00"
      :length(n) => "G43 H{n}"
      :choose_tool(n) | :pause_for_tool(n) => {
        is_tool_waiting = true
        if step is :pause_for_tool(_) { "T{n} M0" } else { "T{n}" }
      }
      :change_tool(n) | :change_tool_in_two_lines(n) => {
        // A job is refused if M6 has one T on its line and another waiting.
        is_split = step is :change_tool_in_two_lines(_)
        if is_split or is_tool_waiting { lines.push("T{n}") }
        is_tool_waiting = false
        if is_split { "M6" } else { "T{n} M6" }
      }
      :rise(is_rapid, height) => "{if is_rapid { "G0" } else { "G1" }} Z{5 + height}."
      :cut(x, z) => "G1 X{x}.125 Z{z}.1"
      :arc(is_clockwise, shape) => "{if is_clockwise { "G2" } else { "G3" }} {shape.words}"
      :travel(x, y) => "G0 X{x}.3 Y{y}"
      :restart => "G0 G90 X0. Y0. Z9. M3{if setup.is_bare { "" } else { " G43 H1" }}"
    }

    (code, rest) = line.cut(' ')
    lines.push(if code == motion and rest is some(words) { words } else { line })
    if code is "G0" | "G1" | "G2" | "G3" { motion = code }
  }

  var job = ""
  for index, line in lines { job += "N{index} {line}\n" }
  job + if setup.is_bare { "M2\n" } else { "M30\n" }
}
