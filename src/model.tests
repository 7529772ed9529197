// A plain model of a real mill, and generated jobs to run on it. It calls none of the program's
// code. Unlike the program, it always knows where the spindle is, in the machine's own coordinates.

// The ways in which controllers disagree.
pub data Habits { pauses_stop_spindle: Bool, home_cancels_length: Bool }

// In thousandths of a millimeter.
pub type Point = [Int; 3]

const home: Point = [900_000, 800_000, 700_000]

// A move, with every setting that was in effect. `label` is its line's N, which added lines lack.
pub data Move {
  label: Int?,
  from: Point,
  to: Point,
  tip_height: Int,  // at the end, in work coordinates
  motion: Text,
  settings: List<Text>,
}

pub data Mill {
  habits: Habits,
  at: Point = home,
  length: Int = 0,
  origin: Int = 0,
  is_incremental: Bool = false,
  motion: Text = "",
  feed: Text = "",
  speed: Text = "",
  spindle: Text = "M5",
  coolant: Set<Text> = Set(),
  tool: Text = "",
  next_tool: Text = "",
  moves: List<Move> = [],
}

// Between two sections, someone sends the machine home and runs another program on it.
pub fn Mill.disturb(edit self) {
  self = Mill {
    ..self,
    at: home,
    length: 77_000,
    origin: 66_000,
    is_incremental: true,
    motion: "G3",
    feed: "F999",
    speed: "S999",
    tool: "T99",
    next_tool: "T98",
  }
}

pub fn Mill.run(edit self, program: Str) {
  for line in program.lines() {
    if not line.starts_with("(") { @run_line(line.words().list()) }
  }
}

fn Mill.run_line(edit self, words: [Str]) {
  var label: Int? = none, targets: [Int?; 3] = [none, none, none], is_move = false
  for word in words {
    value = ((word[1..].to_float() else panic("not a word")) * 1000).round().to_int()
      else panic("too large")
    match word[0] {
      'N' => label = value
      'X' | 'Y' | 'Z' => targets[word[0] - 'X'] = value
      'F' => @feed = word
      'S' => @speed = word
      'T' => @next_tool = word
      'H' => @length = value * 11
      'I' => {}
      else => @run_code(word)
    }

    is_move = is_move or word[0] is 'X' | 'Y' | 'Z' | 'I'
  }

  if words.has("G28") {
    @at[2] = home[2]
    if @habits.home_cancels_length { @length = 0 }
  } else if is_move {
    @move(label, targets)
  }
}

fn Mill.run_code(edit self, code: Str) {
  match code {
    "G0" | "G1" | "G2" => @motion = code
    "G21" | "G28" | "G43" => {}
    "G49" => @length = 0
    "G54" => @origin = 100_000
    "G55" => @origin = 200_000
    "G90" => @is_incremental = false
    "G91" => @is_incremental = true
    "M0" => if @habits.pauses_stop_spindle { @spindle = "M5" }
    "M3" | "M4" | "M5" => @spindle = code
    "M6" => {
      @tool = @next_tool
      @at = home
      if @habits.pauses_stop_spindle { @spindle = "M5" }
      if @habits.home_cancels_length { @length = 0 }
    }
    "M7" | "M8" => @coolant.add(code)
    "M9" => @coolant = Set()
    "M30" => {
      @spindle = "M5"
      @coolant = Set()
    }
    else => panic("the model doesn't know {code}")
  }
}

fn Mill.move(edit self, label: Int?, targets: [Int?; 3]) {
  from = @at
  zero = [@origin, @origin, @origin + @length]
  for axis in 0..3 {
    if targets[axis] is some(target) {
      @at[axis] = target + if @is_incremental { from[axis] } else { zero[axis] }
    }
  }

  settings: List<Text> = [@feed, @speed, @spindle, @tool] + @coolant.keys().sorted()
  @moves.push(Move {
    label,
    from,
    to: @at,
    tip_height: @at[2] - zero[2],
    motion: @motion,
    settings,
  })
}

pub type Small = Int where -9 <= it <= 9
pub type Few = Int where 1 <= it <= 3

pub table Setting | words: Str {
  absolute        | "G90"
  incremental     | "G91"
  first_offset    | "G54"
  second_offset   | "G55"
  no_length       | "G49"
  forward         | "M3"
  backward        | "M4"
  stop_spindle    | "M5"
  mist            | "M7"
  flood           | "M8"
  dry             | "M9"
  pause           | "M0"
  go_home         | "G28 Z0"
}

pub type Step =
  | set(Setting)
  | feed(Few)
  | speed(Few)
  | length(Few)
  | choose_tool(Few)
  | change_tool(Few)
  | rise(is_rapid: Bool, height: Small)
  | cut(x: Small, z: Small)
  | arc(Small)
  | travel(x: Small, y: Small)

// Heights are on both sides of 5mm. A motion code is left out if it's unchanged, and the steps are
// repeated, so that each meets the state that the later ones leave.
pub fn job_of(steps: [Step]) -> Text {
  var lines: List<Text> = ["G21 G90 G54", "T1 M6", "S100 M3 F10.", "G0 G43 H1 X0. Y0. Z9."]
  var motion = "G0"
  for step in [steps, steps, steps].flat_map(each => each) {
    line: Text = match step {
      :set(setting) => setting.words
      :feed(n) => "F{n}.5"
      :speed(n) => "S{n}00"
      :length(n) => "G43 H{n}"
      :choose_tool(n) => "T{n}"
      :change_tool(n) => "T{n} M6"
      :rise(is_rapid, height) => "{if is_rapid { "G0" } else { "G1" }} Z{5 + height}."
      :cut(x, z) => "G1 X{x}.125 Z{z}.1"
      :arc(i) => "G2 I{i}."
      :travel(x, y) => "G0 X{x}.3 Y{y}"
    }

    (code, rest) = line.cut(' ')
    lines.push(if code == motion and rest is some(words) { words } else { line })
    if code is "G0" | "G1" | "G2" { motion = code }
  }

  var job = ""
  for index, line in lines { job += "N{index} {line}\n" }
  job + "M30\n"
}
