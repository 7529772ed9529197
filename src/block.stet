// The G-code subset. A block is what one line asks for, and leaves out whatever stays the same.
import ./number { Amount, Number }
import ./words { Word }

pub table Motion | code: Str | is_arc: Bool {
  rapid          | "G0"      | false
  straight       | "G1"      | false
  clockwise      | "G2"      | true
  anticlockwise  | "G3"      | true
}

// A step is an old controller's smallest move, 0.0001in or 0.001mm.
pub table Units | code: Str | symbol: Str | steps: u16 {
  inches        | "G20"     | "in"        | 10_000
  millimeters   | "G21"     | "mm"        | 1000
}

pub fn Units.step(self) -> Amount {
  if self == :inches { 0.0001 } else { 0.001 }
}

pub table Distance | code: Str {
  absolute         | "G90"
  incremental      | "G91"
}

pub table Spin | code: Str {
  forward      | "M3"
  backward     | "M4"
  stopped      | "M5"
}

pub table Coolant | code: Str {
  mist            | "M7"
  flood           | "M8"
  off             | "M9"
}

pub type Stop = pause | optional_pause | end
pub type WorkOffset = u32 where 54 <= it <= 59
pub type ToolLength = canceled | offset(u32)

pub ToolLength is Shown {
  fn text(self) -> Text {
    if self is :offset(h) { "G43 H{h}" } else { "G49" }
  }
}

// The modes that have no alternative in the subset. Each is true if it has been stated.
pub data Basics {
  xy_plane: Bool = false,         // G17
  no_compensation: Bool = false,  // G40
  no_cycle: Bool = false,         // G80
  feed_per_minute: Bool = false,  // G94
}

pub data Axes { x: Number? = none, y: Number? = none, z: Number? = none }

pub fn Axes.is_empty(self) -> Bool { @x is none and @y is none and @z is none }

pub fn Axes.is_only_z_zero(self) -> Bool { @x is none and @y is none and @z?.value == 0 }

pub data Block {
  basics: Basics = Basics {},
  units: Units? = none,
  distance: Distance? = none,
  work_offset: WorkOffset? = none,
  tool_length: ToolLength? = none,
  motion: Motion? = none,
  goes_home: Bool = false,
  axes: Axes = Axes {},
  describes_arc: Bool = false,
  dwell: Number? = none,
  feed: Number? = none,
  speed: Number? = none,
  tool: u32? = none,
  changes_tool: Bool = false,
  spin: Spin? = none,
  coolant: Coolant? = none,
  stop: Stop? = none,
}

// Whether the block moves the tool by G0, G1, G2 or G3. A full circle names no axis.
pub fn Block.is_move(self) -> Bool { not @goes_home and (@describes_arc or not @axes.is_empty()) }

pub type Invalid =
  | unknown(Word)
  | conflict(Word)
  | negative(Word)
  | not_whole(Word)
  | unpaired_dwell
  | unpaired_tool_length
  | dwell_with_move
  | home_without_axis

pub Invalid is Shown {
  fn text(self) -> Text {
    match self {
      :unknown(word) => "unknown command {word}"
      :conflict(word) => "{word} repeats or contradicts another word on its line"
      :negative(word) => "{word} can't be negative"
      :not_whole(word) => "{word} has to be a whole number, and not negative"
      :unpaired_dwell => "G4 and P have to be on the same line"
      :unpaired_tool_length => "G43 and H have to be on the same line"
      :dwell_with_move => "G4 can't share its line with X, Y, Z, I, J or R"
      :home_without_axis => "G28 has to name the axes to send home"
    }
  }
}

// A block that's being read, with the words that only make sense in pairs.
type Draft {
  block: Block = Block {},
  has_g4: Bool = false,
  has_g43: Bool = false,
  arc_letters: List<u8> = [],
  h: u32? = none,
}

// The subset, as README.md lists it.
pub spec fn is_known(word: Word) -> Bool {
  match word.letter {
    'G' => word.number.whole()
      is some(0..=4 | 17 | 20 | 21 | 28 | 40 | 43 | 49 | 54..=59 | 80 | 90 | 91 | 94)
    'M' => word.number.whole() is some(0..=9 | 30)
    else => word.letter is 'X' | 'Y' | 'Z' | 'I' | 'J' | 'R' | 'F' | 'S' | 'T' | 'H' | 'P' | 'N'
  }
}

// The block asks for what the word means. A word outside the subset has no meaning.
spec fn Block.obeys(self, word: Word) -> Bool {
  match (word.letter, word.number.whole()) {
    ('G', some(0)) => @motion == :rapid
    ('G', some(1)) => @motion == :straight
    ('G', some(2)) => @motion == :clockwise
    ('G', some(3)) => @motion == :anticlockwise
    ('G', some(4)) => @dwell is not none
    ('G', some(17)) => @basics.xy_plane
    ('G', some(20)) => @units == :inches
    ('G', some(21)) => @units == :millimeters
    ('G', some(28)) => @goes_home
    ('G', some(40)) => @basics.no_compensation
    ('G', some(43)) => @tool_length is some(:offset(_))
    ('G', some(49)) => @tool_length == :canceled
    ('G', some(54..=59)) => @work_offset is some(code) and word.number.whole() == code
    ('G', some(80)) => @basics.no_cycle
    ('G', some(90)) => @distance == :absolute
    ('G', some(91)) => @distance == :incremental
    ('G', some(94)) => @basics.feed_per_minute
    ('M', some(0)) => @stop == :pause
    ('M', some(1)) => @stop == :optional_pause
    ('M', some(2 | 30)) => @stop == :end
    ('M', some(3)) => @spin == :forward
    ('M', some(4)) => @spin == :backward
    ('M', some(5)) => @spin == :stopped
    ('M', some(6)) => @changes_tool
    ('M', some(7)) => @coolant == :mist
    ('M', some(8)) => @coolant == :flood
    ('M', some(9)) => @coolant == :off
    ('X', _) => @axes.x == word.number
    ('Y', _) => @axes.y == word.number
    ('Z', _) => @axes.z == word.number
    ('I' | 'J' | 'R', _) => @describes_arc
    ('F', _) => @feed == word.number
    ('S', _) => @speed == word.number
    ('P', _) => @dwell == word.number
    ('T', some(tool)) => @tool == tool
    ('H', some(h)) => @tool_length == :offset(h)
    ('N', some(_)) => true
    else => false
  }
}

spec fn has_letter(words: [Word], letter: u8) -> Bool {
  any word in words { word.letter == letter }
}

spec fn has_code(words: [Word], letter: u8, lowest: Int, highest: Int) -> Bool {
  any word in words {
    word.letter == letter and word.number.whole() is some(code) and lowest <= code <= highest
  }
}

// The block asks for nothing that none of the words is about.
spec fn Block.adds_nothing_to(self, words: [Word]) -> Bool {
  (@motion is none or has_code(words, 'G', 0, 3))
    and (not @basics.xy_plane or has_code(words, 'G', 17, 17))
    and (@units is none or has_code(words, 'G', 20, 21))
    and (not @goes_home or has_code(words, 'G', 28, 28))
    and (not @basics.no_compensation or has_code(words, 'G', 40, 40))
    and (@tool_length is none or has_letter(words, 'H') or has_code(words, 'G', 49, 49))
    and (@work_offset is none or has_code(words, 'G', 54, 59))
    and (not @basics.no_cycle or has_code(words, 'G', 80, 80))
    and (@distance is none or has_code(words, 'G', 90, 91))
    and (not @basics.feed_per_minute or has_code(words, 'G', 94, 94))
    and (@stop is none or has_code(words, 'M', 0, 2) or has_code(words, 'M', 30, 30))
    and (@spin is none or has_code(words, 'M', 3, 5))
    and (not @changes_tool or has_code(words, 'M', 6, 6))
    and (@coolant is none or has_code(words, 'M', 7, 9))
    and (@axes.x is none or has_letter(words, 'X'))
    and (@axes.y is none or has_letter(words, 'Y'))
    and (@axes.z is none or has_letter(words, 'Z'))
    and (not @describes_arc
      or has_letter(words, 'I')
      or has_letter(words, 'J')
      or has_letter(words, 'R'))
    and (@feed is none or has_letter(words, 'F'))
    and (@speed is none or has_letter(words, 'S'))
    and (@dwell is none or has_letter(words, 'P'))
    and (@tool is none or has_letter(words, 'T'))
}

// The block asks for all that the words mean, and no more.
pub spec fn Block.is_meant_by(self, words: [Word]) -> Bool {
  opaque
  @adds_nothing_to(words) and every word in words { @obeys(word) }
}

pub fn Block.of(words: [Word]) -> Block {
  claim if succeeds {
    every word in words { is_known(word) }
  }

  claim if succeeds { result.is_meant_by(words) }
  claim if fails Invalid.unknown(word) { not is_known(word) }

  var draft = Draft {}
  for at, word in words {
    invariant every done in words[..at] { draft.has_noted(done) }
    invariant draft.block.adds_nothing_to(words[..at])
    invariant draft.h is none or has_letter(words[..at], 'H')
    invariant not draft.has_g43 or draft.block.tool_length is none

    draft.add(word)
  }

  draft.finish()
}

// G4, G43 and H only reach the block when it's finished.
spec fn Draft.has_noted(self, word: Word) -> Bool {
  match (word.letter, word.number.whole()) {
    ('G', some(4)) => @has_g4
    ('G', some(43)) => @has_g43
    ('H', some(h)) => @h == h
    else => @block.obeys(word)
  }
}

fn Draft.add(edit self, word: Word) {
  match word.letter {
    'G' => @add_g_code(word)
    'M' => @add_m_code(word)
    'X' => set(edit @block.axes.x, word.number, word)
    'Y' => set(edit @block.axes.y, word.number, word)
    'Z' => set(edit @block.axes.z, word.number, word)
    'I' | 'J' | 'R' => @add_arc_word(word)
    'F' => set(edit @block.feed, not_negative(word), word)
    'S' => set(edit @block.speed, not_negative(word), word)
    'P' => set(edit @block.dwell, not_negative(word), word)
    'T' => set(edit @block.tool, whole(word), word)
    'H' => set(edit @h, whole(word), word)
    'N' => _ = whole(word)
    else => fail Invalid.unknown(word)
  }
}

fn Draft.add_g_code(edit self, word: Word) {
  code = word.number.whole() else fail Invalid.unknown(word)
  match code {
    0 => set(edit @block.motion, :rapid, word)
    1 => set(edit @block.motion, :straight, word)
    2 => set(edit @block.motion, :clockwise, word)
    3 => set(edit @block.motion, :anticlockwise, word)
    4 => @has_g4 = true
    17 => @block.basics.xy_plane = true
    20 => set(edit @block.units, :inches, word)
    21 => set(edit @block.units, :millimeters, word)
    28 => @block.goes_home = true
    40 => @block.basics.no_compensation = true
    43 => @has_g43 = true
    49 => set(edit @block.tool_length, :canceled, word)
    54..=59 => set(edit @block.work_offset, code, word)
    80 => @block.basics.no_cycle = true
    90 => set(edit @block.distance, :absolute, word)
    91 => set(edit @block.distance, :incremental, word)
    94 => @block.basics.feed_per_minute = true
    else => fail Invalid.unknown(word)
  }

  if @has_g43 and @block.tool_length is not none { fail Invalid.conflict(word) }
}

fn Draft.add_m_code(edit self, word: Word) {
  code = word.number.whole() else fail Invalid.unknown(word)
  match code {
    0 => set(edit @block.stop, :pause, word)
    1 => set(edit @block.stop, :optional_pause, word)
    2 | 30 => set(edit @block.stop, :end, word)
    3 => set(edit @block.spin, :forward, word)
    4 => set(edit @block.spin, :backward, word)
    5 => set(edit @block.spin, :stopped, word)
    6 => @block.changes_tool = true
    7 => set(edit @block.coolant, :mist, word)
    8 => set(edit @block.coolant, :flood, word)
    9 => set(edit @block.coolant, :off, word)
    else => fail Invalid.unknown(word)
  }
}

// An arc has a center or a radius. Their values don't matter, as no later line inherits them.
fn Draft.add_arc_word(edit self, word: Word) {
  if @arc_letters.any(letter => letter == word.letter or letter == 'R' or word.letter == 'R') {
    fail Invalid.conflict(word)
  }

  @arc_letters.push(word.letter)
  @block.describes_arc = true
}

fn Draft.finish(self) -> Block {
  if @has_g4 != (@block.dwell is not none) { fail Invalid.unpaired_dwell }
  if @has_g43 != (@h is not none) { fail Invalid.unpaired_tool_length }

  // Some controllers read the X of G4 X2. as a time, and others as a move.
  if @has_g4 and (@block.describes_arc or not @block.axes.is_empty()) {
    fail Invalid.dwell_with_move
  }

  if @block.goes_home and @block.axes.is_empty() { fail Invalid.home_without_axis }
  if @h is some(h) { Block { ..@block, tool_length: :offset(h) } } else { @block }
}

fn set<T>(edit slot: T?, take value: T, word: Word) {
  if slot is not none { fail Invalid.conflict(word) }
  slot = value
}

fn not_negative(word: Word) -> Number {
  if word.number.value < 0 { fail Invalid.negative(word) }
  word.number
}

fn whole(word: Word) -> u32 { word.number.whole() else fail Invalid.not_whole(word) }
