// A whole program, read line by line, with the machine's state after each line.
import ./block { Axes, Block, Invalid, is_known }
import ./machine { Machine, Untrackable }
import ./words { Unreadable, words_from }

pub data Line {
  number: Int,  // in the original file
  end: Size,    // in the job's body
  axes: Axes,   // as they were written
  is_move: Bool,
  goes_home: Bool,
  changes_tool: Bool,
  names_tool: Bool,
  after: Machine,

  // The line and what it was read as. Only the claims see these, so they take no memory.
  text: ProofOnly<List<u8>>,
  block: ProofOnly<Block>,
}

pub type Job {
  pub readonly newline: Text,

  // What surrounds every section: the % marks and the O line, if the job has them.
  pub readonly head: List<u8> = [],
  pub readonly tail: List<u8> = [],

  // The lines to share out among the sections, as they'll be written.
  pub readonly body: List<u8> = [],
  pub readonly lines: List<Line> = [],

  // The place after the last command. In a job with no M2 or M30, comments may follow it.
  commands_end: Size = 0,

  // How many lines the file has, and the numbers of its % and O lines.
  file_lines: Int = 0,
  framing_lines: List<Int> = [],
}
  claim @newline == "\n" or @newline == "\r\n"

  // What surrounds a section has no command.
  claim is_head(@head, @newline)
  claim @tail.is_empty() or @tail == "%".bytes + @newline

  claim @commands_end <= @lines.size

  // The body is the lines, end to end.
  claim @body.size == start_of(@lines, @lines.size)
  claim every i, line in @lines {
    start_of(@lines, i) <= line.end <= @body.size
      and @body[start_of(@lines, i)..line.end] == line.text + @newline
  }

  // Each state follows from the one before it, by what the line's words mean.
  claim every i, line in @lines {
    words_from(line.text, 0) is some(line_words)
      and line.block.is_meant_by(line_words)
      and line.after.follows(if i == 0 { Machine {} } else { @lines[i - 1].after }, line.block)
      and line.after.is_coherent()
      and line.axes == line.block.axes
      and line.is_move == line.block.is_move()
      and line.goes_home == line.block.goes_home
      and line.changes_tool == line.block.changes_tool
      and line.names_tool == (line.block.tool is not none)
  }

spec fn is_name(line: [u8]) -> Bool { words_from(line, 0) is some([word]) and word.letter == 'O' }

spec fn is_head(head: [u8], newline: [u8]) -> Bool {
  rest = head.strip_prefix("%".bytes + newline) else head
  rest.is_empty() or (rest.strip_suffix(newline) is some(line) and is_name(line))
}

spec fn start_of(lines: [Line], index: Int) -> Int { lines.get(index - 1)?.end else 0 }

// The place just before one of the job's lines is named by that line's index, so 0 is the start of
// the job, and lines.size is its end.
pub fn Job.offset_at(self, place: Size) -> Size {
  if place == 0 { 0 } else { @lines[place - 1].end }
}

pub fn Job.machine_at(self, place: Size) -> Machine {
  if place == 0 { Machine {} } else { @lines[place - 1].after }
}

pub fn Job.text_between(self, from: Size, to: Size) -> [u8] {
  claim result == @body[start_of(@lines, from)..start_of(@lines, to)]

  @body[@offset_at(from)..@offset_at(to)]
}

// Why a line of the file has no place after it where one section could give way to another.
pub table NoPlace | message: Str {
  past_end        | "it's past the end of the file"
  framing         | "it's a % or O line"
  blank           | "it's blank"
  last_command    | "it's the job's last command"
  after_commands  | "it comes after the job's last command"
}

// The place just after the file's line with this number. A command has to follow it.
pub fn Job.place_after(self, number: Int) -> Size {
  claim if succeeds {
    0 < result < @lines.size and @lines[result - 1].number == number
  }

  place = @lines.partition_point(line => line.number <= number)
  is_kept = @lines.get(place - 1)?.number == number
  if is_kept and place < @commands_end { return place }
  if is_kept and place == @commands_end { fail NoPlace.last_command }
  if number > @file_lines { fail NoPlace.past_end }
  if @framing_lines.has(number) { fail NoPlace.framing }
  if place < @commands_end { fail NoPlace.blank }
  fail NoPlace.after_commands
}

// Whether the job has its own M2 or M30.
pub fn Job.has_end(self) -> Bool {
  claim result == (@lines.last() is some(line) and line.after.has_ended)

  @machine_at(@lines.size).has_ended
}

pub fn Job.uses_tool_lengths(self) -> Bool { @lines.any(line => line.after.has_tool_length()) }

pub fn Job.sends_z_home(self) -> Bool {
  @lines.any(line => line.goes_home and line.axes.z is not none)
}

pub type BadJob = bad_line(number: Int, reason: Text) | no_commands

pub BadJob is Shown {
  fn text(self) -> Text {
    match self {
      :bad_line(number, reason) => "line {number}: {reason}"
      :no_commands => "the job has no commands"
    }
  }
}

table Misplaced | message: Str {
  after_end     | "a command comes after the end of the program"
  program_name  | "an O number has to be alone on its line, before every other command"
}

type Reader {
  job: Job,
  name_line: List<u8>? = none,
  has_opening_mark: Bool = false,
  has_closing_mark: Bool = false,
}
  claim @job.head.is_empty() and @job.tail.is_empty()
  claim if @name_line is some(line) { is_name(line) }

fn Reader.has_commands(self) -> Bool { @job.commands_end > 0 }

const byte_order_mark: [u8] = [0xef, 0xbb, 0xbf]
const ctrl_z = ascii_set("\u{1a}")  // DOS ends a file with one or more

spec fn lines_in(source: [u8]) -> [[u8]] {
  claim every line in result { line.size <= source.size }

  (source.strip_prefix(byte_order_mark) else source).trim_end_chars(ctrl_z).parts('\n')
}

// True of any line but a blank one, a comment, a mark or the program's number.
spec fn is_command(line: [u8]) -> Bool {
  line != "%".bytes and not is_name(line) and words_from(line, 0) is not some([])
}

spec fn is_in_subset(line: [u8]) -> Bool {
  not is_command(line)
    or (words_from(line, 0) is some(line_words) and every word in line_words { is_known(word) })
}

// The lines are some of the file's first `count`, in order and unchanged.
spec fn are_drawn_from(lines: [Line], file: [[u8]], count: Int) -> Bool {
  every i, line in lines {
    1 <= line.number <= count <= file.size
      and line.text == file[line.number - 1].trim()
      and (i == 0 or lines[i - 1].number < line.number)
  }
}

spec fn has_line(lines: [Line], number: Int) -> Bool {
  any line in lines { line.number == number }
}

pub fn Job.read(source: [u8]) -> Job {
  spec file = lines_in(source)

  // An unknown command blocks the job, wherever in the file it is.
  claim if succeeds {
    every line in file { is_in_subset(line.trim()) }
  }

  // No command is dropped, added, changed or moved.
  claim if succeeds { are_drawn_from(result.lines, file, file.size) }
  claim if succeeds {
    every i, line in file { not is_command(line.trim()) or has_line(result.lines, i + 1) }
  }

  text = (source.strip_prefix(byte_order_mark) else source).trim_end_chars(ctrl_z)
  var reader = Reader { job: Job { newline: if text.contains("\r\n") { "\r\n" } else { "\n" } } }
  var number = 0
  for line in text.split('\n') {
    invariant 0 <= number <= file.size and _rest.remaining() == file[number..]
    invariant every done in file[..number] { is_in_subset(done.trim()) }
    invariant are_drawn_from(reader.job.lines, file, number)
    invariant every i in 0..number {
      not is_command(file[i].trim()) or has_line(reader.job.lines, i + 1)
    }

    number += 1
    reader.add(number, line.trim()) catch e {
      fail BadJob.bad_line(number, match e {
        Unreadable(problem) => "{problem}"
        Invalid(problem) => "{problem}"
        Untrackable(problem) => problem.message
        Misplaced(problem) => problem.message
      })
    }
  }

  if not reader.has_commands() { fail BadJob.no_commands }

  // A line end at the end of the file doesn't begin another line.
  reader.job.file_lines = if text.ends_with("\n") { number - 1 } else { number }
  reader.finish()
}

spec fn has_gained(lines: [Line], before: [Line], number: Int, text: [u8]) -> Bool {
  lines.last() is some(last)
    and lines == before + [last]
    and last.number == number
    and last.text == text
}

fn Reader.add(edit self, number: Int, line: [u8]) {
  claim if succeeds { is_in_subset(line) }
  claim if succeeds {
    has_gained(@job.lines, old @job.lines, number, line)
      or (@job.lines == old @job.lines and not is_command(line))
  }

  if line.is_empty() { return }
  if line == "%".bytes {
    if @has_commands() or @has_opening_mark {
      @has_closing_mark = true
    } else {
      @has_opening_mark = true
    }

    @job.framing_lines.push(number)
    return
  }

  line_words = words.split(line)
  if @has_closing_mark or @job.has_end() {
    if not line_words.is_empty() { fail Misplaced.after_end }
  } else if line_words.any(word => word.letter == 'O') {
    if @has_commands() or @name_line is not none or line_words.size > 1 {
      fail Misplaced.program_name
    }

    @name_line = copy line
    @job.framing_lines.push(number)
  } else {
    @job.push(number, line, Block.of(line_words))
    if not line_words.is_empty() { @job.commands_end = @job.lines.size }
  }
}

fn Job.push(edit self, number: Int, line: [u8], block: Block) {
  proved require words_from(line, 0) is some(line_words) and block.is_meant_by(line_words)
  claim if succeeds { has_gained(@lines, old @lines, number, line) }

  after = @machine_at(@lines.size).after(block)
  @body.extend(line)
  @body.extend(@newline)
  @lines.push(Line {
    number,
    end: @body.size,
    axes: block.axes,
    is_move: block.is_move(),
    goes_home: block.goes_home,
    changes_tool: block.changes_tool,
    names_tool: block.tool is not none,
    after,
    text: proof_only(line),
    block: proof_only(block),
  })
}

fn Reader.finish(take self) -> Job {
  var job = take @job
  if @has_opening_mark { job.head.extend("%{job.newline}") }
  if @name_line is some(name) { job.head.extend(concat([name, job.newline])) }
  if @has_opening_mark or @has_closing_mark { job.tail.extend("%{job.newline}") }
  job
}
