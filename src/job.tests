import ./model { Habits, Mill, Setup, Step, job_of }

fn refusal(source: Str) -> Text {
  _ = Job.read(source) catch e { return "{e}" }
  "accepted"
}

test "the marks and the program's number are set apart from its lines" {
  job = Job.read("%\nO12 (PLATE)\n\n  G21 G90 (setup) \n(rough)\nG0 Z5.\nM30\n(bye)\n%\n")
  expect job.head == "%\nO12 (PLATE)\n".bytes and job.tail == "%\n".bytes
  expect job.body == "G21 G90 (setup)\n(rough)\nG0 Z5.\nM30\n".bytes
  expect job.lines.map(line => line.number) == [4, 5, 6, 7]
  expect job.lines.map(line => line.is_move) == [false, false, true, false]
  expect job.text_between(1, 3) == "(rough)\nG0 Z5.\n".bytes
  expect job.machine_at(2).position.z is none and job.machine_at(3).position.z is not none
  expect job.has_end()
}

test "a job needs no marks, no end and no last line break" {
  job = Job.read("\u{feff}G21\nG90")
  expect job.head.is_empty() and job.tail.is_empty() and not job.has_end()
  expect job.body == "G21\nG90\n".bytes
}

test "either mark gives the sections a closing one" {
  expect Job.read(each("%\nG21", "G21\n%")).tail == "%\n".bytes
  expect Job.read("G21\n%").head.is_empty()
}

test "a job that has CR LF keeps it" {
  job = Job.read("%\r\nG21\r\nG90\n")
  expect concat([job.head, job.body, job.tail]) == "%\r\nG21\r\nG90\r\n%\r\n".bytes
}

type RunLength = Int where 1 <= it <= 128

test "Ctrl-Z bytes change nothing at the very end of a job, and refuse it anywhere else" (
  setup: Setup,
  steps: List<Step>,
  length: RunLength,
  pick: u16,
) {
  ending = each("", "\n", "\r\n", " ", " (DONE)", " ; done", "\n%", "\r\n%\r\n")
  source = job_of(setup, steps).trim_end() + ending
  run = "\u{1a}".repeat(length)
  plain = Job.read(source)
  padded = Job.read(source + run)
  expect padded.head == plain.head and padded.body == plain.body and padded.tail == plain.tail
  expect padded.file_lines == plain.file_lines

  for at in [pick % source.size, source.size - 1] {
    line = source[..at].count("\n") + 1
    expect refusal("{source[..at]}{run}{source[at..]}{run}")
      .starts_with("line {line}: unexpected byte")
  }
}

test "a refusal names its line" {
  expect refusal("G21\n\nG81 Z-5 R2") == "line 3: unknown command G81"
  expect refusal("G21\n/M8") == "line 2: unknown command /"
  expect refusal("G21\nG0 X1") == "line 2: a move comes before G90 or G91"
  expect refusal(each("", "%\nO1\n(nothing)\n%")) == "the job has no commands"
}

test "a second program is refused, and not dropped" {
  expect refusal(each("G21\nM30\nG0 Z5", "G21\n%\nG0 Z5", "G21\nM2\nO2"))
    == "line 3: a command comes after the end of the program"
  expect refusal(each("G21\nO2", "O1\nO2", "%\nO1 G21"))
    == "line 2: an O number has to be alone on its line, before every other command"
}

test "wherever an axis is known, the model mill is there" (
  setup: Setup,
  steps: List<Step>,
  habits: Habits,
) {
  source = job_of(setup, steps + steps)
  job = Job.read(source)
  var mill = Mill { habits }
  for index, line in source.lines() {
    mill.run(line)
    state = job.lines[index].after

    // Z depends on the tool length, so it isn't relied on while that's in doubt.
    z = if state.is_length_in_doubt { none } else { state.position.z }
    for axis, tracked in [state.position.x, state.position.y, z] {
      if tracked is some(at) {
        unit = if habits.counts_steps and not at.has_point {
          mill.unit() / 1000
        } else {
          mill.unit()
        }

        expect (at.value * unit).units == mill.tip()[axis] * 1_000_000_000
      }
    }
  }
}

test refusal {
  "G54.1"    => "line 1: unknown command G54.1"
  "M3.5"     => "line 1: unknown command M3.5"
  "G0 G1"    => "line 1: G1 repeats or contradicts another word on its line"
  "F-1"      => "line 1: F-1 can't be negative"
  "T1.5"     => "line 1: T1.5 has to be a whole number, and not negative"
  "G4"       => "line 1: G4 and P have to be on the same line"
  "H1"       => "line 1: G43 and H have to be on the same line"
  "G4 P1 I1" => "line 1: G4 can't share its line with X, Y, Z, I, J or R"
  "G28"      => "line 1: G28 has to name the axes to send home"
  "G21\rG90" => "line 1: unexpected byte 0x0d"
  "X"        => "line 1: X needs a number with at most 9 digits on each side of its point"
  "G21 ("    => "line 1: a comment has no closing parenthesis"
}

test "the place after a line is found by its number in the file" {
  newline = each("\n", "\r\n")
  job = Job.read("%\n(FIRST)\nO1\nG21\n\n(MEASURE)\nG90\nM30\n".replace("\n", newline))
  expect [2, 4, 6, 7].map(number => job.place_after(number)) == [1, 2, 3, 4]
}

test "a line that no section holds, or that no command follows, has no place after it" {
  job = Job.read("%\nO1\n\nG21\n \t\nG90\nM30\n(DONE)\n%{each("", "\n", "\r\n")}")
  expect job.place_after(each(1, 2, 9)) fails :framing
  expect job.place_after(each(3, 5)) fails :blank
  expect job.place_after(7) fails :last_command
  expect job.place_after(8) fails :after_commands
  expect job.place_after(each(10, Int.max_value())) fails :past_end
}

test "in a job with no end, comments don't count as a command that follows" {
  job = Job.read("G21\nG90\n(ONE)\n(TWO)\n")
  expect job.place_after(1) == 1
  expect job.place_after(2) fails :last_command
  expect job.place_after(each(3, 4)) fails :after_commands
}
