// The lines that the user lists in --cut-after, and the refusal if one can't end a section.
import ./job { Job }
import ./rules { Remedy, Rules }

// Line numbers with commas between them.
pub data LineList { numbers: List<Int> }

pub LineList is Shown {
  fn text(self) -> Text { @numbers.map(number => "{number}").join(",") }
}

pub LineList is FromText {
  misfit = "must be line numbers, counted from 1, with commas between them, such as 120,4500"

  fn read(text: Str) -> LineList? {
    var numbers = List<Int>()
    for digits in text.split(',') { numbers.push(try Int.of(try digits.parse_digits(10))) }
    if numbers.has(0) { none } else { LineList { numbers } }
  }
}

pub data CannotEnd { line: Int, reason: Text }

pub CannotEnd is Shown {
  fn text(self) -> Text { "line {@line} can't end a section: {@reason}" }
}

// Fails for the lowest of the lines that allows neither a cut nor a lift after it.
pub fn check(job: Job, numbers: Set<Int>, rules: Rules) {
  claim if succeeds {
    every number in numbers {
      any place in 1..job.lines.size {
        line = job.lines[place - 1]
        line.number == number and rules.verdict(line.after) is :allowed(_)
      }
    }
  }

  for line in numbers.keys().sorted() {
    place = job.place_after(line) catch e { fail CannotEnd { line, reason: e.message } }
    state = job.machine_at(place)
    :refused(cause) = rules.verdict(state) else continue
    var reason = cause.message(rules.clearance)
    if Remedy.all.first_where(remedy => rules.is_helped_by(remedy, state)) is some(found) {
      reason += ". {found.advice("there")}"
    }

    fail CannotEnd { line, reason }
  }
}
