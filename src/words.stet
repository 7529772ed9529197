// Splits one line of G-code into its words, such as G1 and X-2.5, and skips its comments.
import ./number { Number }

pub data Word { letter: u8, number: Number }

pub Word is Shown {
  fn text(self) -> Text { "{Char(@letter)}{@number}" }
}

pub type Unreadable = stray(u8) | bad_number(letter: u8) | unclosed_comment | digit_after_semicolon

pub Unreadable is Shown {
  fn text(self) -> Text {
    match self {
      :stray(byte) if byte is '!'..='~' => "unknown command {Char(byte)}"
      :stray(byte) => "unexpected byte 0x{Int(byte).hex(2)}"
      :bad_number(letter) =>
        "{Char(letter)} needs a number with at most 9 digits on each side of its point"
      :unclosed_comment => "a comment has no closing parenthesis"
      :digit_after_semicolon =>
        "a digit follows a semicolon, where some controllers would run it as a command."
          + " Put comments in ( )"
    }
  }
}

const blanks = ascii_set(" \t")
const number_characters = ascii_set("+-.0123456789")

// The words of a line from `at` on. It's none if, before any semicolon, there's anything but words,
// blanks and comments, or if what follows one could hold a command.
pub spec fn words_from(line: [u8], at: Int) -> [Word]? {
  decreases line.size - at

  byte = line.get(at) else return []
  match byte {
    ';' => if encloses_every_digit(line[at + 1..]) { [] } else { none }
    ' ' | '\t' => words_from(line, at + 1)
    '(' => words_from(line, at + 1 + try line[at..].find(')'))
    'A'..='Z' | 'a'..='z' => {
      start = line.skip(at + 1, blanks)
      end = line.skip(start, number_characters)
      word = Word { letter: byte.upper_ascii(), number: try number_in(line[start..end]) }
      [word] + try words_from(line, end)
    }
    else => none
  }
}

// Every command has a digit, and no controller runs what's between a ( and the next ).
spec fn encloses_every_digit(text: [u8]) -> Bool {
  every at, byte in text {
    if byte is '0'..='9' {
      is_open_at(text, at) and any close in at..text.size { text[close] == ')' }
    }
  }
}

spec fn is_open_at(text: [u8], at: Int) -> Bool {
  previous = text.get(at - 1) else return false
  previous == '(' or (previous != ')' and is_open_at(text, at - 1))
}

fn number_in(digits: [u8]) -> Number? { Number.parse(digits.utf8_lossy()) }

// Takes bytes and not text, since comments from old editors often aren't UTF-8.
pub fn split(line: [u8]) -> List<Word> {
  claim if succeeds { words_from(line, 0) == result }

  if line.first_where(byte => byte < ' ' and byte != '\t') is some(control) {
    fail Unreadable.stray(control)
  }

  read_words(line)
}

fn read_words(line: [u8]) -> List<Word> {
  claim if succeeds { words_from(line, 0) == result }
  claim if fails { words_from(line, 0) is none }

  var words = List<Word>(), at = 0
  while at < line.size {
    invariant match words_from(line, at) {
      some(rest) => words_from(line, 0) == words + rest
      none => words_from(line, 0) is none
    }

    byte = line[at]
    if byte == ';' {
      // A semicolon begins a comment on some controllers, but others run what follows it.
      if has_bare_digit(line[at + 1..]) { fail Unreadable.digit_after_semicolon }
      return words
    }

    if blanks.has(byte) {
      at += 1
    } else if byte == '(' {
      at += 1 + (line[at..].find(')') else fail Unreadable.unclosed_comment)
    } else if byte.is_letter() {
      letter = byte.upper_ascii()
      start = line.skip(at + 1, blanks)
      at = line.skip(start, number_characters)
      number = number_in(line[start..at]) else fail Unreadable.bad_number(letter)
      words.push(Word { letter, number })
    } else {
      fail Unreadable.stray(byte)
    }
  }

  words
}

// Whether there's a digit that isn't inside a closed ( ).
fn has_bare_digit(text: [u8]) -> Bool {
  claim result == not encloses_every_digit(text)

  last_close = text.find_last(')')
  var is_open = false
  for at, byte in text {
    invariant is_open == is_open_at(text, at)

    will_close = last_close is some(close) and at < close
    if byte.is_digit() and not (is_open and will_close) { return true }
    if byte is '(' | ')' { is_open = byte == '(' }
  }

  false
}
