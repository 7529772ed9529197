fn spelled(line: [u8]) -> Text { split(line).map(word => "{word}").join(" ") }

test "words may be packed, spaced or in lower case" {
  expect spelled("N10G01X-1.50Y.5") == "N10 G1 X-1.5 Y0.5"
  expect spelled("\tg1 x 2.  y+3 ") == "G1 X2. Y3"
  expect spelled("") == ""
}

test "comments are skipped" {
  expect spelled("G0 (not Z-5; yet) Z5 ; lift (a little") == "G0 Z5"
  expect spelled("; up and away") == ""
  expect spelled("G0 Z5;") == "G0 Z5"
  expect spelled(concat(["T1 (", [0xd8], "6)"])) == "T1"
}

test "an exponent is another word" { expect spelled("X1E3") == "X1 E3" }

test "anything else is refused" {
  expect split("/G0 X1") fails :stray('/')
  expect split("#1=5") fails :stray('#')
  expect split("X1 0") fails :stray('0')
  expect split("(a\rG1 Z-5)") fails :stray('\r')
  expect split("G0 X") fails :bad_number('X')
  expect split("G0 x1.2.3") fails :bad_number('X')
  expect split("G0 (lift") fails :unclosed_comment
  expect split("G0 X1; G1 Z-5;") fails :digit_after_semicolon
}

test "commands can't hide behind a second semicolon" {
  between = each("", " ", " (plunge)", " (a; b)", " now plunge")
  expect split("G0 Z5;{between}; G1 Z-5") fails :digit_after_semicolon
  expect spelled("G0 Z5;{between}; and rest;") == "G0 Z5"
}

test "a plunge can't hide behind a line's first semicolon, or behind a slash" {
  line = each(";G1 Z-5", "(plunge); G1 Z-5", "G0 Z5;/G1 Z-5")
  expect split(line) fails :digit_after_semicolon
}

test "a digit after a semicolon has to be inside parentheses that are closed" {
  expect spelled("Z5;{each(" (PASS 2)", "(1)(2) (", " ) (a; (2)", " pass ² or ٢")}") == "Z5"
  expect spelled("(a;) Z5") == "Z5"
  bare = each(" pass 2", "0", "9", " (pass 2", " 2)", "(1) 2 (3)", "(1) (2", "(a (b) 2)")
  expect split("Z5;{bare}") fails :digit_after_semicolon
}

// What may stand between semicolons, and whether it has a digit outside parentheses.
table Part | text: Str          | has_digit: Bool {
  empty    | ""                 | false
  blank    | " "                | false
  comment  | "(up; not Z-5)"    | false
  prose    | " now a drill"     | false
  slash    | "/ or not"         | false
  numbered | " T1 is a drill"   | true
  by_macro | "G1 Z#1"           | true
  plunge   | "G1 Z-5."          | true
  remarked | " (go) z-5 (down)" | true
  unknown  | "G81 Q2"           | true
  optional | " /G1 Z-5."        | true
}

test "a line is accepted just if no bare digit follows a semicolon" (parts: List<Part>) {
  first = each("", "(start)", "N5", "G0 Z5")
  line = first + parts.map(part => ";{part.text}").join("")
  if parts.any(part => part.has_digit) {
    expect split(line) fails :digit_after_semicolon
  } else {
    expect split(line) == split(first)
  }
}

type Letter = u8 where 'A' <= it <= 'Z'

table Gap | text: Str {
  packed  | ""
  space   | " "
  tab     | "\t"
  comment | "(Z-5; %)"
}

test "words read back however they're spaced" (pieces: List<(Letter, Gap, Int)>, is_lower: Bool) {
  words = pieces.map(((letter, _, n)) => "{Char(letter)}{n % 1_000_000_000}")
  var line = ""
  for index, word in words { line += "{pieces[index].1.text}{word}" }
  expect spelled(if is_lower { line.lower_ascii() } else { line }) == words.join(" ")
}
