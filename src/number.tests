fn restated(text: Str) -> Text? { Number.parse(text).map(number => "{number}") }
fn parsed(text: Str) -> Number { Number.parse(text) else panic("the test's number is valid") }

test "a number keeps its value, and whether it had a point" {
  expect restated("10") == "10"
  expect restated("10.") == "10."
  expect restated("+010.000") == "10."
  expect restated("-.25") == "-0.25"
  expect restated("-0.") == "0."
  expect restated("999999999.999999999") == "999999999.999999999"
}

test "a number that can't be held exactly is refused" {
  text = each("", "-", ".", "1.2.3", "1-2", "--1", "1e3", "0.0000000001", "1000000000")
  expect Number.parse(text) is none
}

test "a restated number reads back with the same value" (number: Number) {
  expect parsed("{number}").value == number.value
}

test "sums are exact" {
  expect parsed("0.1").plus(parsed("0.2")) == parsed("0.3")
  expect parsed("1").plus(parsed("2")) == parsed("3")
  expect parsed("0.").plus(parsed("2")) == parsed("2")
  expect parsed("1").plus(parsed("0.")) == parsed("1")
  expect not parsed("1").can_add(parsed("2."))
  expect parsed("999999999").plus(parsed("1")) is none
}

test "only a whole number names a code" {
  expect parsed("01").whole() == 1
  expect parsed("54.1").whole() is none
  expect parsed("-1").whole() is none
}

type NineDigits = Int where 0 <= it <= 999_999_999
type Places = Int where 0 <= it <= 9

test "a number has exactly the value that was written, and is restated with it" (
  is_negative: Bool,
  whole: NineDigits,
  digits: NineDigits,
  places: Places?,
) {
  scale = 10.pow(9 - (places else 0))
  fraction = if places is some(count) { ".{digits.zero_pad(9)[..count]}" } else { "" }
  number = parsed("{if is_negative { "-" } else { "" }}{whole}{fraction}")
  billionths = whole * 1_000_000_000 + digits / scale * scale
  expect number.value.units == if is_negative { -billionths } else { billionths }
  expect number.has_point == (places is not none)
  expect parsed("{number}") == number
}
