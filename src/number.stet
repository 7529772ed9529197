// The numbers of G-code, held exactly, so that restating one never moves an endpoint.

pub type Exact = Decimal(9)

// Two of these can always be added without overflow.
pub type Amount = Exact where -1_000_000_000 < it < 1_000_000_000

// Some controllers read X10 as ten of their smallest steps, and X10. as ten whole units. So a
// number remembers whether it had a point, and is restated the same way.
pub data Number { value: Amount, has_point: Bool }

pub type Positive = Number where it.value > 0, "must be above zero"

// Returns none unless the text is a plain decimal, such as "-1.5", "10." or ".25", that fits.
pub fn Number.parse(text: Str) -> Number? {
  // The library would accept an exponent, but in G-code an E begins another word.
  if text.has('e') or text.has('E') { return none }
  Number { value: try Amount.of(try Exact.read(text)), has_point: text.has('.') }
}

pub Number is Shown {
  fn text(self) -> Text {
    shortest = @value.text().without_trailing_zeros()
    if @has_point and not shortest.has('.') { "{shortest}." } else { shortest }
  }
}

pub Number is FromText {
  misfit = "must be a number"

  fn read(text: Str) -> Number? { Number.parse(text) }
}

// No one number means X1. plus X5 on every controller. Zero is the same with or without a point.
pub fn Number.can_add(self, step: Number) -> Bool {
  @has_point == step.has_point or @value == 0 or step.value == 0
}

// Returns none if the sum is too large.
pub fn Number.plus(self, step: Number) -> Number? {
  require @can_add(step)

  has_point = if step.value == 0 { @has_point } else { step.has_point }
  Number { value: try Amount.of(@value + step.value), has_point }
}

// Returns none for a fraction or a negative number, which can't name a code or a tool.
pub fn Number.whole(self) -> u32? {
  claim if result is some(code) { @value.units == code * 1_000_000_000 }
  claim if result is none { @value.units < 0 or @value.units % 1_000_000_000 != 0 }

  if @value % 1 != 0 { return none }
  u32.of(@value.to_int(:down))
}
