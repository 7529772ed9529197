import ./clearance { Clearance }
import ./helpers { at_fifty, five_mm, two_slots }
import ./lift { Lifting }

fn refusal(
  source: Str,
  numbers: [Int],
  lifting: Lifting? = none,
  clearance: Clearance = five_mm,
) -> Text {
  job = Job.read(source)
  rules = Rules { clearance, lifting, uses_lengths: job.uses_tool_lengths() }
  check(job, Set.of(numbers), rules) catch CannotEnd(e) { return "{e}" }
  "accepted"
}

// Lists the one line of a job that has only its end after that.
fn reason_after(line: Str, lifting: Lifting? = none, clearance: Clearance = five_mm) -> Text {
  refusal("G21 G90 {line}\nM30", [1], lifting, clearance)
    .trim_prefix("line 1 can't end a section: ")
}

test "a list of lines has only their numbers, from 1, and commas between them" {
  expect LineList.read("4500,012,1,12")?.numbers == [4500, 12, 1, 12]
  expect LineList.read("9223372036854775807")?.numbers == [Int.max_value()]
  expect LineList.read(each("", "5,", ",5", "5,,12", "5, 12", "N5", "+5", "-5", "5.", "3-5"))
    is none
  expect LineList.read(each("0", "5,00", "9223372036854775808", "18446744073709551621")) is none
}

test "a line may be listed if it allows a cut, or with --lift, a lift" {
  expect refusal(two_slots, [7, 10, 11, 14], each(none, at_fifty)) == "accepted"
  expect refusal(two_slots, [8, 9, 12, 13], at_fifty) == "accepted"
}

test "the lowest line that can't end a section is named, whatever is wrong with it" {
  expect refusal(two_slots, [99, 10, 15])
    == "line 15 can't end a section: it's the job's last command"
  expect refusal(two_slots, [99, 15, 9]).starts_with("line 9 can't")
  expect refusal(two_slots, [9, 2]) == "line 2 can't end a section: it's a % or O line"
}

test "a line that leaves the tool down is refused, and --lift is named only if it would help" {
  too_low = "Z4.999 is below the clearance height of 5mm"
  expect reason_after("G1 X0. Y0. Z4.999 F9.") == too_low
  expect reason_after("G1 X0. Y0. Z4.999 F9. M3")
    == "{too_low}. If the tool can come straight up, --lift allows a cut there."
}

test "a Z that may be too low is refused, and --whole-units is named only if it would help" {
  lifting: Lifting? = each(none, at_fifty)
  doubt = "Z7 has no point, and may be below the clearance height of 5mm"
  expect reason_after("G1 X0. Z7 F9. M3", lifting) == doubt
  expect reason_after("G1 X0. Y0. Z7 F9. M3", lifting)
    == "{doubt}. If the controller reads Z5 as Z5.0, --whole-units allows a cut there."
}

test "a line whose state can't be restated is refused" {
  lifting: Lifting? = each(none, at_fifty)
  expect reason_after("G0 X0. Y0.", lifting) == "Z isn't known there"
  expect reason_after("G0 X0. Z5.", lifting) == "Z is high enough, but X or Y isn't known"
  expect refusal("G21 G90 G0 X0. Y0. Z9.\nG43 H1 Z9.\nM30", [1], lifting)
    .contains("but G43 isn't in effect")
}

test "with --lift, a refusal says what prevents one" {
  in_a_cut = "G1 X0. Y0. Z-1. F9."
  (lines, cause) = each(
    ("T1 M6\nG2 X0. Y0. Z-1. R9. F9. M3", "G2 or G3 is in effect"),
    ("T1 M6\n{in_a_cut} M5", "the spindle isn't running"),
    ("T1 M6\nG0 X0. Y0. Z-1. M3", "the job hasn't stated a feed"),
    ("T5 M6\n{in_a_cut} M3", "the tool is in --no-lift"),
    ("T1\n{in_a_cut} M3", "the job hasn't loaded a tool"),
  )

  expect refusal("G21 G90 {lines}\nM30", [2], Lifting { ..at_fifty, no_lift: [5] })
    .contains("Z-1. is below the clearance height of 5mm, and there's no lift, since {cause}")
}

test "a lift to a height that can't be written is refused too" {
  far_up = Clearance { height: 999_999_999, units: :inches }
  expect reason_after("G1 X0. Y0. Z-1. F9. M3", at_fifty, far_up).ends_with("too many digits")
}

test "a change by hand is only given as the reason if there's no other" {
  (line, reason) = each(
    ("G0 Z5. M3", "but the tool may have been changed by hand"),
    ("G0 Z5.", "since a pause or a tool change"),
    ("G2 Z5. I1. F9. M3", "can't be restated without a move"),
    ("G1 Z-1. F9. M3", "since the tool may have been changed by hand"),
    ("G2 Z-1. I1. F9. M3", "can't be restated without a move"),
    ("G1 Z-1. F9. M5", "since the spindle isn't running"),
    ("G0 Z-1. M3", "since the job hasn't stated a feed"),
  )

  source = "G21 G90 T1 M6 M3\nT5 M0\nX0. Y0. {line}\nM30"
  expect refusal(source, [3], at_fifty).ends_with(reason)
}
