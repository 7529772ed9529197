import ./helpers { at_fifty, finishing_pass, five_mm, two_slots }
import ./lift { Lifting }
import ./sections { cut }

const plain = Settings { memory: 200, clearance: five_mm }
const with_lifts = Settings { memory: 160, clearance: five_mm, lifting: at_fifty }

fn two_sections(source: Str = two_slots) -> List<Section> { cut(Job.read(source), plain) }

fn passes_after_replacing(index: Size, right: Str, wrong: Str, source: Str = two_slots) -> Bool {
  var sections = two_sections(source)
  sections[index].bytes = sections[index].bytes.replace(right, wrong)
  sections[index].opening = sections[index].opening.replace(right, wrong)
  passes(Job.read(source), sections, plain)
}

test "the real sections pass" { expect passes(Job.read(two_slots), two_sections(), plain) }

test "a section that's missing, repeated or out of order is caught" {
  all = two_sections()
  order: List<Size> = each([], [0], [1], [1, 0], [0, 0, 1])
  expect not passes(Job.read(two_slots), order.map(index => all[index]), plain)
}

test "a wrong setting in an opening is caught" {
  (right, wrong) =
    each(("F120.", "F12."), ("G1 F", "F"), ("G21", "G20"), ("T1", "T2"), ("M8", "M7"))
  expect not passes_after_replacing(1, right, wrong)
}

test "an opening that moves sideways before it has risen is caught" {
  expect not passes_after_replacing(1, "G90 G54", "G90 G54 G0 X9.")
  expect not passes_after_replacing(1, "H1 Z5.", "H1 Z5. {each("X9.", "Y9.")}")
}

test "a changed line of the job is caught" { expect not passes_after_replacing(0, "X40.", "X41.") }

test "a closing that moves or doesn't end is caught" {
  expect not passes_after_replacing(0, "M9", "Z0")
  expect not passes_after_replacing(0, "M30", "M0")
}

test "a trip home that was added is caught" {
  expect not passes_after_replacing(1, "G90 G54", "G90 G54 G28 Z0")
  expect not passes_after_replacing(0, "M9", "G28 X0")
}

test "a trip straight up is caught too, if the job never goes home" {
  expect not passes_after_replacing(1, "G90 G54", "G91 G28 Z0.\nG90 G54")
}

test "in a job that goes home, an opening that doesn't go straight there before M6 is caught" {
  source = two_slots.replace("G0 Z25.", "G28 Z9.")
  expect passes_after_replacing(1, "M6", "M6", source)
  (right, wrong) = each(
    ("G91 G28 Z0.\n", ""),
    ("G91 G28 Z0.", "G90 G28 Z0."),
    ("G91 G28 Z0.", "G91 G28 Z-1."),
    ("G91 G28 Z0.", "G91 G28 X0. Z0."),
    ("G91 G28 Z0.", "G91 G28 Z0.\nG28 Z0."),
    ("G91 G28 Z0.\nG90 G54\nT1 M6", "T1 M6\nG91 G28 Z0.\nG90 G54"),
  )

  expect not passes_after_replacing(1, right, wrong, source)
}

test "a section that can't be read, or is cut short, is caught" {
  expect not passes_after_replacing(1, "M8", "M88")

  var sections = two_sections()
  sections[1].bytes = copy "G21\nM30\n".bytes
  expect not passes(Job.read(two_slots), sections, plain)
}

fn lift_passes_after_replacing(index: Size, right: Str, wrong: Str) -> Bool {
  job = Job.read(finishing_pass())
  var sections = cut(job, with_lifts)
  sections[index].bytes = sections[index].bytes.replace(right, wrong)
  sections[index].opening = sections[index].opening.replace(right, wrong)
  passes(job, sections, with_lifts)
}

test "a lift only passes if it was asked for, and its tool isn't listed" {
  job = Job.read(finishing_pass())
  sections = cut(job, with_lifts)
  expect passes(job, sections, with_lifts)

  lifting: Lifting? = each(none, Lifting { ..at_fifty, no_lift: [7, 3] })
  expect not passes(job, sections, Settings { ..with_lifts, lifting })
}

test "a way up that's missing, too low, slanted or late is caught" {
  wrong = each("M5", "G90 G0 Z4.999\nM5", "G90 G0 Z5\nM5", "G90 G0 X0. Z5.\nM5", "M5\nG90 G0 Z5.")
  expect not lift_passes_after_replacing(0, "G90 G0 Z5.\nM5", wrong)
}

test "a way down that's too fast, too deep, slanted or early is caught" {
  (right, wrong) = each(
    ("G1 Z-1. F50.\nF100.", "G0 Z-1.\nG1 F100."),
    ("F50.", "F100."),
    ("G1 Z-1. F50.", "G1 Z-2. F50.\nZ-1."),
    ("X10. Y16.\nG1 Z-1.", "X0. Y16.\nG1 X10. Z-1."),
    ("S8000 M3\nX10. Y16.\nG1 Z-1. F50.", "X10. Y16.\nG1 Z-1. F50.\nS8000 M3"),
    ("G1 Z-1. F50.\n", ""),
  )

  expect not lift_passes_after_replacing(1, right, wrong)
}
