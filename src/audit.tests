import ./helpers { two_slots }
import ./sections { Settings, cut }

const five_mm = Clearance { height: 5, units: :millimeters }

fn two_sections(source: Str = two_slots) -> List<Section> {
  cut(Job.read(source), Settings { memory: 200, clearance: five_mm })
}

fn passes_after_replacing(index: Size, right: Str, wrong: Str, source: Str = two_slots) -> Bool {
  var sections = two_sections(source)
  sections[index].bytes = sections[index].bytes.replace(right, wrong)
  sections[index].opening = sections[index].opening.replace(right, wrong)
  passes(Job.read(source), sections, five_mm)
}

test "the real sections pass" { expect passes(Job.read(two_slots), two_sections(), five_mm) }

test "a section that's missing, repeated or out of order is caught" {
  all = two_sections()
  order: List<Size> = each([], [0], [1], [1, 0], [0, 0, 1])
  expect not passes(Job.read(two_slots), order.map(index => all[index]), five_mm)
}

test "a wrong setting in an opening is caught" {
  (right, wrong) =
    each(("F120.", "F12."), ("G1 F", "F"), ("G21", "G20"), ("T1", "T2"), ("M8", "M7"))
  expect not passes_after_replacing(1, right, wrong)
}

test "an opening that moves sideways before it has risen is caught" {
  expect not passes_after_replacing(1, "G90 G54", "G90 G54 G0 X9.")
  expect not passes_after_replacing(1, "H1 Z5.", "H1 Z5. {each("X9.", "Y9.")}")
}

test "a changed line of the job is caught" { expect not passes_after_replacing(0, "X40.", "X41.") }

test "a closing that moves or doesn't end is caught" {
  expect not passes_after_replacing(0, "M9", "Z0")
  expect not passes_after_replacing(0, "M30", "M0")
}

test "a trip home that was added is caught" {
  expect not passes_after_replacing(1, "G90 G54", "G90 G54 G28 Z0")
  expect not passes_after_replacing(0, "M9", "G28 X0")
}

test "a trip straight up is caught too, if the job never goes home" {
  expect not passes_after_replacing(1, "G90 G54", "G91 G28 Z0.\nG90 G54")
}

test "in a job that goes home, an opening that doesn't go straight there before M6 is caught" {
  source = two_slots.replace("G0 Z25.", "G28 Z9.")
  expect passes_after_replacing(1, "M6", "M6", source)
  (right, wrong) = each(
    ("G91 G28 Z0.\n", ""),
    ("G91 G28 Z0.", "G90 G28 Z0."),
    ("G91 G28 Z0.", "G91 G28 Z-1."),
    ("G91 G28 Z0.", "G91 G28 X0. Z0."),
    ("G91 G28 Z0.", "G91 G28 Z0.\nG28 Z0."),
    ("G91 G28 Z0.\nG90 G54\nT1 M6", "T1 M6\nG91 G28 Z0.\nG90 G54"),
  )

  expect not passes_after_replacing(1, right, wrong, source)
}

test "a section that can't be read, or is cut short, is caught" {
  expect not passes_after_replacing(1, "M8", "M88")

  var sections = two_sections()
  sections[1].bytes = copy "G21\nM30\n".bytes
  expect not passes(Job.read(two_slots), sections, five_mm)
}
