import ./audit
import ./clearance { Clearance }
import ./cuts { job_start }
import ./helpers { at_fifty, finishing_pass, five_mm, two_slots, zigzag }
import ./layout { lift_count }
import ./lift { Lifting }
import ./model { Arc, Habits, Mill, Move, OneToThree, Setting, Setup, Step, job_of }
import ./number { Number }
import ./too_large { least_memory }

fn settings_with(memory: Size, lifting: Lifting? = none, whole_units: Bool = false) -> Settings {
  Settings { memory, clearance: Clearance { ..five_mm, whole_units }, lifting }
}

fn texts(
  source: Str,
  memory: Size,
  lifting: Lifting? = none,
  whole_units: Bool = false,
) -> List<Text> {
  sections = cut(Job.read(source), settings_with(memory, lifting, whole_units))
  sections.map(section => section.bytes.utf8_lossy().lines().join(" / "))
}

fn refusal(source: Str, memory: Size, lifting: Lifting? = none, whole_units: Bool = false) -> Text {
  settings = settings_with(memory, lifting, whole_units)
  _ = cut(Job.read(source), settings) catch TooLarge(e) { return "{e}" }
  "accepted"
}

fn last_lines(job: Job, sections: [Section]) -> List<Int> {
  sections.map(section => job.lines[section.to - 1].number)
}

fn cut_after(
  source: Str,
  memory: Size,
  numbers: [Int],
  lifting: Lifting? = none,
  whole_units: Bool = false,
) -> List<Int> {
  job = Job.read(source)
  settings = Settings { ..settings_with(memory, lifting, whole_units), cut_after: Set.of(numbers) }
  last_lines(job, cut(job, settings))
}

// Worked examples

test "each section has an opening, its share of the lines, and closing stops" {
  expect texts(two_slots, 200) == [
    "% / O0042 (TWO SLOTS) / (SECTION 1) / G21 G90 G54 / T1 M6 / S2000 M3 / G0 X0. Y0."
      + " / G43 H1 Z5. M8 / G1 Z-1. F120. / X40. (FIRST SLOT, FROM LEFT TO RIGHT) / Z5. / Y20."
      + " / M5 / M9 / M30 / %",
    "% / O0042 (TWO SLOTS) / (SECTION 2) / G21 / G90 G54 / T1 M6 / G0 G43 H1 Z5. / S2000 M3"
      + " / X40. Y20. / M8 / G1 F120. / Z-1. (SECOND SLOT, FROM RIGHT TO LEFT, AND THEN UP AND AWAY)"
      + " / X0. / G0 Z25. / M30 / %",
  ]
}

test "a job that just fits stays whole" {
  exact = two_slots.size + "(SECTION 1)\n".size
  expect texts(two_slots, exact).size == 1
  expect texts(two_slots, exact - 1).size == 2
}

test "a job with no end is given the closing stops" {
  expect texts("G21 G90 G0 Z5", 99) == ["(SECTION 1) / G21 G90 G0 Z5 / M5 / M9 / M30"]
}

test "the added lines end as the job's do" {
  sections = cut(Job.read(two_slots.replace("\n", "\r\n")), settings_with(220))
  expect sections.size == 2
  for section in sections { expect not section.bytes.replace("\r\n", "").has('\n') }
}

test "a refusal names the lines that don't fit, and the least memory that would do" {
  expect refusal(two_slots, 173)
    == "lines 12 to 14 don't fit in a section of 173 bytes, and have no place to cut at or above"
      + " 5mm. If the tool can come straight up, --lift allows a cut after line 12."
      + " The job needs a memory of at least 174 bytes."
  expect refusal(two_slots, 174) == "accepted"
}

test "a refusal says why a clear place wasn't used" {
  expect refusal("G21 G90 G0 Z9\nZ10\nZ11\nM30", 30, whole_units: true)
    .contains("Z is high enough after line 1, but X or Y isn't known.")
}

test "a refusal names a change by hand, and doesn't offer a lift after it" {
  message = refusal(finishing_pass().replace("S8000", "T5 M0\nS8000"), 160)
  expect message.contains("after line 5, but the tool may have been changed by hand.")
  expect not message.contains("--lift")
}

test "a refusal names the line that mixed numbers with and without a point" {
  axis = each("X", "Y", "Z")
  source =
    "G21 G90 G0 X1. Y1. Z1.\nG91 {axis}5\nZ9. ({"a".repeat(40)})\nZ-9. ({"b".repeat(40)})\nM30"
  expect refusal(source, 99, whole_units: true).contains("Line 2 loses the position")
  expect refusal(source.replace("5", "5."), 110, whole_units: true) == "accepted"
  expect not refusal(source.replace("G91", each("G90", "G91 G28")), 50, whole_units: true)
    .contains("loses")
}

test "a job that uses tool lengths isn't cut before the first one is in effect" {
  source = "G21 G90 G0 X0 Y0 Z200 ({"a".repeat(40)})\nG43 H1 Z0 ({"b".repeat(40)})\nM30"
  expect refusal(source, 99, whole_units: true).contains("after line 1, but G43 isn't in effect")
  expect refusal(source.replace("G43 H1 ", ""), 99, whole_units: true) == "accepted"
}

test "an earlier cut is chosen if only its shorter opening leaves room" {
  // Cutting after the packed line would take 2 more bytes to restate than the line itself has.
  source = "G21 G90 G0 X0 Y0 Z5 ({"a".repeat(40)})\nS1M3T2\nZ0 ({"b".repeat(44)})\nM30"
  expect texts(source, 93, whole_units: true)[1].contains("X0 Y0 / S1M3T2 / Z0")
}

test "a step that had no point isn't restated with one" {
  // An old controller may read X5000 as 5mm, but X5000. is always 5 meters.
  source = "G21 G90 G0 X0. Y0. Z9. ({"a".repeat(40)})\nG91 X5000\nZ-9. ({"b".repeat(40)})\nM30"
  expect texts(source, 99)[1].contains("G0 Z9. / X5000 Y0. / G91")
}

test "a pass that never rises is cut by lifting the tool, and feeding it back down" {
  expect texts(finishing_pass(), 160, at_fifty) == [
    "(SECTION 1) / G21 G90 / T3 M6 / S8000 M3 / G0 X0. Y0. Z5. / G1 Z-1. F100. / X10. Y10."
      + " / X40. Y11. / X10. Y12. / X40. Y13. / X10. Y14. / X40. Y15. / X10. Y16."
      + " / G90 G0 Z5. / M5 / M9 / M30",
    "(SECTION 2) / G21 / G90 / T3 M6 / G0 Z5. / S8000 M3 / X10. Y16. / G1 Z-1. F50. / F100."
      + " / X40. Y17. / X10. Y18. / X40. Y19. / X10. Y20. / X40. Y21. / X10. Y22. / X40. Y23."
      + " / G0 Z5. / M30",
  ]
}

test "the least memory allows for lifts, and counts their lines" {
  expect refusal(finishing_pass(), 102, at_fifty).contains("at least 103 bytes")
  expect refusal(finishing_pass(), 103, at_fifty) == "accepted"
  expect texts(finishing_pass(), 103, at_fifty).size > 10
}

test "a refusal only names --lift if that would allow a lift among the lines at fault" {
  plunge = "G0 X0. Y0. Z5.\nG1 Z-1. F100.\n"
  source = each(
    "G21 G90\n{plunge}{zigzag(20)}M30",
    "G21 G90 M3\n{plunge}M5 Z5.\n{plunge}{zigzag(20)}M30",
    "G21 G90\n{plunge}{zigzag(20)}Z5.\nM3\n{plunge}X1.\nM30",
    "G21 G90\n{plunge}{zigzag(20)}M3",
  )

  expect refusal(source, 160).contains("don't fit") and not refusal(source, 160).contains("lift")
}

test "with --lift, a refusal says that there's no place for one either" {
  expect refusal(finishing_pass(), 100, at_fifty)
    == "lines 7 to 7 don't fit in a section of 100 bytes, and have no place to cut at or above 5mm,"
      + " or to lift the tool. The job needs a memory of at least 103 bytes."
}

test "a lift's lines end as the job's do" {
  sections = cut(Job.read(finishing_pass().replace("\n", "\r\n")), settings_with(180, at_fifty))
  expect sections[0].ends_with_lift()
  for section in sections { expect not section.bytes.replace("\r\n", "").has('\n') }
}

test "each listed line ends a section, even if the job would fit in one" {
  expect cut_after(two_slots, 999, [14, 7, 10, 11], each(none, at_fifty)) == [7, 10, 11, 14, 15]
}

test "a listed line ends a section, even if a cut just before it would leave more room" {
  source = "G21 G90 G0 X0 Y0 Z5\nS1M3T2\nZ0\nM30"
  expect cut_after(source, 999, [2], whole_units: true) == [2, 4]
}

test "a listed line with the tool down needs a lift, even if the job would fit without one" {
  expect cut_after(finishing_pass(), 999, [7], at_fifty) == [7, 21]
  expect cut_after(finishing_pass(), 999, [7]) fails listed.CannotEnd { line: 7, .. }
}

test "a listed lift with no room for its way up isn't passed over for a clear place after it" {
  // Lines 1 to 3 take a byte more with a way up than lines 1 to 4 do with none.
  source = "G21 G90 G0 X0 Y0 Z5 M3 ({"a".repeat(60)})\nG1 F9\nZ0\nG90 G0 Z5\nM30"
  expect cut_after(source, 127, [4], at_fifty, whole_units: true) == [4, 5]
  expect cut_after(source, 127, [3, 4], at_fifty, whole_units: true) == [2, 3, 4, 5]
}

test "a listed line that can't end a section is reported before a lack of memory" {
  expect cut_after(two_slots, 1, [15]) fails listed.CannotEnd { line: 15, .. }
}

// Generated jobs

// The steps are repeated, so that each meets the state that the later ones leave.
fn repeated_job(setup: Setup, steps: [Step]) -> Text { job_of(setup, steps + steps + steps) }

// The clearance is Z5 in the job's units, and the memory is near the least that will do, which
// makes for many cuts. Each pick lists one of the lines that can end a section.
fn tight_settings(
  job: Job,
  setup: Setup,
  spare: u8,
  waits: Bool,
  lifting: Lifting?,
  picks: [u8] = [],
) -> Settings {
  var settings = Settings {
    memory: 0,
    clearance: Clearance { height: if setup.is_in_inches { 127 } else { 5 }, units: :millimeters },
    spin_up: if waits { Number.parse("2.") } else { none },
    lifting,
  }

  listable = possible_cuts(job, settings).map(each => job.lines[each.place - 1].number)
  if not listable.is_empty() {
    settings.cut_after = Set.of(picks.map(pick => listable[pick % listable.size]))
  }

  Settings { ..settings, memory: least_memory(job, possible_cuts(job, settings)) + spare / 4 }
}

// Running the sections on the model mill

type Lifts = never_lifted | any_tool | all_but(OneToThree)

fn Lifts.lifting(self) -> Lifting? {
  match self {
    :never_lifted => none
    :any_tool => at_fifty
    :all_but(tool) => Lifting { ..at_fifty, no_lift: [u32(tool)] }
  }
}

// The way down retraces the way up, at the lift's feed, with the same tool turning the same way.
fn expect_round_trip(up: Move, down: Move, lifts: Lifts) {
  expect lifts != :never_lifted
  expect up.from[..2] == up.to[..2] and up.from[2] < up.to[2]
  expect down.from == up.to and down.to == up.from
  expect down.modes.get(:feed) == "F50."
  expect up.spindle != "M5" and down.spindle == up.spindle and down.coolant == up.coolant
  expect down.modes.get(:tool) == up.modes.get(:tool)
  if lifts is :all_but(listed) {
    expect up.modes.get(:tool) is some(tool) and tool != "T{listed}"
  }
}

// The model mill after it has run every section, and what it did at the cuts.
data Replay {
  mill: Mill,
  ways_up: List<Move> = [],
  stopped_spindles: List<Text> = [],  // each M3 or M4 that a closing had to stop
}

// Checks that each section stops the machine, and that the tool is clear before the next begins.
// `whole` has run the job in one piece.
fn replay_sections(sections: [Section], whole: Mill) -> Replay {
  var replay = Replay { mill: Mill { habits: whole.habits } }
  edit mill = replay.mill
  for index, section in sections {
    if index > 0 {
      expect mill.tip()[2] >= 5 * mill.unit()

      // Without a length, that isn't the height of the tool's tip.
      expect mill.length() != 0 or not whole.has_used_lengths

      // With a T beside every M6, only a tool that the job itself left waiting is allowed for.
      mill.disturb(chooses_tool: whole.has_had_lone_m6)
    }

    text = section.bytes.utf8_lossy()
    before_stops = text.trim_suffix("M5\nM9\nM30\n")
    mill.run(before_stops)
    if ends_with_way_up(before_stops) {
      replay.ways_up.push(mill.moves.last() else panic("a way up is a move"))
    }

    if mill.spindle != "M5" { replay.stopped_spindles.push(mill.spindle) }
    mill.run(text[before_stops.size..])
    expect mill.has_ended and mill.spindle == "M5" and mill.coolant.is_empty()
  }

  replay
}

// This goes by the file, so as not to trust the program's own `Section.way_up`. A generated job's
// lines begin with N, but for comments and its M2 or M30, so a last one that begins with G was
// added.
fn ends_with_way_up(before_stops: Str) -> Bool {
  before_stops.lines().last() is some(last) and last.starts_with("G")
}

// A spindle that a closing has to stop is one that the next opening has to start.
fn expect_spin_ups(replay: Replay, waits: Bool) {
  var spin_ups = List<Text>()
  for spindle in replay.stopped_spindles {
    spin_ups.push(spindle)
    if waits { spin_ups.push("P2.") }
  }

  expect replay.mill.spin_ups == spin_ups
}

// Each added feed undoes a lift. Every other added move is a level or upright rapid to a clear
// height.
fn expect_safe_added_moves(replay: Replay, whole: Mill, lifts: Lifts) {
  added_moves = replay.mill.moves.filter(move => move.label is none)
  ways_down = added_moves.filter(move => move.modes.get(:motion) == "G1")
  expect ways_down.size == replay.ways_up.size
  for index, down in ways_down { expect_round_trip(replay.ways_up[index], down, lifts) }
  for added in added_moves.filter(move => not ways_down.has(move)) {
    expect added.modes.get(:motion) == "G0" and added.tip_height >= 5 * whole.unit()
    expect added.from[2] == added.to[2] or added.from[..2] == added.to[..2]
  }
}

// Z is at home for every added tool change, by a trip straight up, just if the job ever sends it.
fn expect_trips_home(in_pieces: Mill, whole: Mill) {
  changes = in_pieces.added_changes_at_home
  expect changes.all(is_at_home => is_at_home == whole.has_sent_z_home)
  expect in_pieces.added_trips.size == changes.count(is_at_home => is_at_home)
  for trip in in_pieces.added_trips {
    expect trip.via == trip.from and trip.to[..2] == trip.from[..2]
  }
}

// The sections make the job's own moves, which are those with a label, and add nothing unsafe.
fn expect_mill_agrees(source: Str, sections: [Section], habits: Habits, waits: Bool, lifts: Lifts) {
  var whole = Mill { habits }
  whole.run(source)
  replay = replay_sections(sections, whole)
  expect replay.mill.moves.filter(move => move.label is not none) == whole.moves
  expect_spin_ups(replay, waits)
  expect_safe_added_moves(replay, whole, lifts)
  expect_trips_home(replay.mill, whole)
}

test "a model mill makes the same moves from the sections as from the job" (
  setup: Setup,
  steps: List<Step>,
  habits: Habits,
  spare: u8,
  waits: Bool,
  lifts: Lifts,
  picks: List<u8>,
) {
  source = repeated_job(setup, steps)
  job = Job.read(source)
  settings =
    tight_settings(job, setup, spare, waits, lifts.lifting(), picks.first_items(each(0, 4)))
  sections = cut(job, settings)
  expect audit.passes(job, sections, settings)
  expect sections.all(section => section.bytes.size <= settings.memory)
  expect_mill_agrees(source, sections, habits, waits, lifts)
}

fn every_kind_of_step() -> List<Step> {
  var steps: List<Step> = [
    :feed(2),
    :speed(2),
    :length(2),
    :choose_tool(2),
    :change_tool(2),
    :change_tool_in_two_lines(2),
  ]
  for setting in Setting.all { steps.push(:set(setting)) }
  for shape in Arc.all { steps += [:arc(true, shape), :arc(false, shape)] }
  steps
}

// Generated jobs only reach a given command by chance, and a cut just after it by more chance.
test "the model mill agrees after each command, at every place that allows a cut or a lift" {
  setup = Setup { is_in_inches: each(false, true), is_bare: each(false, true) }
  is_strict = each(false, true)
  habits = Habits {
    pauses_stop_spindle: is_strict,
    home_cancels_length: is_strict,
    counts_steps: is_strict,
    loads_waiting_tool: is_strict,
    changes_by_hand: is_strict,
  }

  for step in every_kind_of_step() {
    // With a long comment at each end, the job needs whichever cut it's offered. It stops with the
    // tool down, so that none is offered after the second comment.
    padding = "({"a".repeat(400)})\n"
    raised: List<Step> = [step, :travel(1, 2), :rise(false, 3), :restart]
    lowered: List<Step> = [:cut(1, -1), step, :travel(2, 1), :cut(2, -2), :set(:stop_spindle)]
    lines = job_of(setup, raised + lowered)
    source = padding + lines.replace("\nM", "\n{padding}M")
    job = Job.read(source)
    settings = tight_settings(job, setup, spare: 0, waits: is_strict, lifting: at_fifty)
    cuts = possible_cuts(job, settings)
    expect cuts.any(offered => offered.is_lift())
    for offered in cuts {
      sections = layout.sections_of(job, pack.choose([offered], Budget.of(job, source.size)))
      expect sections.size == 2
      expect_mill_agrees(source, sections, habits, waits: is_strict, lifts: :any_tool)
      expect audit.passes(job, sections, settings)
    }
  }
}

// Comparing the choice of cuts with a slow search

// Tries every way to cut a job, one section at a time, and keeps the fewest lifts to each cut.
fn fewest_lifts_and_sections(job: Job, cuts: [Cut], memory: Size, numbers: [Int]) -> (Int, Int)? {
  stops = "M5{job.newline}M9{job.newline}M30{job.newline}"
  end = Cut { place: job.lines.size, offset: job.body.size }
  listed_places = numbers
    .filter_map(number => job.lines.find_where(line => line.number == number))
    .map(index => index + 1)
  var reached: List<(Cut, Int)> = [(job_start, 0)], totals = List<(Int, Int)>()
  for count in 1..=cuts.size + 1 {
    room = memory - job.head.size - "(SECTION {count}){job.newline}".size - job.tail.size
    earlier = replace(edit reached, [])
    for to in cuts + [end] {
      // A section can't run past a listed line.
      earliest = listed_places.filter(place => place < to.place).max() else 0
      closing = (to.way_up?.size else 0) + if to == end and job.has_end() { 0 } else { stops.size }

      fewest = earlier
          .filter(
            ((from, _)) => earliest <= from.place < to.place
              and from.opening.size + job.text_between(from.place, to.place).size + closing <= room
          )
          .map(((_, lifts)) => lifts)
          .min()
        else continue
      reached.push((to, fewest + if to.way_up is none { 0 } else { 1 }))
      if to == end { totals.push((fewest, count)) }
    }
  }

  totals.min()
}

// Every listed line ends a section, and no other choice that includes them is better.
fn expect_best_choice(job: Job, settings: Settings) {
  numbers = settings.cut_after.keys()
  sections = cut(job, settings)
  expect numbers.all(number => last_lines(job, sections).has(number))
  expect fewest_lifts_and_sections(job, possible_cuts(job, settings), settings.memory, numbers)
    == (lift_count(sections), sections.size)
}

// What surrounds a job's lines, all of which takes memory.
data Framing { has_marks: Bool, has_end: Bool, has_cr: Bool }

fn Framing.around(self, source: Str) -> Text {
  lines = if @has_end { source } else { source.trim_suffix("M30\n").trim_suffix("M2\n") }
  file = if @has_marks { "%\nO1\n{lines}%\n" } else { "{lines}" }
  if @has_cr { file.replace("\n", "\r\n") } else { file }
}

data DrawnJob { setup: Setup, steps: List<Step>, framing: Framing, spare: u8, waits: Bool }

// With lifts and without, the job gets the best cuts, and a refusal asks for the least memory.
fn expect_best_choice_and_memory(drawn: DrawnJob, picks: [u8]) {
  job = Job.read(drawn.framing.around(repeated_job(drawn.setup, drawn.steps)))
  settings = tight_settings(job, drawn.setup, drawn.spare, drawn.waits, each(none, at_fifty), picks)
  expect_best_choice(job, settings)

  cuts = possible_cuts(job, settings)
  least = least_memory(job, cuts)
  expect fewest_lifts_and_sections(job, cuts, least - 1, settings.cut_after.keys()) is none
  too_small = Settings { ..settings, memory: least - 1 }
  expect cut(job, too_small) fails TooLarge(e) and e.least_memory == least
}

test "no other choice of cuts needs fewer lifts, fewer sections or less memory" (drawn: DrawnJob) {
  set_time_limit(120s)
  expect_best_choice_and_memory(drawn, picks: [])
}

// This has shorter jobs, and is a test of its own, since a quick test is given far more inputs.
test "no other choice that includes the listed cuts needs fewer lifts, sections or bytes" (
  drawn: DrawnJob,
  picks: List<u8>,
) {
  set_time_limit(120s)
  shorter = DrawnJob { ..drawn, steps: drawn.steps.first_items(12) }
  expect_best_choice_and_memory(shorter, picks.first_items(4))
}

test "passes that need lifts get the fewest, in every memory and whichever line is listed" {
  (moves, passes, lists_a_line) = each((3, 6, false), (7, 6, false), (7, 2, true))
  pass = "G1 Z-1. F100.\n{zigzag(moves)}G0 Z5.\n"
  job = Job.read(finishing_pass().replace("M30", "{pass.repeat(passes)}M30"))
  numbers: List<Int> = if lists_a_line { [each(4..job.lines.size)] } else { [] }

  // Trying every memory with every line would be slow.
  memory_step = if lists_a_line { 5 } else { 1 }
  for memory in 104..200 by memory_step {
    expect_best_choice(job, Settings {
      ..settings_with(memory, at_fifty),
      cut_after: Set.of(numbers),
    })
  }
}

test "a job that fits without a lift gets the same sections as without the option" (
  setup: Setup,
  steps: List<Step>,
  spare: u8,
  waits: Bool,
  picks: List<u8>,
) {
  job = Job.read(repeated_job(setup, steps))
  settings = tight_settings(job, setup, spare, waits, none, picks.first_items(each(0, 4)))
  expect cut(job, Settings { ..settings, lifting: at_fifty }) == cut(job, settings)
}
