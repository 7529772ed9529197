// These tests run the real main on a simulated machine.
import server/scenarios {
  CommandResult, check_all_or_nothing, check_concurrent, read_file, run_command,
}
import ./helpers { finishing_pass, two_slots, zigzag }

// Helpers that run the command

fn with_job(source: [u8], scene: fn()) {
  scenarios.run(main, autostart: false, files: [("job.nc", source)], scene)
}

fn command(options: Str, clearance: Str = "5mm") -> Text {
  "job.nc --out out --clearance {clearance} {options}"
}

fn convert(options: Str) -> CommandResult { run_command(command(options)) }

fn saved(name: Str) -> Text { read_file("out/{name}") else panic("{name} was saved") }

fn job_line_rows() -> List<Text> {
  saved("sheet.txt")
    .lines()
    .filter_map(row => row.strip_prefix("  Job lines   ").map(text => "{text}"))
}

// Checks that the command fails with this code and writes nothing, and returns its standard error.
fn failure(exit_code: u8, arguments: Str) -> Text {
  outcome = run_command(arguments)
  expect outcome.exit_code == exit_code and outcome.stdout == ""
  expect read_file("out/section-001.nc") is none and read_file("out/sheet.txt") is none
  outcome.stderr
}

fn refusal(options: Str, clearance: Str = "5mm") -> Text { failure(1, command(options, clearance)) }

// Helpers for what it prints

fn wrote(counts: Str, warned: [Text] = []) -> CommandResult {
  CommandResult {
    stdout: "Wrote {counts}. Review sheet.txt before you run any.\n",
    stderr: warned.map(warning => "gcut: warning: {warning}\n").join(""),
  }
}

// The job is cut in two, and this is the only warning, on standard error and on the sheet.
fn expect_only_warning(options: Str, warning: Str) {
  expect convert(options) == wrote("2 sections", [warning])
  expect saved("sheet.txt").contains("WARNINGS\n  [ ] {warning}\n\n")
}

const folder_in_use = CommandResult {
  exit_code: 3,
  stderr: "gcut: can't save out: it already exists\n",
}

const feed_warning =
  "a feed ends at or above the clearance height. If it cuts metal, that height is too low."

const offset_warning = "the job names a second work offset. The clearance height must clear"
  + " everything on the table under every work offset."

// Sample jobs

const bracket: [u8] = embed "../examples/bracket.nc"
const bare_start = "G21 G90\nG0 X0. Y0."
const tool_one = "G21 G90\nT1 M6\nS900 M3\n"
const raised_start = "G21 G90\nT1 M6\nS5000 M3\nG0 X0. Y0. Z5.\n"
const square = "X10. Y10.\nX20. Y10.\nX20. Y20.\nX10. Y20.\n"

fn pocket(depth: Int = 1) -> Text { "G1 Z-{depth}. F100.\n{square}" }
fn pocket_and_rise(depth: Int) -> Text { "{pocket(depth)}G0 Z5.\n" }

// The same pocket twice, so that the job can only be cut among the lines between them.
fn two_pockets(between: Str, start: Str = bare_start) -> Text {
  "{start}\n{pocket()}{between}\n{pocket()}M30\n"
}

// The tool is up after lines 4, 10, 16 and 22.
fn three_depths() -> Text {
  "{raised_start}{pocket_and_rise(1)}{pocket_and_rise(2)}{pocket_and_rise(3)}M30\n"
}

// Line 14 is the comment, and lines 6 and 15 are blank.
fn annotated_depths() -> Text {
  "%\nO1001\n{raised_start.replace("G0", "\nG0")}{pocket_and_rise(1)}(MEASURE)\n\n"
    + "{pocket_and_rise(2)}{pocket_and_rise(3)}M30\n%\n"
}

// The command line

test "writes numbered sections and a sheet" with scenarios {
  with_job(two_slots, () => {
    expect_only_warning("--memory 200 --spin-up 2.", "line 11: {feed_warning}")
    expect saved("section-001.nc").contains("(SECTION 1)")
    expect saved("section-002.nc").contains("M3\nG4 P2.\n")
    expect read_file("out/section-003.nc") is none
    expect saved("sheet.txt").contains("Job        job.nc\n")
  })
}

test "a job with two tools is cut between them, and the sheet lists both" with scenarios {
  with_job(bracket, () => {
    expect run_command("job.nc -o out -m 400 -c 10mm") == wrote("2 sections")
    expect saved("section-002.nc")
      .contains("T1\nM6\nG0 G43 H1 Z15.\nS5000\nX-3. Y5.\nT2\nF400.\nG28 G91 Z0.\n")
    expect saved("sheet.txt").contains("Tools       T1, T2\n")
  })
}

test "reads standard input" with scenarios {
  with_job("", () => {
    expect run_command("- -o out -m 999 -c 0.2in", input: two_slots).exit_code == 0
    expect saved("section-001.nc") == two_slots.replace("G21", "(SECTION 1)\nG21")
  })
}

test "of two clearances the last counts, even in other units than the job's" with scenarios {
  source = two_pockets("G0 Z5.08\nZ5.079")
  with_job("", () => {
    expect run_command("- -o out -m 125 -c 50mm -c 0.2in", input: source) == wrote("2 sections")
    expect job_line_rows() == ["1 to 8", "9 to 15"]
    expect saved("sheet.txt").contains("  Clearance  0.2in\n")
  })
}

test "a wrong command line or a missing job exits with 2" with scenarios {
  wrong = each("-m 200", "-m 200 -c 5", "-m 0 -c 5mm", "-m 200 -c 5mm --spin-up -1")
  with_job(two_slots, () => {
    expect failure(2, "x -o out -m 200 -c 5mm") == "gcut: \"x\": no such file or folder\n"
    expect run_command("job.nc -o out {wrong}").exit_code == 2
  })
}

test "a wrong feed or list of tools, or a list with no --lift, exits with 2" with scenarios {
  wrong = each(
    "--lift 0",
    "--lift -5",
    "--lift fast",
    "--lift 5 --no-lift 5,",
    "--lift 5 --no-lift=",
    "--no-lift 5",
  )

  with_job(two_slots, () => { expect convert("-m 200 {wrong}").exit_code == 2 })
}

test "a malformed list of lines, or a 0, exits with 2" with scenarios {
  list = each(" 10,0", " 10,", " ten", "=")
  with_job(three_depths(), () => {
    expect failure(2, command("-m 1000 --cut-after{list}")).contains("--cut-after")
  })
}

// Reading the job

test "an unknown command blocks conversion, even on the last line" with scenarios {
  with_job(two_slots.replace("M30", "M99"), () => {
    expect refusal("-m 200") == "gcut: line 15: unknown command M99\n"
  })
}

test "a fault in the job is reported before a listed line or a lack of memory" with scenarios {
  with_job("G21 G90\nG0 X0. Y0. Z5.\nG81 Z-5. R2. F100.\nM30\n", () => {
    expect refusal("-m 1 --cut-after 1") == "gcut: line 3: unknown command G81\n"
  })
}

test "a plunge by a macro can't hide behind a semicolon" with scenarios {
  with_job("G21 G90; up and away\nG0 X0. Y0.; (PASS 2)\nG0 Z5.;G1 Z#1\nM30\n", () => {
    expect refusal("-m 500")
      == "gcut: line 3: a digit follows a semicolon, where some controllers would run it as a"
        + " command. Put comments in ( )\n"
  })
}

test "M6 and T on one line are refused while another tool is waiting" with scenarios {
  with_job("G21 G90\nT1\nT1 M6\nT2\n{each("M6 T3", "T3 M6")}\nG0 X0. Y0. Z5.\nM30\n", () => {
    expect refusal("-m 500")
      == "gcut: line 5: M6 shares its line with a T, but another tool is waiting, which some"
        + " changers would load\n"
  })
}

test "a job that was saved under DOS is read without its last Ctrl-Z bytes" with scenarios {
  lines = "G21 G90\r\nG0 X0. Y0. Z5.\r\nM30\r\n%\r\n"
  with_job("%\r\n{lines}{each("", "\u{1a}\u{1a}")}", () => {
    expect convert("-m 999") == wrote("1 section")
    expect saved("section-001.nc") == "%\r\n(SECTION 1)\r\n{lines}"
    expect saved("sheet.txt").contains("WARNINGS\n  None\n")
  })
}

test "a Ctrl-Z before the end of the file refuses the job" with scenarios {
  with_job("G21 G90\r\nG0 X0. Y0. Z5.\r\n\u{1a}\r\nG1 Z-1. F100.\r\nM30\r\n\u{1a}", () => {
    expect refusal("-m 999") == "gcut: line 3: unexpected byte 0x1a\n"
  })
}

// Where a job is cut

test "a job that can't fit is refused, and nothing is written" with scenarios {
  whole_size = two_slots.size + "(SECTION 1)\n".size
  with_job(two_slots, () => {
    expect refusal("-m 200", clearance: "26mm")
      == "gcut: lines 3 to 15 don't fit in a section of 200 bytes, and have no place to cut at or"
        + " above 26mm. If the tool can come straight up, --lift allows a cut after line 8."
        + " The job needs a memory of at least {whole_size} bytes.\n"
  })
}

test "a refusal gives every hint that applies, in order" with scenarios {
  with_job("G21 G90\nS900 M3\nG0 Z5.\nX0. Y0. Z7\nG1 Z-1. F100.\nX10.\nG91 X5\nM30\n", () => {
    expect refusal("-m 60")
      == "gcut: lines 1 to 8 don't fit in a section of 60 bytes, and have no place to cut at or"
        + " above 5mm. Z is high enough after line 3, but X or Y isn't known."
        + " Line 7 loses the position, as it adds numbers with and without a point."
        + " If the controller reads Z5 as Z5.0, --whole-units allows a cut after line 4."
        + " If the tool can come straight up, --lift allows a cut after line 5."
        + " The job needs a memory of at least 76 bytes.\n"
  })
}

test "there's no cut at a Z with no point that may be below the clearance" with scenarios {
  with_job(two_pockets(each("G0 Z1000", "G0 Z4999")), () => {
    expect refusal("-m 125").contains("--whole-units allows a cut after line 8.")
  })
}

test "a refusal doesn't name --whole-units unless it allows a cut in those lines" with scenarios {
  source = each(
    two_pockets("G0 Z4"),
    two_pockets("G55 G0 Z5"),
    two_pockets("G0 Z4.", start: "{bare_start} Z5\nZ5."),
    two_pockets("G0 Z4.").replace("M30", "Z5.\nZ5\nM30"),
    two_pockets("G0 Z4.").replace("M30", "Z5"),
  )

  with_job(source, () => {
    message = refusal("-m 125")
    expect message.contains("don't fit") and not message.contains("--whole-units")
  })
}

test "a Z with no point that's clear both ways is restated as it was written" with scenarios {
  with_job(two_pockets("G0 Z5000"), () => {
    warned = convert("-m 125")
    expect warned.exit_code == 0 and warned.stdout == wrote("2 sections").stdout
    expect warned.stderr.contains("decimal point")
    expect saved("section-002.nc").contains("\nG0 Z5000\n")
  })
}

test "with --whole-units, Z5 meets 5mm and gets no warning" with scenarios {
  with_job(two_pockets("G0 Z5"), () => {
    expect convert("-m 125 --whole-units") == wrote("2 sections")
    expect saved("sheet.txt").contains("WARNINGS\n  None\n")
    expect saved("section-002.nc").contains("\nG0 Z5\n")
  })
}

// Openings

test "if the job sends Z home, so does an opening before it changes tools" with scenarios {
  with_job(two_pockets("G0 Z5.", start: "G21 G90\nG91 G28 Z0.\nT1 M6\nG90 G0 X0. Y0."), () => {
    expect convert("-m 150") == wrote("2 sections")
    expect saved("section-002.nc")
      .starts_with("(SECTION 2)\nG21\nG91 G28 Z0.\nG90\nT1 M6\nG0 Z5.\nX10. Y20.\nF100.\n")

    review = saved("sheet.txt")
    expect review.contains("  G91 G28 Z0.\n") and review.count("Lowest Z    Z-1.\n") == 2
    expect review.contains("[ ] M6 is safe with that tool already in the spindle.\n")
    expect not review.contains("where a section ends")
  })
}

test "if the job has M6 with no T, an opening chooses its tool on the line before" with scenarios {
  with_job(two_pockets("G0 Z5.", start: "G21 G90\nT1\nM6\nT2\nG0 X0. Y0."), () => {
    expect convert("-m 140") == wrote("2 sections")
    expect saved("section-002.nc")
      .starts_with("(SECTION 2)\nG21\nG90\nT1\nM6\nG0 Z5.\nX10. Y20.\nT2\nF100.\n")
  })
}

// Lifts

test "with --lift, a pass that's too long is lifted out of" with scenarios {
  with_job(finishing_pass(), () => {
    expect convert("-m 160 --lift 50.") == wrote("2 sections, with 1 lift")
    expect saved("section-001.nc").ends_with("\nX10. Y16.\nG90 G0 Z5.\nM5\nM9\nM30\n")
    expect saved("section-002.nc").starts_with(
      "(SECTION 2)\nG21\nG90\nT3 M6\nG0 Z5.\nS8000 M3\nX10. Y16.\nG1 Z-1. F50.\nF100.\nX40. Y17.\n"
    )
    expect saved("sheet.txt").contains("Starts at   X10. Y16. Z-1.\n  Lowest Z    Z-1.\n")
  })
}

test "without --lift, that pass is refused, and the option is named" with scenarios {
  with_job(finishing_pass(), () => {
    expect refusal("-m 160").contains("--lift allows a cut after line 5.")
  })
}

test "the feed is written with a point only if it was given one" with scenarios {
  with_job(finishing_pass(), () => {
    expect convert("-m 140 --lift 50") == wrote("3 sections, with 2 lifts")
    expect saved("section-002.nc").contains("\nG1 Z-1. F50\n")
  })
}

test "an incremental job in inches is lifted to a height that's rounded up" with scenarios {
  start = "G20 G90 G54\nG91 G28 Z0.\nT3 M6\nS8000 M3\nG90 G0 X0. Y0.\nG43 H3 Z0.1 M8\n"
    + "G91 G1 Z-0.15 F10.\n"
  half = "X1.25 Y0.01\nX-1.25 Y0.01\n".repeat(4)
  with_job("{start}{half}{half}G90 G0 Z1.\nM30\n", () => {
    expect convert("-m 230 --lift 4. --spin-up 2. --no-lift 5,12")
      == wrote("2 sections, with 1 lift")
    expect saved("section-001.nc") == "(SECTION 1)\n{start}{half}G90 G0 Z0.1969\nM5\nM9\nM30\n"
    expect saved("section-002.nc").starts_with(
      "(SECTION 2)\nG20\nG91 G28 Z0.\nG90 G54\nT3 M6\nG0 G43 H3 Z0.1969\nS8000 M3\nG4 P2.\n"
        + "X0. Y0.08\nM8\nG1 Z-0.05 F4.\nG91 F10.\n"
    )
  })
}

test "three sections with no lift are better than two with one" with scenarios {
  pass = "G1 Z-1. F100.\n{zigzag(8)}G0 Z5.\n"
  with_job("G21 G90\nT1 M6\nT2\nS8000 M3\nG0 X0. Y0. Z5.\n{pass.repeat(3)}M30\n", () => {
    expect convert("-m 240 --lift 50.") == wrote("3 sections")
    expect saved("section-002.nc")
      .starts_with("(SECTION 2)\nG21\nG90\nT1\nM6\nG0 Z5.\nS8000 M3\nX40. Y17.\nT2\nF100.\n")
  })
}

test "a job is still refused where no lift is allowed, or none would fit" with scenarios {
  (source, options, reason) = each(
    (finishing_pass(), "-m 160 --no-lift 7,3", "at least 215 bytes"),
    (finishing_pass(), "-m 160 --no-lift 3 --no-lift 7", "at least 215 bytes"),
    (finishing_pass().replace("S8000 M3", "S8000 M5"), "-m 160", "at least 212 bytes"),
    (finishing_pass().replace("Z-1.", "Z7"), "-m 160", "--whole-units"),
    (finishing_pass(), "-m 100", "at least 103 bytes"),
  )

  with_job(source, () => { expect refusal("--lift 50. {options}").contains(reason) })
}

test "a tool in --no-lift isn't lifted if it was fitted by hand" with scenarios {
  change = "T5\nM0 (FIT THE T-SLOT CUTTER)\nM3\n"
  with_job("{tool_one}G0 X0. Y0. Z5.\n{change}{pocket()}{square.repeat(2)}M30\n", () => {
    expect refusal("-m 180 --lift 50. --no-lift 5").contains("at least 220 bytes")
  })
}

// Listed lines

test "--cut-after ends a section in a job that would fit in one" with scenarios {
  with_job(three_depths(), () => {
    expect convert("-m 1000 --cut-after 10") == wrote("2 sections")
    expect saved("section-001.nc") == "(SECTION 1)\n{raised_start}{pocket_and_rise(1)}M5\nM9\nM30\n"
    expect saved("section-002.nc")
      == "(SECTION 2)\nG21\nG90\nT1 M6\nG0 Z5.\nS5000 M3\nX10. Y20.\nF100.\n"
        + "{pocket_and_rise(2)}{pocket_and_rise(3)}M30\n"
  })
}

test "every list counts, and the sheet gives their lines in order, each once" with scenarios {
  lists = each("--cut-after 21,14 --cut-after 21", "--cut-after 21 --cut-after 14,14")
  with_job(annotated_depths(), () => {
    expect convert("-m 1000 {lists}") == wrote("3 sections")
    expect job_line_rows() == ["3 to 14", "16 to 21", "22 to 28"]
    expect saved("sheet.txt").contains("  Sections   3\n  Cut after  14, 21\n\n")
  })
}

test "other cuts are added to the listed one where memory runs short" with scenarios {
  with_job(three_depths(), () => {
    expect convert("-m 200 --cut-after 4") == wrote("3 sections")
    expect job_line_rows() == ["1 to 4", "5 to 16", "17 to 23"]
  })
}

test "the search for the fewest lifts keeps the listed cut" with scenarios {
  with_job("{raised_start}{pocket_and_rise(1)}G1 Z-2. F100.\n{zigzag(14)}G0 Z5.\nM30\n", () => {
    expect convert("-m 200 --lift 50. --cut-after 10") == wrote("3 sections, with 1 lift")
    expect job_line_rows()[0] == "1 to 10"
  })
}

test "with --lift, a listed line that leaves the tool down ends with a lift" with scenarios {
  with_job(three_depths(), () => {
    expect convert("-m 1000 --lift 50. --cut-after 7") == wrote("2 sections, with 1 lift")
    expect saved("section-001.nc").ends_with("\nX20. Y10.\nG90 G0 Z5.\nM5\nM9\nM30\n")
    expect saved("sheet.txt").contains("  Lifts      1\n  Cut after  7\n")
    expect saved("sheet.txt").contains("[ ] T1 can come straight up")
  })
}

test "a listed line that's refused for want of --lift is accepted with it" with scenarios {
  with_job("{tool_one}G0 X0. Y0. Z5.\n{pocket_and_rise(1)}M30\n", () => {
    expect refusal("-m 999 --cut-after 7")
      == "gcut: line 7 can't end a section: Z-1. is below the clearance height of 5mm."
        + " If the tool can come straight up, --lift allows a cut there.\n"

    expect convert("-m 999 --cut-after 7 --lift 50.") == wrote("2 sections, with 1 lift")
    expect saved("section-001.nc").ends_with("\nX20. Y10.\nG90 G0 Z5.\nM5\nM9\nM30\n")
    expect saved("section-002.nc").contains("\nG1 Z-1. F50.\n")
  })
}

test "a still spindle is given as the reason for no lift, before a change by hand" with scenarios {
  with_job("G21 G90\nT1 M6\nT5\nM0\nG0 X0. Y0. Z5.\nG1 Z-1. F100.\nG0 Z5.\nM30\n", () => {
    expect refusal("-m 999 --cut-after 6 --lift 50.")
      == "gcut: line 6 can't end a section: Z-1. is below the clearance height of 5mm, and there's"
        + " no lift, since the spindle isn't running\n"
  })
}

test "a listed cut that can't be made refuses the job, and nothing is written" with scenarios {
  (source, options, reason) = each(
    ("{raised_start}{pocket_and_rise(1)}M30\n", "-m 115 --cut-after 10", "at least 121 bytes"),
    (annotated_depths(), "-m 1000 --cut-after 13,15", "line 15 can't end a section: it's blank"),
    (three_depths(), "-m 1000 --cut-after 99,10,23", "line 23 can't end a section: it's the job's"),
    (three_depths(), "-m 1000 --cut-after 24", "line 24 can't end a section: it's past the end"),
    (three_depths(), "-m 1000 --cut-after 7", "line 7 can't end a section: Z-1. is below"),
    (three_depths(), "-m 1000 --cut-after 7 --lift 50. --no-lift 1", "the tool is in --no-lift"),
  )

  with_job(source, () => { expect refusal(options).contains(reason) })
}

test "a line can't be listed between a change by hand and the next M6" with scenarios {
  source = "{tool_one}G0 X0. Y0. Z5.\nT2\nM0\nM6\nM3\nG0 X0. Y0. Z5.\n"
    + "T5\nM0\nM3\nG1 Z-1. F100.\nG0 Z5.\nG1 Z-2.\nG0 Z5.\nM30\n"
  with_job(source, () => {
    expect refusal("-m 999 --cut-after 9,14")
      == "gcut: line 14 can't end a section: Z is high enough, but the tool may have been changed"
        + " by hand\n"
  })
}

// Warnings

test "holes that end above the clearance height get a warning" with scenarios {
  holes = List.filled_by(6, i => "X{i + 1}0. Y10.\nG1 Z8. F100.\nG0 Z30.\n").join("")
  source = "{tool_one}G0 Z30.\n{holes}M30\n"
  with_job(source, () => expect_only_warning("-m 170", "line 6 and 5 more: {feed_warning}"))
}

test "so do incremental feeds across that height, from an unknown X and Y" with scenarios {
  source = "{tool_one}G0 Z5.\nG91 G1 X50. F100.\nY10.\nX-50.\nG90 G0 X0. Y0.\nG1 Z-1.\nM30\n"
  warning = "line 5 and 2 more: {feed_warning}"
  with_job(source, () => expect_only_warning("-m 999 --cut-after 8", warning))
}

test "so does a pass over a ridge" with scenarios {
  ridge = "X10. Z8.\nX20. Z0.\nX10. Z8.\nX0. Z0.\n".repeat(4)
  source = "{tool_one}G0 X0. Y0. Z30.\nG1 Z0. F100.\n{ridge}Z10.\nX0. Z30.\nM30\n"
  with_job(source, () => expect_only_warning("-m 170", "line 6 and 7 more: {feed_warning}"))
}

test "a second work offset gets a warning, on the sheet and on standard error" with scenarios {
  source = two_pockets("G0 Z5.\nG55\nG0 X0. Y0. Z5.", start: "G21 G90 G54\nG0 X0. Y0.")
  with_job(source, () => expect_only_warning("-m 150", "line 9: {offset_warning}"))
}

test "G55 after moves in the controller's own offset is a second one" with scenarios {
  source = "{tool_one}G0 X0. Y0. Z5.\nG1 Z-1. F100.\nG0 Z5.\nG1 Z-2.\nG0 Z5.\n"
    + "G55\nG0 X0. Y0. Z5.\nG1 Z-1.\nG0 Z5.\nM30\n"
  with_job(source, () => expect_only_warning("-m 999 --cut-after 6", "line 9: {offset_warning}"))
}

test "warnings come in the order of their lines, and a third offset isn't counted" with scenarios {
  source = "G21 G90 G54\nG0 X0. Y0. Z5.\nG55 X0. Y0. Z5.\nG91 X0.0004\nG90 G56 X0. Y0. Z5.\n"
    + "G1 X1 F100.\n"
  expected: List<Text> = [
    "line 3: {offset_warning}",
    "line 4: {warnings.Concern.fine_step.message}.",
    "line 6: {feed_warning}",
    "line 6: {warnings.Concern.no_point.message}.",
    "line 6: the job stops without M2 or M30. Check that the file is complete.",
  ]

  with_job(source, () => {
    expect convert("-m 999") == wrote("1 section", expected)
    expect saved("section-001.nc") == "(SECTION 1)\n{source}M5\nM9\nM30\n"
    expect saved("sheet.txt").contains("WARNINGS\n  [ ] {expected.join("\n  [ ] ")}\n\n")
  })
}

// Saving

test "the sections of two runs are never mixed" with scenarios {
  with_job(two_slots, () => {
    expect convert("-m 200").exit_code == 0
    first = saved("section-001.nc")
    expect convert("-m 999") == folder_in_use
    expect saved("section-001.nc") == first
  })
}

test "a second run leaves every file of the first as it was" with scenarios {
  source = two_pockets("G0 Z5.08\nZ5.079")
  names = ["section-001.nc", "section-002.nc", "sheet.txt"]
  with_job("", () => {
    expect run_command("- -o out -m 125 -c 0.2in", input: source) == wrote("2 sections")
    before = names.map(name => saved(name))
    expect run_command("- -o out -m 999 -c 5mm", input: source) == folder_in_use
    expect names.map(name => saved(name)) == before
  })
}

test "the job can't be overwritten" with scenarios {
  with_job(two_slots, () => {
    expect failure(3, "job.nc -o job.nc -m 999 -c 5mm")
      == "gcut: can't save job.nc: it already exists\n"
    expect read_file("job.nc") == two_slots
  })
}

test "whatever fails, all of the files are saved or none" with scenarios {
  with_job(two_slots, () => check_all_or_nothing(command("-m 200")))
}

test "of two runs at once, only one fills the folder" with scenarios {
  with_job(two_slots, () => check_concurrent(command("-m 200"), command("-m 999"), busy: ["busy"]))
}
