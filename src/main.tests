// These tests run the real main on a simulated machine.
import server/scenarios {
  CommandResult, check_all_or_nothing, check_concurrent, read_file, run_command, write_file,
}
import ./helpers { finishing_pass, two_slots, zigzag }

const cut_in_two = "job.nc --out out --memory 200 --clearance 5mm"

const too_low =
  "a feed ends at or above the clearance height. If it cuts metal, that height is too low.\n"

const feed_warning = "line 11: {too_low}"

const offset_warning = "line 9: the job names a second work offset. The clearance height must clear"
  + " everything on the table under every work offset.\n"

const bracket: [u8] = embed "../examples/bracket.nc"

fn with_tool(scene: fn()) {
  scenarios.run(main, autostart: false, files: [("job.nc", two_slots)], scene)
}

fn failure(exit_code: u8, message: Str) -> CommandResult {
  CommandResult { exit_code, stderr: "gcut: {message}\n" }
}

const wrote_two = "Wrote 2 sections. Review sheet.txt before you run any.\n"

// The same pocket twice, so that the job can only be cut among the lines between them.
fn two_pockets(start: Str, between: Str) -> Text {
  pocket = "G1 Z-1. F100.\nX10. Y10.\nX20. Y10.\nX20. Y20.\nX10. Y20."
  "{start}\n{pocket}\n{between}\n{pocket}\nM30\n"
}

test "writes numbered sections and a sheet" with scenarios {
  with_tool(() => {
    expect run_command("{cut_in_two} --spin-up 2.")
      == CommandResult { stdout: wrote_two, stderr: "gcut: warning: {feed_warning}" }

    expect read_file("out/section-001.nc") is some(first) and first.contains("(SECTION 1)")
    expect read_file("out/section-002.nc") is some(second) and second.contains("M3\nG4 P2.\n")
    expect read_file("out/section-003.nc") is none
    expect read_file("out/sheet.txt") is some(review) and review.contains("Job        job.nc\n")
    expect read_file("out/sheet.txt") is some(warned) and warned.contains("[ ] {feed_warning}")
  })
}

test "a job with two tools is cut between them, and the sheet lists both" with scenarios {
  with_tool(() => {
    write_file("job.nc", bracket)
    expect run_command("job.nc -o out -m 400 -c 10mm") == CommandResult { stdout: wrote_two }
    expect read_file("out/section-002.nc") is some(second)
      and second.contains("T1\nM6\nG0 G43 H1 Z15.\nS5000\nX-3. Y5.\nT2\nF400.\nG28 G91 Z0.\n")
    expect read_file("out/sheet.txt") is some(review) and review.contains("Tools       T1, T2\n")
  })
}

test "there's no cut at a Z with no point that may be below the clearance" with scenarios {
  with_tool(() => {
    write_file("job.nc", two_pockets("G21 G90\nG0 X0. Y0.", each("G0 Z1000", "G0 Z4999")))
    refused = run_command("job.nc --out o --memory 125 --clearance 5mm")
    expect refused.exit_code == 1 and refused.stdout == ""
    expect refused.stderr.contains("--whole-units allows a cut after line 8.")
    expect read_file("o/section-001.nc") is none and read_file("o/sheet.txt") is none
  })
}

test "a refusal doesn't name --whole-units unless it allows a cut in those lines" with scenarios {
  with_tool(() => {
    start = "G21 G90\nG0 X0. Y0."
    write_file(
      "job.nc",
      each(
        two_pockets(start, "G0 Z4"),
        two_pockets(start, "G55 G0 Z5"),
        two_pockets("{start} Z5\nZ5.", "G0 Z4."),
        two_pockets(start, "G0 Z4.").replace("M30", "Z5.\nZ5\nM30"),
        two_pockets(start, "G0 Z4.").replace("M30", "Z5"),
      ),
    )

    refused = run_command("job.nc --out o --memory 125 --clearance 5mm")
    expect refused.stderr.contains("don't fit") and not refused.stderr.contains("--whole-units")
  })
}

test "a Z with no point that's clear both ways is restated as it was written" with scenarios {
  with_tool(() => {
    write_file("job.nc", two_pockets("G21 G90\nG0 X0. Y0.", "G0 Z5000"))
    warned = run_command("job.nc --out o --memory 125 --clearance 5mm")
    expect warned.exit_code == 0 and warned.stdout == wrote_two
    expect warned.stderr.contains("decimal point")
    expect read_file("o/section-002.nc") is some(second) and second.contains("\nG0 Z5000\n")
  })
}

test "with --whole-units, Z5 meets 5mm and gets no warning" with scenarios {
  with_tool(() => {
    write_file("job.nc", two_pockets("G21 G90\nG0 X0. Y0.", "G0 Z5"))
    expect run_command("job.nc --out o --memory 125 --clearance 5mm --whole-units")
      == CommandResult { stdout: wrote_two }
    expect read_file("o/sheet.txt") is some(review) and review.contains("WARNINGS\n  None\n")
    expect read_file("o/section-002.nc") is some(second) and second.contains("\nG0 Z5\n")
  })
}

test "if the job sends Z home, so does an opening before it changes tools" with scenarios {
  with_tool(() => {
    write_file("job.nc", two_pockets("G21 G90\nG91 G28 Z0.\nT1 M6\nG90 G0 X0. Y0.", "G0 Z5."))
    expect run_command("job.nc --out o --memory 150 --clearance 5mm")
      == CommandResult { stdout: wrote_two }
    expect read_file("o/section-002.nc") is some(second)
      and second.starts_with(
        "(SECTION 2)\nG21\nG91 G28 Z0.\nG90\nT1 M6\nG0 Z5.\nX10. Y20.\nF100.\n"
      )

    review = read_file("o/sheet.txt") else panic("the sheet was saved")
    expect review.contains("  G91 G28 Z0.\n") and review.count("Lowest Z    Z-1.\n") == 2
    expect review.contains("[ ] M6 is safe with that tool already in the spindle.\n")
    expect not review.contains("where a section ends")
  })
}

test "if the job has M6 with no T, an opening chooses its tool on the line before" with scenarios {
  with_tool(() => {
    write_file("job.nc", two_pockets("G21 G90\nT1\nM6\nT2\nG0 X0. Y0.", "G0 Z5."))
    expect run_command("job.nc --out o --memory 140 --clearance 5mm")
      == CommandResult { stdout: wrote_two }
    expect read_file("o/section-002.nc") is some(second)
      and second.starts_with("(SECTION 2)\nG21\nG90\nT1\nM6\nG0 Z5.\nX10. Y20.\nT2\nF100.\n")
  })
}

test "M6 and T on one line are refused while another tool is waiting" with scenarios {
  with_tool(() => {
    change = each("M6 T3", "T3 M6")
    write_file("job.nc", "G21 G90\nT1\nT1 M6\nT2\n{change}\nG0 X0. Y0. Z5.\nM30\n")
    expect run_command("job.nc --out o --memory 500 --clearance 5mm") == failure(
      1,
      "line 5: M6 shares its line with a T, but another tool is waiting, which some changers would load",
    )

    expect read_file("o/section-001.nc") is none and read_file("o/sheet.txt") is none
  })
}

test "a second work offset gets a warning, on the sheet and on standard error" with scenarios {
  with_tool(() => {
    write_file("job.nc", two_pockets("G21 G90 G54\nG0 X0. Y0.", "G0 Z5.\nG55\nG0 X0. Y0. Z5."))
    expect run_command("job.nc --out o --memory 150 --clearance 5mm")
      == CommandResult { stdout: wrote_two, stderr: "gcut: warning: {offset_warning}" }
    expect read_file("o/sheet.txt") is some(review) and review.contains("[ ] {offset_warning}")
  })
}

const wrote_one_lift = "Wrote 2 sections, with 1 lift. Review sheet.txt before you run any.\n"

fn saved(name: Str) -> Text { read_file("o/{name}") else panic("{name} was saved") }

test "with --lift, a pass that's too long is lifted out of" with scenarios {
  with_tool(() => {
    write_file("job.nc", finishing_pass())
    expect run_command("job.nc --out o --memory 160 --clearance 5mm --lift 50.")
      == CommandResult { stdout: wrote_one_lift }
    expect saved("section-001.nc").ends_with("\nX10. Y16.\nG90 G0 Z5.\nM5\nM9\nM30\n")
    expect saved("section-002.nc").starts_with(
      "(SECTION 2)\nG21\nG90\nT3 M6\nG0 Z5.\nS8000 M3\nX10. Y16.\nG1 Z-1. F50.\nF100.\nX40. Y17.\n"
    )
    expect saved("sheet.txt").contains("Starts at   X10. Y16. Z-1.\n  Lowest Z    Z-1.\n")
  })
}

test "without --lift, that pass is refused, and the option is named" with scenarios {
  with_tool(() => {
    write_file("job.nc", finishing_pass())
    refused = run_command("job.nc --out o --memory 160 --clearance 5mm")
    expect refused.exit_code == 1 and refused.stdout == ""
    expect refused.stderr.contains("--lift allows a cut after line 5.")
    expect read_file("o/section-001.nc") is none and read_file("o/sheet.txt") is none
  })
}

test "the feed is written with a point only if it was given one" with scenarios {
  with_tool(() => {
    write_file("job.nc", finishing_pass())
    expect run_command("job.nc -o o -m 140 -c 5mm --lift 50") == CommandResult {
      stdout: "Wrote 3 sections, with 2 lifts. Review sheet.txt before you run any.\n",
    }

    expect saved("section-002.nc").contains("\nG1 Z-1. F50\n")
  })
}

test "an incremental job in inches is lifted to a height that's rounded up" with scenarios {
  with_tool(() => {
    start = "G20 G90 G54\nG91 G28 Z0.\nT3 M6\nS8000 M3\nG90 G0 X0. Y0.\nG43 H3 Z0.1 M8\n"
      + "G91 G1 Z-0.15 F10.\n"
    half = "X1.25 Y0.01\nX-1.25 Y0.01\n".repeat(4)
    write_file("job.nc", "{start}{half}{half}G90 G0 Z1.\nM30\n")
    expect run_command("job.nc -o o -m 230 -c 5mm --lift 4. --spin-up 2. --no-lift 5,12")
      == CommandResult { stdout: wrote_one_lift }
    expect saved("section-001.nc") == "(SECTION 1)\n{start}{half}G90 G0 Z0.1969\nM5\nM9\nM30\n"
    expect saved("section-002.nc").starts_with(
      "(SECTION 2)\nG20\nG91 G28 Z0.\nG90 G54\nT3 M6\nG0 G43 H3 Z0.1969\nS8000 M3\nG4 P2.\n"
        + "X0. Y0.08\nM8\nG1 Z-0.05 F4.\nG91 F10.\n"
    )
  })
}

test "three sections with no lift are better than two with one" with scenarios {
  with_tool(() => {
    pass = "G1 Z-1. F100.\n{zigzag(8)}G0 Z5.\n"
    write_file("job.nc", "G21 G90\nT1 M6\nT2\nS8000 M3\nG0 X0. Y0. Z5.\n{pass.repeat(3)}M30\n")
    expect run_command("job.nc --out o --memory 240 --clearance 5mm --lift 50.")
      == CommandResult { stdout: "Wrote 3 sections. Review sheet.txt before you run any.\n" }
    expect saved("section-002.nc")
      .starts_with("(SECTION 2)\nG21\nG90\nT1\nM6\nG0 Z5.\nS8000 M3\nX40. Y17.\nT2\nF100.\n")
  })
}

test "a job is still refused where no lift is allowed, or none would fit" with scenarios {
  with_tool(() => {
    (source, options, reason) = each(
      (finishing_pass(), "-m 160 --no-lift 7,3", "at least 215 bytes"),
      (finishing_pass(), "-m 160 --no-lift 3 --no-lift 7", "at least 215 bytes"),
      (finishing_pass().replace("S8000 M3", "S8000 M5"), "-m 160", "at least 212 bytes"),
      (finishing_pass().replace("Z-1.", "Z7"), "-m 160", "--whole-units"),
      (finishing_pass(), "-m 100", "at least 103 bytes"),
    )

    write_file("job.nc", source)
    refused = run_command("job.nc -o o -c 5mm --lift 50. {options}")
    expect refused.exit_code == 1 and refused.stdout == "" and refused.stderr.contains(reason)
    expect read_file("o/section-001.nc") is none and read_file("o/sheet.txt") is none
  })
}

test "a wrong feed or list of tools, or a list with no --lift, exits with 2" with scenarios {
  with_tool(() => {
    wrong = each(
      "--lift 0",
      "--lift -5",
      "--lift fast",
      "--lift 5 --no-lift 5,",
      "--lift 5 --no-lift=",
      "--no-lift 5",
    )
    expect run_command("{cut_in_two} {wrong}").exit_code == 2
  })
}

const wrote_three = "Wrote 3 sections. Review sheet.txt before you run any.\n"
const pocket_start = "G21 G90\nT1 M6\nS5000 M3\nG0 X0. Y0. Z5.\n"

fn pocket(depth: Int) -> Text {
  "G1 Z-{depth}. F100.\nX10. Y10.\nX20. Y10.\nX20. Y20.\nX10. Y20.\nG0 Z5.\n"
}

// The tool is up after lines 4, 10, 16 and 22.
fn three_depths() -> Text { "{pocket_start}{pocket(1)}{pocket(2)}{pocket(3)}M30\n" }

// Line 14 is the comment, and lines 6 and 15 are blank.
fn annotated_depths() -> Text {
  start = pocket_start.replace("G0", "\nG0")
  "%\nO1001\n{start}{pocket(1)}(MEASURE)\n\n{pocket(2)}{pocket(3)}M30\n%\n"
}

fn job_line_rows() -> List<Text> {
  saved("sheet.txt")
    .lines()
    .filter_map(row => row.strip_prefix("  Job lines   ").map(text => "{text}"))
}

test "--cut-after ends a section in a job that would fit in one" with scenarios {
  with_tool(() => {
    write_file("job.nc", three_depths())
    expect run_command("job.nc --out o --memory 1000 --clearance 5mm --cut-after 10")
      == CommandResult { stdout: wrote_two }
    expect saved("section-001.nc") == "(SECTION 1)\n{pocket_start}{pocket(1)}M5\nM9\nM30\n"
    expect saved("section-002.nc")
      == "(SECTION 2)\nG21\nG90\nT1 M6\nG0 Z5.\nS5000 M3\nX10. Y20.\nF100.\n"
        + "{pocket(2)}{pocket(3)}M30\n"
  })
}

test "every list counts, and the sheet gives their lines in order, each once" with scenarios {
  with_tool(() => {
    write_file("job.nc", annotated_depths())
    lists = each("--cut-after 21,14 --cut-after 21", "--cut-after 21 --cut-after 14,14")
    expect run_command("job.nc --out o --memory 1000 --clearance 5mm {lists}")
      == CommandResult { stdout: wrote_three }
    expect job_line_rows() == ["3 to 14", "16 to 21", "22 to 28"]
    expect saved("sheet.txt").contains("  Sections   3\n  Cut after  14, 21\n\n")
  })
}

test "other cuts are added to the listed one where memory runs short" with scenarios {
  with_tool(() => {
    write_file("job.nc", three_depths())
    expect run_command("job.nc --out o --memory 200 --clearance 5mm --cut-after 4")
      == CommandResult { stdout: wrote_three }
    expect job_line_rows() == ["1 to 4", "5 to 16", "17 to 23"]
  })
}

test "the search for the fewest lifts keeps the listed cut" with scenarios {
  with_tool(() => {
    write_file("job.nc", "{pocket_start}{pocket(1)}G1 Z-2. F100.\n{zigzag(14)}G0 Z5.\nM30\n")
    expect run_command("job.nc --out o --memory 200 --clearance 5mm --lift 50. --cut-after 10")
      == CommandResult { stdout: wrote_one_lift.replace("2", "3") }
    expect job_line_rows()[0] == "1 to 10"
  })
}

test "with --lift, a listed line that leaves the tool down ends with a lift" with scenarios {
  with_tool(() => {
    write_file("job.nc", three_depths())
    expect run_command("job.nc -o o -m 1000 -c 5mm --lift 50. --cut-after 7")
      == CommandResult { stdout: wrote_one_lift }
    expect saved("section-001.nc").ends_with("\nX20. Y10.\nG90 G0 Z5.\nM5\nM9\nM30\n")
    expect saved("sheet.txt").contains("  Lifts      1\n  Cut after  7\n")
    expect saved("sheet.txt").contains("[ ] T1 can come straight up")
  })
}

test "a listed cut that can't be made refuses the job, and nothing is written" with scenarios {
  with_tool(() => {
    (source, options, reason) = each(
      ("{pocket_start}{pocket(1)}M30\n", "-m 115 --cut-after 10", "at least 121 bytes"),
      (annotated_depths(), "-m 1000 --cut-after 13,15", "line 15 can't end a section: it's blank"),
      (
        three_depths(),
        "-m 1000 --cut-after 99,10,23",
        "line 23 can't end a section: it's the job's",
      ),
      (three_depths(), "-m 1000 --cut-after 24", "line 24 can't end a section: it's past the end"),
      (three_depths(), "-m 1000 --cut-after 7", "line 7 can't end a section: Z-1. is below"),
      (three_depths(), "-m 1000 --cut-after 7 --lift 50. --no-lift 1", "the tool is in --no-lift"),
    )

    write_file("job.nc", source)
    refused = run_command("job.nc --out o --clearance 5mm {options}")
    expect refused.exit_code == 1 and refused.stdout == "" and refused.stderr.contains(reason)
    expect read_file("o/section-001.nc") is none and read_file("o/sheet.txt") is none
  })
}

test "a malformed list of lines, or a 0, exits with 2" with scenarios {
  with_tool(() => {
    write_file("job.nc", three_depths())
    list = each(" 10,0", " 10,", " ten", "=")
    wrong = run_command("job.nc --out o --memory 1000 --clearance 5mm --cut-after{list}")
    expect wrong.exit_code == 2 and wrong.stdout == "" and wrong.stderr.contains("--cut-after")
    expect read_file("o/section-001.nc") is none and read_file("o/sheet.txt") is none
  })
}

const tool_one = "G21 G90\nT1 M6\nS900 M3\n"

// The job is cut in two, and this is the only warning, on standard error and on the sheet.
fn expect_only_warning(source: Str, options: Str, warning: Str) {
  write_file("job.nc", source)
  expect run_command("job.nc --out o --clearance 5mm {options}")
    == CommandResult { stdout: wrote_two, stderr: "gcut: warning: {warning}" }
  expect saved("sheet.txt").contains("WARNINGS\n  [ ] {warning}\n")
}

test "holes that end above the clearance height get a warning" with scenarios {
  holes = List.filled_by(6, i => "X{i + 1}0. Y10.\nG1 Z8. F100.\nG0 Z30.\n").join("")
  source = "{tool_one}G0 Z30.\n{holes}M30\n"
  with_tool(() => expect_only_warning(source, "-m 170", "line 6 and 5 more: {too_low}"))
}

test "so do incremental feeds across that height, from an unknown X and Y" with scenarios {
  source = "{tool_one}G0 Z5.\nG91 G1 X50. F100.\nY10.\nX-50.\n" + "G90 G0 X0. Y0.\nG1 Z-1.\nM30\n"
  warning = "line 5 and 2 more: {too_low}"
  with_tool(() => expect_only_warning(source, "-m 999 --cut-after 8", warning))
}

test "so does a pass over a ridge" with scenarios {
  ridge = "X10. Z8.\nX20. Z0.\nX10. Z8.\nX0. Z0.\n".repeat(4)
  source = "{tool_one}G0 X0. Y0. Z30.\nG1 Z0. F100.\n{ridge}Z10.\nX0. Z30.\nM30\n"
  with_tool(() => expect_only_warning(source, "-m 170", "line 6 and 7 more: {too_low}"))
}

test "a tool in --no-lift isn't lifted if it was fitted by hand" with scenarios {
  with_tool(() => {
    slot = "G1 Z-1. F100.\n" + "X10. Y10.\nX20. Y10.\nX20. Y20.\nX10. Y20.\n".repeat(3)
    write_file(
      "job.nc",
      "{tool_one}G0 X0. Y0. Z5.\nT5\nM0 (FIT THE T-SLOT CUTTER)\nM3\n{slot}M30\n",
    )
    refused = run_command("job.nc --out o --memory 180 --clearance 5mm --lift 50. --no-lift 5")
    expect refused.exit_code == 1 and refused.stdout == ""
    expect refused.stderr.contains("at least 220 bytes")
    expect read_file("o/section-001.nc") is none and read_file("o/sheet.txt") is none
  })
}

test "a line can't be listed between a change by hand and the next M6" with scenarios {
  with_tool(() => {
    write_file(
      "job.nc",
      "{tool_one}G0 X0. Y0. Z5.\nT2\nM0\nM6\nM3\nG0 X0. Y0. Z5.\n"
        + "T5\nM0\nM3\nG1 Z-1. F100.\nG0 Z5.\nG1 Z-2.\nG0 Z5.\nM30\n",
    )

    expect run_command("job.nc --out o --memory 999 --clearance 5mm --cut-after 9,14") == failure(
      1,
      "line 14 can't end a section: Z is high enough, but the tool may have been changed by hand",
    )

    expect read_file("o/section-001.nc") is none and read_file("o/sheet.txt") is none
  })
}

test "G55 after moves in the controller's own offset is a second one" with scenarios {
  source = "{tool_one}G0 X0. Y0. Z5.\nG1 Z-1. F100.\nG0 Z5.\nG1 Z-2.\nG0 Z5.\n"
    + "G55\nG0 X0. Y0. Z5.\nG1 Z-1.\nG0 Z5.\nM30\n"
  with_tool(() => expect_only_warning(source, "-m 999 --cut-after 6", offset_warning))
}

test "a job that was saved under DOS is read without its last Ctrl-Z bytes" with scenarios {
  with_tool(() => {
    lines = "G21 G90\r\nG0 X0. Y0. Z5.\r\nM30\r\n%\r\n"
    write_file("job.nc", "%\r\n{lines}{each("", "\u{1a}\u{1a}")}")
    expect run_command("job.nc --out o --memory 999 --clearance 5mm")
      == CommandResult { stdout: "Wrote 1 section. Review sheet.txt before you run any.\n" }
    expect saved("section-001.nc") == "%\r\n(SECTION 1)\r\n{lines}"
    expect saved("sheet.txt").contains("WARNINGS\n  None\n")
  })
}

test "a Ctrl-Z before the end of the file refuses the job" with scenarios {
  with_tool(() => {
    write_file("job.nc", "G21 G90\r\nG0 X0. Y0. Z5.\r\n\u{1a}\r\nG1 Z-1. F100.\r\nM30\r\n\u{1a}")
    expect run_command("job.nc --out o --memory 999 --clearance 5mm")
      == failure(1, "line 3: unexpected byte 0x1a")
    expect read_file("o/section-001.nc") is none and read_file("o/sheet.txt") is none
  })
}

test "reads standard input" with scenarios {
  with_tool(() => {
    expect run_command("- -o out -m 999 -c 0.2in", input: two_slots).exit_code == 0
    expect read_file("out/section-001.nc") == two_slots.replace("G21", "(SECTION 1)\nG21")
  })
}

test "an unknown command blocks conversion, even on the last line" with scenarios {
  with_tool(() => {
    write_file("job.nc", two_slots.replace("M30", "M99"))
    expect run_command(cut_in_two) == failure(1, "line 15: unknown command M99")
    expect read_file("out/section-001.nc") is none
  })
}

test "a plunge by a macro can't hide behind a semicolon" with scenarios {
  with_tool(() => {
    write_file("job.nc", "G21 G90; up and away\nG0 X0. Y0.; (PASS 2)\nG0 Z5.;G1 Z#1\nM30\n")
    expect run_command("job.nc --out o --memory 500 --clearance 5mm") == failure(
      1,
      "line 3: a digit follows a semicolon, where some controllers would run it as a command."
        + " Put comments in ( )",
    )

    expect read_file("o/section-001.nc") is none and read_file("o/sheet.txt") is none
  })
}

test "a job that can't fit is refused, and nothing is written" with scenarios {
  with_tool(() => {
    whole_size = two_slots.size + "(SECTION 1)\n".size
    expect run_command("job.nc -o out -m 200 -c 26mm") == failure(
      1,
      "lines 3 to 15 don't fit in a section of 200 bytes, and have no place to cut at or above 26mm."
        + " If the tool can come straight up, --lift allows a cut after line 8."
        + " The job needs a memory of at least {whole_size} bytes.",
    )

    expect read_file("out/section-001.nc") is none
  })
}

test "the sections of two runs are never mixed" with scenarios {
  with_tool(() => {
    expect run_command(cut_in_two).exit_code == 0
    first = read_file("out/section-001.nc")
    expect run_command("job.nc -o out -m 999 -c 5mm")
      == failure(3, "can't save out: it already exists")
    expect read_file("out/section-001.nc") == first
  })
}

test "the job can't be overwritten" with scenarios {
  with_tool(() => {
    expect run_command("job.nc -o job.nc -m 999 -c 5mm")
      == failure(3, "can't save job.nc: it already exists")
    expect read_file("job.nc") == two_slots
  })
}

test "a wrong command line or a missing job exits with 2" with scenarios {
  with_tool(() => {
    expect run_command("x -o out -m 200 -c 5mm") == failure(2, "\"x\": no such file or folder")
    wrong = each("-m 200", "-m 200 -c 5", "-m 0 -c 5mm", "-m 200 -c 5mm --spin-up -1")
    expect run_command("job.nc -o out {wrong}").exit_code == 2
  })
}

test "whatever fails, all of the files are saved or none" with scenarios {
  with_tool(() => check_all_or_nothing(cut_in_two))
}

test "of two runs at once, only one fills the folder" with scenarios {
  with_tool(() => check_concurrent(cut_in_two, "job.nc -o out -m 999 -c 5mm", busy: ["busy"]))
}
