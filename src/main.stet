// The command: reads a job, converts it, and saves the results as one new folder.
import cli
import file_trees
import io
import system
import ./audit
import ./clearance { Clearance }
import ./job { Job }
import ./layout { Section, file_name, lift_count }
import ./lift { Lifting, ToolList }
import ./listed { LineList }
import ./number { Positive }
import ./sections
import ./settings { Settings }
import ./sheet { sheet }
import ./warnings

// Nothing is saved unless the job was read, cut and replayed without a fault. What's saved is the
// sections of the job that was read, cut as the command line asks.
claim before save(_, files) {
  any cli.read<Options>(_, _, _, _, _) returned options {
    any io.Reader.read_all(_, _) returned source {
      any Job.read(read_source) returned job {
        any sections.cut(cut_job, settings) returned parts {
          read_source == source
            and cut_job == job
            and are_as_asked(settings, options)
            and audit.passes(job, parts, settings) returned true
            and are_files_of(files, parts)
        }
      }
    }
  }
}

spec fn are_as_asked(settings: Settings, options: Options) -> Bool {
  settings.memory == options.memory
    and settings.clearance.height == options.clearance.height
    and settings.clearance.units == options.clearance.units
    and settings.clearance.whole_units == options.whole_units
    and settings.spin_up == options.spin_up
    and (every list in options.cut_after {
      every number in list.numbers { settings.cut_after.has(number) }
    })
    and settings.lifting?.feed == options.lift
    and (if settings.lifting is some(lifting) {
      every list in options.no_lift {
        every tool in list.tools { lifting.no_lift.has(tool) }
      }
    } else {
      true
    })
}

// Each section has a file of its own, in order, and the sheet comes last.
spec fn are_files_of(files: [OutputFile], parts: [Section]) -> Bool {
  files.size == parts.size + 1
    and files[parts.size].name == sheet_name
    and every index, part in parts {
      files[index].bytes == part.bytes and files[index].name == file_name(index, parts.size)
    }
}

claim never uses files except [files.read, save]

// Cuts a G-code job into sections that fit a controller's memory.
data Options {
  job: cli.FileOrDash,
  out: cli.File,              // a new or empty folder for the results
  memory: Memory,             // the largest file that the controller holds
  clearance: Clearance,       // the lowest Z that clears everything, such as 5mm or 0.2in
  spin_up: Positive?,         // add G4 with this P after restarting the spindle
  whole_units: Bool,          // the controller reads Z5, with no point, as Z5.0
  lift: Positive?,            // lift the tool where it must, and go back down with this F
  no_lift: List<ToolList>,    // never lift these tools, such as 5,12
  cut_after: List<LineList>,  // end a section at each of these lines, such as 120,4500
} where no_lift.is_empty() or lift is not none, "--no-lift needs --lift"

// This has the upper limit of a Size. If it were one, --help would give its lower bound of 0 too.
type Memory = Int where 1 <= it <= 1 << 56

Options is cli.Cli {
  job as "JOB",
  out as "-o --out FOLDER",
  memory as "-m --memory BYTES",
  clearance as "-c --clearance HEIGHT",
  spin_up as "--spin-up P",
  lift as "--lift FEED",
  no_lift as "--no-lift TOOLS",
  cut_after as "--cut-after LINES"
}

type Failure = refused(Text) | unreadable(Text) | unsaved(Text)

const sheet_name = "sheet.txt"

data OutputFile { name: Text, bytes: List<u8> }

fn output_files(parts: [Section], take review: Text) -> List<OutputFile> {
  claim are_files_of(result, parts)

  var files = List<OutputFile>()
  for index, part in parts {
    files.push(OutputFile { name: file_name(index, parts.size), bytes: part.bytes })
  }

  files.push(OutputFile { name: sheet_name, bytes: review.into_bytes() })
  files
}

// A folder that already holds something is refused, so that a section left from an earlier run
// can't be taken for one of this job's.
fn save(folder: Path, files: [OutputFile]) {
  options = system.TreeOptions {
    max_total_bytes: Size.largest(),
    max_entries: Size.largest(),
    mode: 0o666,
    allow_empty_target: true,
  }

  file_trees.save_tree_with(folder, options, (edit tree) => {
    for file in files { tree.add_file(file.name, fill: add => add(file.bytes)) }
  })
}

fn run(options: Options) {
  claim if succeeds { save returned _ }
  claim save.calls.size <= 1

  source = io.reader_or_stdin(options.job.path()).read_all() catch e {
    fail Failure.unreadable("{e}")
  }

  settings = Settings {
    memory: options.memory,
    clearance: Clearance { ..options.clearance, whole_units: options.whole_units },
    spin_up: options.spin_up,
    lifting: options.lift.map(feed => Lifting {
      feed,
      no_lift: options.no_lift.flat_map(list => list.tools),
    }),
    cut_after: Set.of(options.cut_after.flat_map(list => list.numbers)),
  }

  job = Job.read(source) catch e { fail Failure.refused("{e}") }
  parts = sections.cut(job, settings) catch e { fail Failure.refused("{e}") }
  if not audit.passes(job, parts, settings) { panic("the sections don't match the job") }

  concerns = warnings.find(job, settings.clearance)
  review = sheet("{options.job}", job, parts, settings, concerns)
  files = output_files(parts, review)
  save(options.out.path(), files) catch e { fail Failure.unsaved("can't save {options.out}: {e}") }

  for warning in concerns { io.print_error("gcut: warning: {warning}") }
  Console.print("Wrote {totals(parts)}. Review {sheet_name} before you run any.")
}

fn totals(parts: [Section]) -> Text {
  count = parts.size.with_noun("section", "sections")
  lifts = lift_count(parts)
  if lifts == 0 { count } else { "{count}, with {lifts.with_noun("lift", "lifts")}" }
}

fn report(exit_code: u8, message: Str) -> u8 {
  io.report(exit_code, "gcut: {system.unquoted_line(message)}")
}

fn main() -> u8 {
  options = cli.read<Options>("gcut") catch e { return cli.report(e) }
  run(options) catch failure {
    return match failure {
      :refused(message) => report(1, message)
      :unreadable(message) => report(2, message)
      :unsaved(message) => report(3, message)
    }
  }

  0
}
