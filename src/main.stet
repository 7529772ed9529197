// The command: reads a job, converts it, and saves the results as one new folder.
import cli
import file_trees
import io
import system
import ./audit
import ./clearance { Clearance }
import ./job { Job }
import ./number { Number }
import ./sections { Settings }
import ./sheet { sheet }
import ./warnings

// Nothing is saved unless the job was read, cut and replayed without a fault.
claim before save(_, _) {
  Job.read returned _ and sections.cut returned _ and audit.passes returned true
}

claim never uses files except [files.read, save]

// Cuts a G-code job into sections that fit a controller's memory.
data Options {
  job: cli.FileOrDash,
  out: cli.File,         // a new or empty folder for the results
  memory: Memory,        // the largest file that the controller holds
  clearance: Clearance,  // the lowest Z that clears everything, such as 5mm or 0.2in
  spin_up: Dwell?,       // add G4 with this P after restarting the spindle
}

type Memory = Size where it >= 1
type Dwell = Number where it.value > 0, "must be above zero"

Options is cli.Cli {
  job as "JOB",
  out as "-o --out FOLDER",
  memory as "-m --memory BYTES",
  clearance as "-c --clearance HEIGHT",
  spin_up as "--spin-up P"
}

type Failure = refused(Text) | unreadable(Text) | unsaved(Text)

const sheet_name = "sheet.txt"

data OutputFile { name: Text, bytes: List<u8> }

// A folder that already holds something is refused, so that a section left from an earlier run
// can't be taken for one of this job's.
fn save(folder: Path, files: [OutputFile]) {
  options = system.TreeOptions {
    max_total_bytes: Size.largest(),
    max_entries: Size.largest(),
    mode: 0o666,
    allow_empty_target: true,
  }

  file_trees.save_tree_with(folder, options, (edit tree) => {
    for file in files { tree.add_file(file.name, fill: add => add(file.bytes)) }
  })
}

fn run(options: Options) {
  source = io.reader_or_stdin(options.job.path()).read_all() catch e {
    fail Failure.unreadable("{e}")
  }

  settings = Settings {
    memory: options.memory,
    clearance: options.clearance,
    spin_up: options.spin_up,
  }

  job = Job.read(source) catch e { fail Failure.refused("{e}") }
  parts = sections.cut(job, settings) catch e { fail Failure.refused("{e}") }
  if not audit.passes(job, parts, settings.clearance) { panic("the sections don't match the job") }

  var files = List<OutputFile>()
  for index, part in parts {
    files.push(OutputFile { name: sections.file_name(index, parts.size), bytes: part.bytes })
  }

  concerns = warnings.find(job, settings.clearance)
  review = sheet("{options.job}", job, parts, settings, concerns)
  files.push(OutputFile { name: sheet_name, bytes: review.into_bytes() })
  save(options.out.path(), files) catch e { fail Failure.unsaved("can't save {options.out}: {e}") }

  for warning in concerns { io.print_error("gcut: warning: {warning}") }
  Console.print(
    "Wrote {parts.size.with_noun("section", "sections")}. Review {sheet_name} before you run any."
  )
}

fn report(exit_code: u8, message: Str) -> u8 {
  io.report(exit_code, "gcut: {system.unquoted_line(message)}")
}

fn main() -> u8 {
  options = cli.read<Options>("gcut") catch e { return cli.report(e) }
  run(options) catch failure {
    return match failure {
      :refused(message) => report(1, message)
      :unreadable(message) => report(2, message)
      :unsaved(message) => report(3, message)
    }
  }

  0
}
