// Reads the finished sections back, each on a freshly reset machine, and compares them with the
// job. This runs on every conversion, and covers the step from an opening's blocks to its text.
import ./clearance { Clearance }
import ./job { Job }
import ./sections { Section }

pub fn passes(job: Job, sections: [Section], clearance: Clearance) -> Bool {
  var place = 0
  for section in sections {
    if section.from != place or not replays(job, section, clearance) { return false }
    place = section.to
  }

  place == job.lines.size
}

fn replays(job: Job, section: Section, clearance: Clearance) -> Bool {
  replay = Job.read(section.bytes) catch _ { return false }

  // The job's own lines come after the title and the opening.
  from = 1 + section.opening.count("\n")
  to = from + section.to - section.from
  if to > replay.lines.size { return false }

  // The same lines, run from the same state, make the same moves at the same feeds.
  replay.machine_at(from) == job.machine_at(section.from)
    and replay.text_between(from, to) == job.text_between(section.from, section.to)
    and replay.lines[..from].all(
      line => not line.is_move or (line.after.motion == :rapid and clearance.is_met_by(line.after))
    )
    and replay.lines[to..].all(line => not line.is_move)
    and replay.has_end()
}
