// The cuts that a job allows, from which the searches choose.
import ./clearance { Clearance, is_raised, is_rounded_up }
import ./job { Job }
import ./lift { Lift }
import ./opening { Style, opening_text, way_up_text }
import ./rules { Rules, can_resume, may_lift }
import ./settings { Settings }

// Where one section could end and the next begin, with the lines that each would need there.
pub data Cut {
  place: Size,              // the index of the job's next line
  offset: Size,             // of that line, in the job's body
  way_up: Text? = none,     // ends the earlier section, if the tool is down
  opening: Text = "",       // begins the later one
  is_listed: Bool = false,  // in --cut-after, so the cut has to be made
}

pub fn Cut.is_lift(self) -> Bool { @way_up is not none }

// The first section begins as if at this cut.
pub const job_start = Cut { place: 0, offset: 0 }

// Where the section with this index begins, if just these cuts are made.
pub fn cut_before(chosen: [Cut], index: Size) -> Cut { chosen.get(index - 1) else job_start }

// Each chosen cut is one of those offered, and no listed one is left out.
pub spec fn is_choice_among(chosen: [Cut], offered: [Cut]) -> Bool {
  (every cut in chosen { offered.has(cut) })
    and every cut in offered { not cut.is_listed or chosen.has(cut) }
}

spec fn has_lengths(job: Job) -> Bool {
  any line in job.lines { line.after.tool_length is some(:offset(1..)) }
}

spec fn may_cut_at(job: Job, place: Size, clearance: Clearance) -> Bool {
  line = job.lines.get(place - 1) else return false
  is_raised(line.after, clearance) and can_resume(line.after, has_lengths(job))
}

pub spec fn lift_at(job: Job, place: Size, settings: Settings) -> Lift? {
  line = job.lines.get(place - 1) else return none
  rules = Rules {
    clearance: settings.clearance,
    lifting: settings.lifting,
    uses_lengths: has_lengths(job),
  }

  if rules.verdict(line.after) is :allowed(lift) { lift } else { none }
}

// The user allows a lift here, and this one has their feed and their clearance height.
spec fn is_allowed(lift: Lift, job: Job, place: Size, settings: Settings) -> Bool {
  line = job.lines.get(place - 1) else return false
  lifting = settings.lifting else return false
  may_lift(line.after, settings.clearance, has_lengths(job), lifting.no_lift)
    and lift.feed == lifting.feed
    and line.after.units is some(units)
    and is_rounded_up(lift.height, units, settings.clearance)
}

pub spec fn may_end_at(job: Job, place: Size, settings: Settings) -> Bool {
  match lift_at(job, place, settings) {
    some(lift) => is_allowed(lift, job, place, settings)
    none => may_cut_at(job, place, settings.clearance)
  }
}

// The job may be cut at this place, and the cut's lines are written from the state there.
pub spec fn is_possible(cut: Cut, job: Job, settings: Settings) -> Bool {
  lift = lift_at(job, cut.place, settings)
  style = Style.of(job, settings.spin_up)
  0 < cut.place < job.lines.size
    and may_end_at(job, cut.place, settings)
    and cut.offset == job.offset_at(cut.place)
    and cut.opening == opening_text(job.machine_at(cut.place), style, lift, job.newline)
    and (if lift is some(up) {
      cut.way_up == way_up_text(up, job.newline)
    } else {
      cut.way_up is none
    })
}

pub fn possible_cuts(job: Job, settings: Settings) -> List<Cut> {
  claim every cut in result { is_possible(cut, job, settings) }

  // No place that allows a cut or a lift is overlooked.
  claim every place in 1..job.lines.size {
    if may_cut_at(job, place, settings.clearance) or lift_at(job, place, settings) is not none {
      any cut in result { cut.place == place }
    }
  }

  claim every cut in result {
    line = job.lines.get(cut.place - 1)
    line is some(before) and cut.is_listed == settings.cut_after.has(before.number)
  }

  rules = Rules.of(job, settings)
  style = Style.of(job, settings.spin_up)
  var cuts = List<Cut>()
  for place in 1..job.lines.size {
    state = job.machine_at(place)
    :allowed(lift) = rules.verdict(state) else continue
    cuts.push(Cut {
      place,
      offset: job.offset_at(place),
      way_up: lift.map(up => way_up_text(up, job.newline)),
      opening: opening_text(state, style, lift, job.newline),
      is_listed: settings.cut_after.has(job.lines[place - 1].number),
    })
  }

  cuts
}
