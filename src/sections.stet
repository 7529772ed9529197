// Cuts a job into sections that fit the controller's memory, after each line that the user lists,
// and otherwise with the fewest lifts and then the fewest sections.
//
// There are two searches. `pack` always decides: it picks the cuts that are made, or refuses the
// job. It's quick, and it's proved that its sections fit, but it only saves sections, and would
// spend any number of lifts to save one. So if the job doesn't fit without lifts that the user
// didn't list, the slower search in `plan` first narrows the cuts that `pack` is offered.
import ./cuts { Cut, is_choice_among, is_possible, lift_at, may_end_at, possible_cuts }
import ./job { Job }
import ./layout { Budget, Section, all_fit, is_laid_out }
import ./listed
import ./opening {
  Style, changes_tool_safely, opening_text, restores_state, rises_clear, way_up_text,
}
import ./pack
import ./plan
import ./rules { Rules }
import ./settings { Settings }
import ./too_large { TooLarge }

// The sections follow one another from the start of the job to this place, with no gap or overlap.
spec fn run_up_to(sections: [Section], place: Int) -> Bool {
  if sections.is_empty() { return place == 0 }
  sections[0].from == 0
    and sections[sections.size - 1].to == place
    and every i in 1..sections.size { sections[i - 1].to == sections[i].from }
}

// Since the last M6 before this place, an M0 has left one tool loaded and a different one waiting.
spec fn follows_change_by_hand(job: Job, place: Int) -> Bool {
  claim result == (job.lines.get(place - 1) is some(last) and last.after.is_tool_in_doubt)

  line = job.lines.get(place - 1) else return false
  is_change = line.block.stop == :pause
    and (line.after.tool, line.after.next_tool) is (some(loaded), some(waiting))
    and loaded != waiting
  is_change or (not line.block.changes_tool and follows_change_by_hand(job, place - 1))
}

pub fn cut(job: Job, settings: Settings) -> List<Section> {
  // Every section fits in memory.
  claim if succeeds {
    every section in result { section.bytes.size <= settings.memory }
  }

  // Each listed line is the last job line of a section, and isn't the last of the job.
  claim if succeeds {
    every number in settings.cut_after {
      any section in result {
        0 < section.to < job.lines.size and job.lines[section.to - 1].number == number
      }
    }
  }

  // Every cut is at or above the clearance height, or has a lift that's allowed. Nothing else
  // forbids it.
  claim if succeeds {
    every section in result {
      section.to == job.lines.size or may_end_at(job, section.to, settings)
    }
  }

  // No section but the last ends with a tool that may have been fitted by hand.
  claim if succeeds {
    every section in result {
      section.to == job.lines.size or not follows_change_by_hand(job, section.to)
    }
  }

  // A section that ends with the tool down takes it straight up to a clear height. No other does.
  claim if succeeds {
    every section in result {
      if section.to < job.lines.size and lift_at(job, section.to, settings) is some(lift) {
        section.way_up == way_up_text(lift, job.newline)
          and rises_clear(job.machine_at(section.to), lift, settings.clearance)
      } else {
        section.way_up is none
      }
    }
  }

  // Each place that an opening returns to allows a cut too, which rules out an empty last section
  // that opens at a rapid with the tool down.
  claim if succeeds {
    every section in result { section.from == 0 or may_end_at(job, section.from, settings) }
  }

  // The job's lines are shared out in order, and each section has just its share, unchanged.
  claim if succeeds { run_up_to(result, job.lines.size) }
  claim if succeeds {
    every index, section in result { is_laid_out(section, index, job) }
  }

  // Each opening is written from the state at its cut, and its commands bring that state back.
  // It changes tools in the way that the job does.
  claim if succeeds {
    style = Style.of(job, settings.spin_up)
    every section in result {
      if section.from == 0 {
        section.opening == ""
      } else {
        state = job.machine_at(section.from)
        lift = lift_at(job, section.from, settings)
        section.opening == opening_text(state, style, lift, job.newline)
          and restores_state(state, style, lift)
          and changes_tool_safely(state, style, lift)
      }
    }
  }

  chosen = choose_cuts(job, settings)
  sections = layout.sections_of(job, chosen)
  prove every index, made in chosen { sections[index].to == made.place }
  prove every index, section in sections {
    index == 0
      or (section.from == chosen[index - 1].place and section.opening == chosen[index - 1].opening)
  }

  prove every index, section in sections {
    index == chosen.size
      or (section.to == chosen[index].place and section.way_up == chosen[index].way_up)
  }

  sections
}

fn choose_cuts(job: Job, settings: Settings) -> List<Cut> {
  claim if succeeds {
    every made in result { is_possible(made, job, settings) }
  }

  claim if succeeds { all_fit(result, Budget.of(job, settings.memory)) }
  claim if succeeds {
    every number in settings.cut_after {
      any made in result { job.lines.get(made.place - 1)?.number == number }
    }
  }

  listed.check(job, settings.cut_after, Rules.of(job, settings))
  budget = Budget.of(job, settings.memory)
  possible = possible_cuts(job, settings)
  prove every number in settings.cut_after {
    any each in possible {
      each.is_listed and job.lines.get(each.place - 1)?.number == number
    }
  }

  offered = if settings.lifting is none { possible } else { with_fewest_lifts(possible, budget) }
  prove every number in settings.cut_after {
    any each in offered {
      each.is_listed and job.lines.get(each.place - 1)?.number == number
    }
  }

  pack.choose(offered, budget) catch stuck { fail TooLarge.of(job, settings, offered, stuck) }
}

// Leaves `pack` no more lifts than the job needs. If it can't fit, every cut is kept, to find the
// lines at fault and the least memory.
fn with_fewest_lifts(take cuts: List<Cut>, budget: Budget) -> List<Cut> {
  claim is_choice_among(result, cuts)

  clear_or_listed = cuts.filter(each => not each.is_lift() or each.is_listed)
  if pack.fits(clear_or_listed, budget) { return clear_or_listed }
  planned = plan.best_cuts(cuts, budget) else return cuts
  planned.map(index => cuts[index])
}
