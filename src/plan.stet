// Chooses the cuts that need the fewest lifts, and then the fewest sections.
//
// It isn't enough to keep the best way to each cut. The title of section 10 is a byte longer than
// that of section 9, so a lift that saves a section may be what lets a later one fit. But a large
// job can have thousands of ways to trade lifts for sections, which is too many to follow.
import ./cuts { Cut, job_start }
import ./layout { Budget }

// The most that a search's width times its cuts may come to. That takes about a second.
const usual_effort = 1 << 24

// Every useful plan with fewer sections than this is followed, whatever the effort.
const many_sections = 100

// The indexes of a plan's cuts. The latest comes first, so that plans can share the earlier ones.
type Chosen = no_cuts | cut(index: Size, earlier: Frozen<Chosen>)

spec fn includes(chosen: Chosen, wanted: Int) -> Bool {
  chosen is :cut(index, earlier) and (index == wanted or includes(earlier, wanted))
}

// Each listed cut among the first `count` is chosen.
spec fn has_listed(chosen: Chosen, cuts: [Cut], count: Int) -> Bool {
  every index, cut in cuts {
    if index < count and cut.is_listed { includes(chosen, index) }
  }
}

// A way to cut the job so far. Its last section is still open, and has room up to the offset
// `limit`.
data Plan {
  lifts: Int,
  sections: Size,
  limit: Int,
  chosen: Frozen<Chosen>,
  is_estimate: Bool,  // it stands for several plans, and is at least as good as any of them
}

// Returns the indexes of the cuts to make, or none if the job can't fit.
//
// If the best plan has many sections and takes more than `effort` to find, this may return another.
// That's at least as good as the best for a room six bytes smaller, since the plan with the fewest
// lifts to each cut is always followed, and six bytes make up for numbers of up to seven digits.
pub fn best_cuts(cuts: [Cut], budget: Budget, effort: Int = usual_effort) -> List<Size>? {
  claim if result is some(chosen) {
    every index, cut in cuts { not cut.is_listed or chosen.has(index) }
  }

  // If a real plan beats every estimate, then it beats all the plans that they stood for.
  var width = 2
  loop {
    best = try search(cuts, budget, width, :estimated)
    if not best.is_estimate { return in_order(best.chosen) }
    if 2 * width * cuts.size > effort { break }
    width *= 2
  }

  in_order((try search(cuts, budget, width: 2, excess: :dropped)).chosen)
}

// What becomes of the plans past a search's width. Either way, one with the fewest sections is
// left, so a job that fits always gets a plan.
type Excess =
  | estimated  // they're merged into one estimate
  | dropped    // unless they have few sections

// Follows `width` plans from each cut.
fn search(cuts: [Cut], budget: Budget, width: Int, excess: Excess) -> Plan? {
  claim if result is some(plan) { has_listed(plan.chosen, cuts, cuts.size) }

  chosen = Frozen.of(Chosen.no_cuts)
  var open: List<Plan> = [
    Plan { lifts: 0, sections: 1, limit: budget.limit(0, job_start), chosen, is_estimate: false },
  ]
  for index, cut in cuts {
    invariant every plan in open { has_listed(plan.chosen, cuts, index) }

    ending = best_ending(budget.needed_at(cut), open, width, excess)
    if cut.is_listed { open.clear() }
    for plan in take ending {
      invariant every kept in open { has_listed(kept.chosen, cuts, index + 1) }

      open.push(plan.cut_at(index, cut, budget))
    }

    open.retain(plan => plan.limit >= cut.offset)
    open.sort_by(plan => (plan.lifts, plan.sections, -plan.limit))
    open.dedup_by(plan => (plan.lifts, plan.sections))
  }

  best_ending(budget.needed_at_end, open, width, excess).first()
}

// Of the plans whose limit allows what's needed, keeps those that have fewer sections than any with
// fewer lifts. There can be thousands, so `excess` says what to do with those past the width.
fn best_ending(needed: Int, open: [Plan], width: Int, excess: Excess) -> List<Plan> {
  claim every kept in result {
    any plan in open { plan.chosen == kept.chosen }
  }

  var best = List<Plan>()
  for plan in open {
    if needed > plan.limit { continue }
    if best.last() is some(last) and last.sections <= plan.sections { continue }
    if best.size < width {
      best.push(plan)
    } else if excess == :estimated {
      best[width - 1].sections = plan.sections
      best[width - 1].is_estimate = true
    } else if plan.sections < many_sections {
      best.push(plan)
    } else {
      best[width - 1] = plan
    }
  }

  best
}

fn Plan.cut_at(take self, index: Size, cut: Cut, budget: Budget) -> Plan {
  Plan {
    lifts: @lifts + if cut.is_lift() { 1 } else { 0 },
    sections: @sections + 1,
    limit: budget.limit(@sections, cut),
    chosen: Frozen.of(Chosen.cut(index, @chosen)),
    is_estimate: @is_estimate,
  }
}

fn in_order(chosen: Frozen<Chosen>) -> List<Size> {
  claim every wanted: Size { not includes(chosen, wanted) or result.has(wanted) }

  var indexes = List<Size>(), rest = chosen
  while rest is :cut(index, earlier) {
    invariant every wanted: Size {
      not includes(chosen, wanted) or indexes.has(wanted) or includes(rest, wanted)
    }

    indexes.push(index)
    rest = earlier
  }

  indexes.reversed()
}
