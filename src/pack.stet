// Chooses the cuts that make the fewest sections, by filling each section in turn. It takes a lift
// as readily as any other cut.
import ./cuts { Cut, cut_before, is_choice_among }
import ./layout { Budget, all_fit, fit_before_last }

// The lines between these two places have no cut among them, and don't fit in one section. `to` is
// none for the end of the job.
pub data Stuck { from: Size, to: Size? }

pub fn choose(cuts: [Cut], budget: Budget) -> List<Cut> {
  claim if succeeds { is_choice_among(result, cuts) }
  claim if succeeds { all_fit(result, budget) }

  last_listed = cuts.find_last_where(cut => cut.is_listed) else -1
  var chosen = List<Cut>(), next: Size = 0
  loop {
    invariant every index, cut in cuts { index >= next or not cut.is_listed or chosen.has(cut) }

    from = cut_before(chosen, chosen.size)
    limit = budget.limit(chosen.size, from)
    if next > last_listed and budget.needed_at_end <= limit { return chosen }
    best = best_within(limit, cuts, next, budget)
      else fail Stuck { from: from.place, to: cuts.get(next)?.place }
    chosen.push(cuts[best])
    next = best + 1
  }
}

// Of the cuts from `first` on that are within the limit, picks the one whose next section can reach
// farthest. That's usually the last, but an earlier one may have a shorter opening. It never passes
// a listed cut, and always picks one that's within the limit.
fn best_within(limit: Int, cuts: [Cut], first: Size, budget: Budget) -> Size? {
  claim if result is some(index) {
    first <= index < cuts.size
      and budget.needed_at(cuts[index]) <= limit
      and every i in first..index { not cuts[i].is_listed }
  }

  var best: Size? = none, best_reach = Int.min_value()
  for index in first..cuts.size {
    cut = cuts[index]
    if cut.offset > limit { break }
    has_room = budget.needed_at(cut) <= limit
    if cut.is_listed {
      return if has_room { index } else { best }
    }

    reach = cut.offset - cut.opening.size
    if has_room and reach >= best_reach {
      best = index
      best_reach = reach
    }
  }

  best
}

pub fn fits(cuts: [Cut], budget: Budget) -> Bool {
  _ = choose(cuts, budget) catch _ { return false }
  true
}
