// Chooses the cuts that need the fewest lifts, and then the fewest sections.
//
// It isn't enough to keep the best way to each place. The title of section 10 is a byte longer than
// that of section 9, so a lift that saves a section may be what lets a later one fit. But a large
// job can have thousands of ways to trade lifts for sections, which is too many to follow.

// The most that a search's width times its places may come to. That takes about a second.
const usual_effort = 1 << 24

// Every useful plan with fewer sections than this is followed, whatever the effort.
const many_sections = 100

// Where one section could end and the next begin, with the bytes that each would need there.
pub data Place {
  offset: Size,
  closing: Size,
  opening: Size,
  is_lift: Bool,
  is_required: Bool = false,  // every plan has to cut here
}

// The latest comes first, so that plans can share their earlier cuts.
type Cuts = no_cuts | cut(index: Size, earlier: Frozen<Cuts>)

spec fn includes(cuts: Cuts, wanted: Int) -> Bool {
  cuts is :cut(index, earlier) and (index == wanted or includes(earlier, wanted))
}

// The cuts include each required place among the first `count`.
spec fn has_required(cuts: Cuts, places: [Place], count: Int) -> Bool {
  every index, place in places {
    if index < count and place.is_required { includes(cuts, index) }
  }
}

// A way to cut the job so far. Its last section is still open, and has room up to the offset
// `limit`.
data Plan {
  lifts: Int,
  sections: Int,
  limit: Int,
  cuts: Frozen<Cuts>,
  is_estimate: Bool,  // it stands for several plans, and is at least as good as any of them
}

// Returns the indexes of the places to cut at, or none if the job can't fit. `room` is what a
// section has for all but its number: its opening, its lines and its closing.
//
// If the best plan has many sections and takes more than `effort` to find, this may return another.
// That's at least as good as the best for a room six bytes smaller, since the plan with the fewest
// lifts to each place is always followed, and six bytes make up for numbers of up to seven digits.
pub fn best_cuts(
  places: [Place],
  end: Place,
  room: Int,
  effort: Int = usual_effort,
) -> List<Size>? {
  claim if result is some(cuts) {
    every index, place in places { not place.is_required or cuts.has(index) }
  }

  // If a real plan beats every estimate, then it beats all the plans that they stood for.
  var width = 2
  loop {
    best = try search(places, end, room, width, :estimated)
    if not best.is_estimate { return in_order(best.cuts) }
    if 2 * width * places.size > effort { break }
    width *= 2
  }

  in_order((try search(places, end, room, width: 2, excess: :dropped)).cuts)
}

// What becomes of the plans past a search's width. Either way, one with the fewest sections is
// left, so a job that fits always gets a plan.
type Excess =
  | estimated  // they're merged into one estimate
  | dropped    // unless they have few sections

// Follows `width` plans from each place.
fn search(places: [Place], end: Place, room: Int, width: Int, excess: Excess) -> Plan? {
  claim if result is some(plan) { has_required(plan.cuts, places, places.size) }

  cuts = Frozen.of(Cuts.no_cuts)
  var open: List<Plan> = [
    Plan { lifts: 0, sections: 1, limit: room - digits(1), cuts, is_estimate: false },
  ]
  for index, place in places {
    invariant every plan in open { has_required(plan.cuts, places, index) }

    ending = best_ending_at(place, open, width, excess)
    if place.is_required { open.clear() }
    for plan in take ending {
      invariant every kept in open { has_required(kept.cuts, places, index + 1) }

      open.push(plan.cut_at(index, place, room))
    }

    open.retain(plan => plan.limit >= place.offset)
    open.sort_by(plan => (plan.lifts, plan.sections, -plan.limit))
    open.dedup_by(plan => (plan.lifts, plan.sections))
  }

  best_ending_at(end, open, width, excess).first()
}

// Of the plans whose last section can end here, keeps those that have fewer sections than any with
// fewer lifts. There can be thousands, so `excess` says what to do with those past the width.
fn best_ending_at(place: Place, open: [Plan], width: Int, excess: Excess) -> List<Plan> {
  claim every kept in result {
    any plan in open { plan.cuts == kept.cuts }
  }

  var best = List<Plan>()
  for plan in open {
    if place.offset + place.closing > plan.limit { continue }
    if best.last() is some(last) and last.sections <= plan.sections { continue }
    if best.size < width {
      best.push(plan)
    } else if excess == :estimated {
      best[width - 1].sections = plan.sections
      best[width - 1].is_estimate = true
    } else if plan.sections < many_sections {
      best.push(plan)
    } else {
      best[width - 1] = plan
    }
  }

  best
}

fn Plan.cut_at(take self, index: Size, place: Place, room: Int) -> Plan {
  Plan {
    lifts: @lifts + if place.is_lift { 1 } else { 0 },
    sections: @sections + 1,
    limit: place.offset + room - digits(@sections + 1) - place.opening,
    cuts: Frozen.of(Cuts.cut(index, @cuts)),
    is_estimate: @is_estimate,
  }
}

fn digits(number: Int) -> Int { number.ilog10() + 1 }

fn in_order(cuts: Frozen<Cuts>) -> List<Size> {
  claim every wanted: Size { not includes(cuts, wanted) or result.has(wanted) }

  var indexes = List<Size>(), rest = cuts
  while rest is :cut(index, earlier) {
    invariant every wanted: Size {
      not includes(cuts, wanted) or indexes.has(wanted) or includes(rest, wanted)
    }

    indexes.push(index)
    rest = earlier
  }

  indexes.reversed()
}
