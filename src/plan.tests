type UpToThree = Int where 0 <= it <= 3

// Some lines of a job, and the cut after them.
data Stretch { extra_bytes: UpToThree, opening: UpToThree, is_lift: Bool }

fn cuts_after(stretches: [Stretch]) -> List<Cut> {
  var offset = 0
  stretches.map(stretch => {
    offset += 1 + stretch.extra_bytes
    cut = if stretch.is_lift { lift_at(offset, way_up_size: 2) } else { clear_at(offset) }
    Cut { ..cut, opening: filler(stretch.opening) }
  })
}

fn listing(take cuts: List<Cut>, picks: [u8]) -> List<Cut> {
  if cuts.is_empty() { return cuts }
  var marked = cuts
  for pick in picks { marked[pick % marked.size].is_listed = true }
  marked
}

// The search only looks at a cut's offset, and at the sizes of its lines.
fn filler(size: Size) -> Text { "x".repeat(size) }
fn clear_at(offset: Size) -> Cut { Cut { place: offset, offset } }

fn lift_at(offset: Size, way_up_size: Size = 0) -> Cut {
  Cut { ..clear_at(offset), way_up: filler(way_up_size) }
}

// For a job that ends at the offset `end`, and whose sections need no stops.
fn budget_for(end: Size, room: Int) -> Budget { Budget { room, stops: 0, needed_at_end: end } }

fn section_fits(number: Int, from: Cut, to: Cut, room: Int) -> Bool {
  "{number}".size + from.opening.size + to.offset - from.offset + (to.way_up?.size else 0) <= room
}

// Works out the fewest lifts that reach each cut in each number of sections.
fn fewest_lifts_and_sections(cuts: [Cut], end: Cut, room: Int) -> (Int, Int)? {
  var reached: List<(Cut, Int)> = [(clear_at(0), 0)], totals = List<(Int, Int)>()
  for number in 1..=cuts.size + 1 {
    earlier = replace(edit reached, [])
    for to in cuts + [end] {
      // A section can't run past a listed cut.
      earliest = cuts.last_where(cut => cut.is_listed and cut.offset < to.offset)?.offset else 0
      fewest = earlier
          .filter(((from, _)) => earliest <= from.offset < to.offset)
          .filter(((from, _)) => section_fits(number, from, to, room))
          .map(((_, lifts)) => lifts)
          .min()
        else continue
      reached.push((to, fewest + if to.is_lift() { 1 } else { 0 }))
      if to == end { totals.push((fewest, number)) }
    }
  }

  totals.min()
}

// Checks the plan that's found, and counts its lifts and sections.
fn planned(cuts: [Cut], end: Cut, room: Int, effort: Int) -> (Int, Int)? {
  chosen = try best_cuts(cuts, budget_for(end.offset, room), effort)
  ends = [clear_at(0)] + chosen.map(index => cuts[index]) + [end]
  for number in 1..ends.size {
    expect section_fits(number, ends[number - 1], ends[number], room)
  }

  expect cuts.all(cut => not cut.is_listed or ends.has(cut))
  (ends.count(cut => cut.is_lift()), chosen.size + 1)
}

test "no other choice of cuts has fewer lifts, or as few and fewer sections" (
  stretches: List<Stretch>,
  spare: UpToThree,
  picks: List<u8>,
) {
  free = cuts_after((stretches + stretches + stretches).first_items(60))
  cuts = each(free, listing(free, picks.first_items(5)))
  end = clear_at((cuts.last()?.offset else 0) + 1)
  room = 7 + spare + each(0, 4)
  expect planned(cuts, end, room, usual_effort) == fewest_lifts_and_sections(cuts, end, room)
  expect best_cuts(cuts, budget_for(end.offset, room), effort: 0)
    == best_cuts(cuts, budget_for(end.offset, room))
}

// Each pair of sections' worth of lines takes three sections with no lift, or two with one.
fn pairs_of_sections(count: Size) -> List<Cut> {
  List.filled_by(count, i => i * 180).flat_map(from => [
    clear_at(from + 60),
    lift_at(from + 90),
    clear_at(from + 120),
    clear_at(from + 180),
  ])
}

test "just enough lifts are spent to keep a section's number short, if it only fits that way" {
  (pairs, longest, lifts) = each((2, 99, 0), (3, 99, 1), (4, 99, 4), (40, 98, 22), (40, 97, 0))
  cuts = pairs_of_sections(pairs)
  effort = each(0, usual_effort)
  chosen =
    best_cuts(cuts, budget_for(pairs * 180 + longest, room: 100), effort) else panic("it fits")
  expect chosen.count(index => cuts[index].is_lift()) == lifts
  expect chosen.size == 3 * pairs - lifts
}

// Enough to bring a job to either side of its hundredth section.
type Pairs = Int where 30 <= it <= 52

// The pairs, then a pass that only fits whole before section 100, and then more pairs.
data LongJob { before: Pairs, has_lift_in_pass: Bool, after: UpToThree, listed: u8? }

fn LongJob.cuts(self) -> List<Cut> {
  start = @before * 180
  pass_end = start + 98
  var cuts = pairs_of_sections(@before)
  if @has_lift_in_pass { cuts.push(lift_at(start + 50)) }
  cuts.push(clear_at(pass_end))
  cuts += pairs_of_sections(@after).map(cut => Cut { ..cut, offset: pass_end + cut.offset })
  if @listed is some(pick) { listing(cuts, [pick]) } else { cuts }
}

test "a search that's cut short is exact below 100 sections, and loses at most six bytes above" (
  job: LongJob,
) {
  set_time_limit(120s)
  var cuts = job.cuts()
  end = cuts.pop() else panic("the pass has an end")
  fewest = fewest_lifts_and_sections(cuts, end, room: 100)
  found = planned(cuts, end, room: 100, effort: 0)
  expect planned(cuts, end, room: 100, effort: usual_effort) == fewest
  expect (found is none) == (fewest is none)
  if fewest is some((_, sections)) and sections < 100 { expect found == fewest }
  if fewest_lifts_and_sections(cuts, end, room: 94) is some(bound) {
    expect found is some(totals) and totals <= bound
  }
}

test "a search that's cut short still fits a job that needs most of its lifts" {
  cuts = pairs_of_sections(499)
  expect planned(cuts, clear_at(499 * 180 + 97), room: 100, effort: 0) == (499, 999)
}

test "a lift that saves a section is made if it saves as many lifts later" {
  cuts = pairs_of_sections(3) + [lift_at(600)]
  expect best_cuts(cuts, budget_for(639, room: 100)) is some(chosen) and chosen.size == 8
}

test "a job that no number of lifts would fit has no plan" {
  expect best_cuts(pairs_of_sections(5), budget_for(999, room: 100)) is none
}

test "a listed cut that lengthens a section's number is made up for with a lift" {
  cuts = listing(pairs_of_sections(3), [0, 1])
  chosen = best_cuts(cuts, budget_for(639, room: 100)) else panic("it fits")
  expect chosen[..2] == [0, 1] and chosen.size == 8
  expect chosen.count(index => cuts[index].is_lift()) == 2
}

test "there's no plan if a listed cut has no room for its way up" {
  cut = lift_at(50, way_up_size: 50)
  budget = budget_for(60, room: 100)
  expect best_cuts([cut], budget) == []
  expect best_cuts(listing([cut], [0]), budget) is none
}
