type UpToThree = Int where 0 <= it <= 3

// Some lines of a job, and the place after them.
data Stretch { extra_bytes: UpToThree, opening: UpToThree, is_lift: Bool }

fn places_after(stretches: [Stretch]) -> List<Place> {
  var offset = 0
  stretches.map(stretch => {
    offset += 1 + stretch.extra_bytes
    Stretch { opening, is_lift, .. } = stretch
    Place { offset, closing: if is_lift { 2 } else { 0 }, opening, is_lift }
  })
}

fn requiring(take places: List<Place>, picks: [u8]) -> List<Place> {
  if places.is_empty() { return places }
  var marked = places
  for pick in picks { marked[pick % marked.size].is_required = true }
  marked
}

fn clear_at(offset: Size) -> Place { Place { offset, closing: 0, opening: 0, is_lift: false } }
fn lift_at(offset: Size) -> Place { Place { ..clear_at(offset), is_lift: true } }

fn section_fits(number: Int, from: Place, to: Place, room: Int) -> Bool {
  "{number}".size + from.opening + to.offset - from.offset + to.closing <= room
}

// Works out the fewest lifts that reach each place in each number of sections.
fn fewest_lifts_and_sections(places: [Place], end: Place, room: Int) -> (Int, Int)? {
  var reached: List<(Place, Int)> = [(clear_at(0), 0)], totals = List<(Int, Int)>()
  for number in 1..=places.size + 1 {
    earlier = replace(edit reached, [])
    for to in places + [end] {
      // A section can't run past a required place.
      earliest =
        places.last_where(place => place.is_required and place.offset < to.offset)?.offset else 0
      fewest = earlier
          .filter(((from, _)) => earliest <= from.offset < to.offset)
          .filter(((from, _)) => section_fits(number, from, to, room))
          .map(((_, lifts)) => lifts)
          .min()
        else continue
      reached.push((to, fewest + if to.is_lift { 1 } else { 0 }))
      if to == end { totals.push((fewest, number)) }
    }
  }

  totals.min()
}

// Checks the plan that's found, and counts its lifts and sections.
fn planned(places: [Place], end: Place, room: Int, effort: Int) -> (Int, Int)? {
  cuts = try best_cuts(places, end, room, effort)
  ends = [clear_at(0)] + cuts.map(index => places[index]) + [end]
  for number in 1..ends.size {
    expect section_fits(number, ends[number - 1], ends[number], room)
  }

  expect places.all(place => not place.is_required or ends.has(place))
  (ends.count(place => place.is_lift), cuts.size + 1)
}

test "no other choice of cuts has fewer lifts, or as few and fewer sections" (
  stretches: List<Stretch>,
  spare: UpToThree,
  picks: List<u8>,
) {
  free = places_after((stretches + stretches + stretches).first_items(60))
  places = each(free, requiring(free, picks.first_items(5)))
  end = clear_at((places.last()?.offset else 0) + 1)
  room = 7 + spare + each(0, 4)
  expect planned(places, end, room, usual_effort) == fewest_lifts_and_sections(places, end, room)
  expect best_cuts(places, end, room, effort: 0) == best_cuts(places, end, room)
}

// Each pair of sections' worth of lines takes three sections with no lift, or two with one.
fn pairs_of_sections(count: Size) -> List<Place> {
  List.filled_by(count, i => i * 180).flat_map(from => [
    clear_at(from + 60),
    lift_at(from + 90),
    clear_at(from + 120),
    clear_at(from + 180),
  ])
}

test "just enough lifts are spent to keep a section's number short, if it only fits that way" {
  (pairs, longest, lifts) = each((2, 99, 0), (3, 99, 1), (4, 99, 4), (40, 98, 22), (40, 97, 0))
  places = pairs_of_sections(pairs)
  effort = each(0, usual_effort)
  cuts = best_cuts(places, clear_at(pairs * 180 + longest), 100, effort) else panic("it fits")
  expect cuts.count(index => places[index].is_lift) == lifts
  expect cuts.size == 3 * pairs - lifts
}

// Enough to bring a job to either side of its hundredth section.
type Pairs = Int where 30 <= it <= 52

// The pairs, then a pass that only fits whole before section 100, and then more pairs.
data LongJob { before: Pairs, has_lift_in_pass: Bool, after: UpToThree, required: u8? }

fn LongJob.places(self) -> List<Place> {
  start = @before * 180
  pass_end = start + 98
  var places = pairs_of_sections(@before)
  if @has_lift_in_pass { places.push(lift_at(start + 50)) }
  places.push(clear_at(pass_end))
  places += pairs_of_sections(@after)
    .map(place => Place { ..place, offset: pass_end + place.offset })
  if @required is some(pick) { requiring(places, [pick]) } else { places }
}

test "a search that's cut short is exact below 100 sections, and loses at most six bytes above" (
  job: LongJob,
) {
  set_time_limit(120s)
  var places = job.places()
  end = places.pop() else panic("the pass has an end")
  fewest = fewest_lifts_and_sections(places, end, room: 100)
  found = planned(places, end, room: 100, effort: 0)
  expect planned(places, end, room: 100, effort: usual_effort) == fewest
  expect (found is none) == (fewest is none)
  if fewest is some((_, sections)) and sections < 100 { expect found == fewest }
  if fewest_lifts_and_sections(places, end, room: 94) is some(bound) {
    expect found is some(totals) and totals <= bound
  }
}

test "a search that's cut short still fits a job that needs most of its lifts" {
  places = pairs_of_sections(499)
  expect planned(places, clear_at(499 * 180 + 97), room: 100, effort: 0) == (499, 999)
}

test "a lift that saves a section is made if it saves as many lifts later" {
  places = pairs_of_sections(3) + [lift_at(600)]
  expect best_cuts(places, clear_at(639), room: 100) is some(cuts) and cuts.size == 8
}

test "a job that no number of lifts would fit has no plan" {
  expect best_cuts(pairs_of_sections(5), clear_at(999), room: 100) is none
}

test "a required cut that lengthens a section's number is made up for with a lift" {
  places = requiring(pairs_of_sections(3), [0, 1])
  cuts = best_cuts(places, clear_at(639), room: 100) else panic("it fits")
  expect cuts[..2] == [0, 1] and cuts.size == 8
  expect cuts.count(index => places[index].is_lift) == 2
}

test "there's no plan if a required place has no room for its closing" {
  place = Place { ..lift_at(50), closing: 50 }
  expect best_cuts([place], clear_at(60), room: 100) == []
  expect best_cuts(requiring([place], [0]), clear_at(60), room: 100) is none
}
