type Few = Int where 0 <= it <= 3

// Some lines of a job, and the place after them.
data Stretch { extra_bytes: Few, opening: Few, is_lift: Bool }

fn places_after(stretches: [Stretch]) -> List<Place> {
  var offset = 0
  stretches.map(stretch => {
    offset += 1 + stretch.extra_bytes
    Stretch { opening, is_lift, .. } = stretch
    Place { offset, closing: if is_lift { 2 } else { 0 }, opening, is_lift }
  })
}

fn requiring(take places: List<Place>, picks: [u8]) -> List<Place> {
  if places.is_empty() { return places }
  var marked = places
  for pick in picks { marked[pick % marked.size].is_required = true }
  marked
}

fn clear_at(offset: Size) -> Place { Place { offset, closing: 0, opening: 0, is_lift: false } }
fn lift_at(offset: Size) -> Place { Place { ..clear_at(offset), is_lift: true } }

fn section_fits(number: Int, from: Place, to: Place, room: Int) -> Bool {
  "{number}".size + from.opening + to.offset - from.offset + to.closing <= room
}

// Works out the fewest lifts that reach each place in each number of sections.
fn fewest_lifts_and_sections(places: [Place], end: Place, room: Int) -> (Int, Int)? {
  var reached: List<(Place, Int)> = [(clear_at(0), 0)], totals = List<(Int, Int)>()
  for number in 1..=places.size + 1 {
    earlier = replace(edit reached, [])
    for to in places + [end] {
      // A section can't run past a required place.
      earliest =
        places.last_where(place => place.is_required and place.offset < to.offset)?.offset else 0
      fewest = earlier
          .filter(((from, _)) => earliest <= from.offset < to.offset)
          .filter(((from, _)) => section_fits(number, from, to, room))
          .map(((_, lifts)) => lifts)
          .min()
        else continue
      reached.push((to, fewest + if to.is_lift { 1 } else { 0 }))
      if to == end { totals.push((fewest, number)) }
    }
  }

  totals.min()
}

test "no other choice of cuts has fewer lifts, or as few and fewer sections" (
  stretches: List<Stretch>,
  spare: Few,
  picks: List<u8>,
) {
  free = places_after((stretches + stretches + stretches).first_items(60))
  places = each(free, requiring(free, picks.first_items(5)))
  end = clear_at((places.last()?.offset else 0) + 1)
  room = 7 + spare + each(0, 4)
  fewest = fewest_lifts_and_sections(places, end, room)
  cuts = best_cuts(places, end, room) else {
    expect fewest is none
    return
  }

  ends = [clear_at(0)] + cuts.map(index => places[index]) + [end]
  for number in 1..ends.size {
    expect section_fits(number, ends[number - 1], ends[number], room)
  }

  expect places.all(place => not place.is_required or ends.has(place))
  expect fewest == (ends.count(place => place.is_lift), cuts.size + 1)
}

// Each pair of sections' worth of lines takes three sections with no lift, or two with one.
fn pairs_of_sections(count: Size) -> List<Place> {
  List.filled_by(count, i => i * 180).flat_map(from => [
    clear_at(from + 60),
    lift_at(from + 90),
    clear_at(from + 120),
    clear_at(from + 180),
  ])
}

test "just enough lifts are spent to keep a section's number short, if it only fits that way" {
  (pairs, longest, lifts) = each((2, 99, 0), (3, 99, 1), (4, 99, 4), (40, 98, 22), (40, 97, 0))
  places = pairs_of_sections(pairs)
  cuts = best_cuts(places, clear_at(pairs * 180 + longest), room: 100) else panic("it fits")
  expect cuts.count(index => places[index].is_lift) == lifts
  expect cuts.size == 3 * pairs - lifts
}

test "a lift that saves a section is made if it saves as many lifts later" {
  places = pairs_of_sections(3) + [lift_at(600)]
  expect best_cuts(places, clear_at(639), room: 100) is some(cuts) and cuts.size == 8
}

test "a job that no number of lifts would fit has no plan" {
  expect best_cuts(pairs_of_sections(5), clear_at(999), room: 100) is none
}

test "a required cut that lengthens a section's number is made up for with a lift" {
  places = requiring(pairs_of_sections(3), [0, 1])
  cuts = best_cuts(places, clear_at(639), room: 100) else panic("it fits")
  expect cuts[..2] == [0, 1] and cuts.size == 8
  expect cuts.count(index => places[index].is_lift) == 2
}

test "there's no plan if a required place has no room for its closing" {
  place = Place { ..lift_at(50), closing: 50 }
  expect best_cuts([place], clear_at(60), room: 100) == []
  expect best_cuts(requiring([place], [0]), clear_at(60), room: 100) is none
}
