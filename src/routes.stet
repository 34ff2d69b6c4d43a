// Where an extra train can go on an empty line, and how long that takes.
//
// A train has to stop to turn back, so it can only change its heading where it may wait. A section
// where it may not is two places, one for each heading. One where it may is a single place.
import ./layout { Heading, Layout, Link, SectionId }

// Twice the section's id, plus 1 for the second of its places.
pub type Place = u32

pub const unreachable = Int.max_value()

pub fn place_count(track: Layout) -> Size { 2 * track.sections.size }

pub inline fn section_of(place: Place) -> SectionId { place / 2 }

pub fn places_of(track: Layout, section: SectionId) -> List<Place> {
  if track.sections[section].may_wait { [2 * section] } else { [2 * section, 2 * section + 1] }
}

pub inline fn running_time(track: Layout, place: Place) -> Int {
  track.sections[section_of(place)].running_time
}

pub inline fn each_next(track: Layout, place: Place, visit: fn(Place)) {
  each_neighbor(track, place, track.sections[section_of(place)].exits, visit)
}

pub inline fn each_previous(track: Layout, place: Place, visit: fn(Place)) {
  each_neighbor(track, place, track.sections[section_of(place)].entries, visit)
}

inline fn each_neighbor(track: Layout, place: Place, links: [Link], visit: fn(Place)) {
  for link in links {
    if place_at(track, section_of(place), link.heading) == place {
      visit(place_at(track, link.section, link.heading))
    }
  }
}

inline fn place_at(track: Layout, section: SectionId, heading: Heading) -> Place {
  2 * section + if heading == :down and not track.sections[section].may_wait { 1 } else { 0 }
}

// For each place, the least time from entering it to leaving the destination.
pub fn times_to(track: Layout, destination: SectionId) -> List<Int> {
  least_times(track, destination, is_backward: true)
}

// For each place, the least time from entering the origin to leaving that place.
pub fn times_from(track: Layout, origin: SectionId) -> List<Int> {
  least_times(track, origin, is_backward: false)
}

// Dijkstra's algorithm. The cost of a step depends only on the place that it reaches, so the first
// time that's found for a place is its least.
fn least_times(track: Layout, source: SectionId, is_backward: Bool) -> List<Int> {
  var times = List.filled(place_count(track), unreachable), queue = Heap<(Int, Place)>()
  for place in places_of(track, source) {
    times[place] = running_time(track, place)
    queue.push((times[place], place), is_sooner)
  }

  while queue.pop(is_sooner) is some((time, place)) {
    section = track.sections[section_of(place)]
    each_neighbor(track, place, if is_backward { section.entries } else { section.exits }, next => {
      if times[next] == unreachable {
        times[next] = time + running_time(track, next)
        queue.push((times[next], next), is_sooner)
      }
    })
  }

  times
}

fn is_sooner(one: (Int, Place), other: (Int, Place)) -> Bool { one.0 < other.0 }
