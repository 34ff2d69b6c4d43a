// Plain versions of the planner's parts, for tests to compare the fast ones with. They work a
// second at a time, and compare trains with each other directly, without the table.
import ./clock
import ./journey { Stay, Stays }
import ./layout { Layout }
import ./request { Request, Visit }
import ./routes { Place }

pub fn are_too_close(one: Stay, other: Stay, gap: Int) -> Bool {
  one.section == other.section
    and one.enters < other.leaves + gap
    and other.enters < one.leaves + gap
}

// A request for a run from one section to another, or through just one.
pub fn direct(from: u32, to: u32, ready: u32, deadline: u32) -> Request {
  var visits = [from, to].map(section => Visit { sections: [section] })
  visits.dedup()
  Request { visits, ready, deadline }
}

// The path that the planner has to choose, out of all those that arrive earliest.
pub fn path(track: Layout, others: [Stay], gap: Int, request: Request) -> Stays? {
  ends = try request.direct_ends()
  departures = find_departures(track, others, gap, request)
  (last_place, arrival) = try departures.keys()
    .filter(((place, time)) => routes.section_of(place) == ends.to and time <= request.deadline)
    .min_by(((place, time)) => (time, place))

  from_origin = routes.times_from(track, ends.from)
  var stays = Stays(), place = last_place, leaves = arrival
  while routes.section_of(place) != ends.from {
    section = routes.section_of(place)
    running_time = routes.running_time(track, place)
    var ways = List<(Place, Int)>()
    routes.each_previous(track, place, previous => {
      var enters = leaves - running_time
      while departures.has((place, enters + running_time)) {
        if departures.has((previous, enters)) { ways.push((previous, enters)) }
        if not track.sections[section].may_wait { break }
        enters -= 1
      }
    })

    (previous, enters) = ways.min_by(((from, time)) => (from_origin[from], -time))
      else panic("the train came from somewhere")
    stays.insert(0, Stay { section, enters: u32(enters), leaves: u32(leaves) })
    (place, leaves) = (previous, enters)
  }

  start = u32(leaves - routes.running_time(track, place))
  stays.insert(0, Stay { section: ends.from, enters: start, leaves: u32(leaves) })
  standing_still(track, others, gap, stays)
}

// Each time at which the train can leave each place, up to its first arrival.
fn find_departures(track: Layout, others: [Stay], gap: Int, request: Request) -> Set<(Place, Int)> {
  ends = request.direct_ends() else panic("a request only names two sections")
  held = others.group_by(stay => stay.section)
  var entries = Map<Int, List<Place>>(), departures = Set<(Place, Int)>()
  var time = Int(request.ready), last_arrival = Int(request.deadline)
  while time < last_arrival {
    for place in (entries.swap_remove(time) else []) + routes.places_of(track, ends.from) {
      section = routes.section_of(place)
      leaves = time + routes.running_time(track, place)
      if leaves > last_arrival or departures.has((place, leaves)) { continue }
      own = Stay { section, enters: u32(time), leaves: u32(leaves) }
      if held.get(section) is some(stays) and stays.any(other => are_too_close(own, other, gap)) {
        continue
      }

      departures.add((place, leaves))
      if section == ends.to { last_arrival = leaves }
      if track.sections[section].may_wait { entries.get_or_insert(time + 1, []).push(place) }
      routes.each_next(track, place, next => entries.get_or_insert(leaves, []).push(next))
    }

    time += 1
  }

  departures
}

// Cuts out each trip that comes back to a section where the train could have kept waiting.
fn standing_still(track: Layout, others: [Stay], gap: Int, stays: [Stay]) -> Stays {
  var kept = Stays(), last_visits = Map<u32, Int>()
  for stay in stays {
    if last_visits.get(stay.section) is some(at) and kept.get(at)?.section == stay.section {
      standing = Stay { ..stay, enters: kept[at].enters }
      if not others.any(other => are_too_close(standing, other, gap)) {
        kept.truncate(at)
        kept.push(standing)
        continue
      }
    }

    if track.sections[stay.section].may_wait { last_visits[stay.section] = kept.size }
    kept.push(stay)
  }

  kept
}

pub fn path_text(track: Layout, train: Str, stays: [Stay]) -> Text {
  (start, arrival) = (stays[0].enters, stays[stays.size - 1].leaves)
  total_wait = stays.sum(stay => request.wait_in(track, stay))
  waits = if total_wait == 0 { "no waits" } else { "waits {total_wait} s" }
  var text = "{train}: starts {clock.format(start)}, arrives {clock.format(arrival)}, {waits}\n"
  for stay in stays {
    text.add("  {clock.format(stay.enters)}-{clock.format(stay.leaves)}")
    text.add("  {track.sections[stay.section].name}")
    wait = request.wait_in(track, stay)
    text.add(if wait > 0 { "  waits {wait} s\n" } else { "\n" })
  }

  text
}
