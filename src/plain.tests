// Plain versions of the planner's parts, for tests to compare the fast ones with. They work a
// second at a time, and compare trains with each other directly, without the table.
import ./clock
import ./journey { Stay, Stays }
import ./layout { Layout, Link }
import ./request { Request, Visit }
import ./routes { Passage }

pub fn are_too_close(one: Stay, other: Stay, gap: Int) -> Bool {
  one.section == other.section
    and one.enters < other.leaves + gap
    and other.enters < one.leaves + gap
}

// A request for a run from one section to another, or through just one.
pub fn direct(from: u32, to: u32, ready: u32, deadline: u32) -> Request {
  var visits = [from, to].map(section => Visit { sections: [section] })
  visits.dedup()
  Request { visits, ready, deadline }
}

// The train is in the passage, and has made that many visits. `is_visit` is whether this stay is
// the last of them.
data State { passage: Passage, made: Int, is_visit: Bool }

fn State.least_stay(self, track: Layout, request: Request) -> Int {
  routes.running_time(track, @passage) + if @is_visit { request.visits[@made - 1].stop } else { 0 }
}

fn visit_states(track: Layout, request: Request, made: Int) -> List<State> {
  request.visits[made - 1].sections
    .flat_map(section => routes.passages_of(track, section))
    .map(passage => State { passage, made, is_visit: true })
}

fn State.each_next(self, track: Layout, request: Request, visit: fn(State)) {
  wanted = request.visits.get(@made) else return
  routes.each_next(track, @passage, passage => {
    visit(State { passage, made: @made, is_visit: false })
    if wanted.sections.has(routes.section_of(passage)) {
      visit(State { passage, made: @made + 1, is_visit: true })
    }
  })
}

// The least time from the start to leaving each state that can be reached on an empty line.
fn empty_line_times(track: Layout, request: Request) -> Map<State, Int> {
  var times = Map<State, Int>(), pending = visit_states(track, request, 1).map(state => (state, 0))
  while pending.pop() is some((state, enters)) {
    leaves = enters + state.least_stay(track, request)
    if times.get(state) is some(known) and known <= leaves { continue }
    times[state] = leaves
    state.each_next(track, request, next => pending.push((next, leaves)))
  }

  times
}

// How many of the visits a train could make in order, on an empty line.
pub fn reachable_visits(track: Layout, request: Request) -> Int {
  empty_line_times(track, request).keys().map(state => state.made).max() else 0
}

pub fn comes_back(stays: [Stay]) -> Bool {
  Set.of(stays.map(stay => stay.section)).size < stays.size
}

// The path that the planner has to choose, out of all those that arrive earliest.
pub fn path(track: Layout, others: [Stay], gap: Int, request: Request) -> Stays? {
  stays = try favored_path(track, others, gap, request)
  if not comes_back(stays) { return stays }

  last = stays[stays.size - 1]
  starts = find_departures(track, others, gap, request).filter_map(((state, time), start) => {
    is_last = state.made == request.visits.size and routes.section_of(state.passage) == last.section
    if is_last and time == last.leaves { start } else { none }
  })

  favored_path(track, others, gap, Request { ..request, ready: u32(try starts.max()) })
}

// The one that the rules for ties lead to, however early it starts.
fn favored_path(track: Layout, others: [Stay], gap: Int, request: Request) -> Stays? {
  departures = find_departures(track, others, gap, request)
  arrival = try departures.keys()
    .filter_map(((state, time)) => if state.made == request.visits.size { time } else { none })
    .min()
  (from_origin, is_direct) = (empty_line_times(track, request), request.direct_ends() is not none)
  ends = visit_states(track, request, request.visits.size)
    .filter(last => departures.has((last, arrival)))
  var state = ends[0]

  // The ways into a last section without `wait` are compared, whichever heading they give.
  last_id = routes.section_of(state.passage)
  if request.visits.size > 1 and not track.sections[last_id].may_wait {
    var ways = List<(State, Int)>()
    for link in track.sections[last_id].entries {
      (end, from) = (passage_in(track, last_id, link), passage_in(track, link.section, link))
      for is_visit in [true, false] {
        previous = State { passage: from, made: state.made - 1, is_visit }
        if departures.has((previous, arrival - state.least_stay(track, request)))
            and ends.has(State { ..state, passage: end }) {
          ways.push((State { ..state, passage: end }, from_origin[previous]))
        }
      }
    }

    state = (ways.min_by(((_, time)) => time) else panic("the train came from somewhere")).0
  }

  var traced = List<(State, Stay)>(), leaves = arrival
  loop {
    section = routes.section_of(state.passage)
    may_wait = track.sections[section].may_wait
    var last_entry = leaves - state.least_stay(track, request)

    // It stands here until its return, if it could have made the visits in between by now.
    if may_wait
        and not is_direct
        and traced.find_last_where(later => later.1.section == section) is some(at) {
      (later, stay) = traced[at]
      (entry, length) =
        (leaves - routes.running_time(track, state.passage), later.least_stay(track, request))
      if every time in entry + length..Int(stay.leaves) { departures.has((later, time)) } {
        (state, leaves, last_entry) = (later, stay.leaves, entry)
        traced.truncate(at)
      }
    }

    if state.is_visit and state.made == 1 {
      traced.push((state, Stay { section, enters: u32(last_entry), leaves: u32(leaves) }))
      break
    }

    var ways = List<(State, Int)>()
    routes.each_previous(track, state.passage, passage => {
      for is_visit in [true, false] {
        previous = State { passage, made: state.made - Int(state.is_visit), is_visit }
        var enters = last_entry
        while departures.has((state, enters + state.least_stay(track, request))) {
          if departures.has((previous, enters)) { ways.push((previous, enters)) }
          if not may_wait { break }
          enters -= 1
        }
      }
    })

    (previous, enters) = ways.min_by(((from, time)) => (from_origin[from], -time))
      else panic("the train came from somewhere")
    traced.push((state, Stay { section, enters: u32(enters), leaves: u32(leaves) }))
    (state, leaves) = (previous, enters)
  }

  stays = traced.reversed().map(((_, stay)) => stay)
  if is_direct { standing_still(track, others, gap, stays) } else { stays }
}

// Where a train is in the section, when it has the link's heading.
fn passage_in(track: Layout, section: u32, link: Link) -> Passage {
  passages = routes.passages_of(track, section)
  if link.heading == :up { passages[0] } else { passages[passages.size - 1] }
}

// Each time at which the train can leave each state, up to its first arrival, and the latest start
// from which it can.
fn find_departures(
  track: Layout,
  others: [Stay],
  gap: Int,
  request: Request,
) -> Map<(State, Int), Int> {
  (held, starts) = (others.group_by(stay => stay.section), visit_states(track, request, 1))
  var entries = Map<Int, List<(State, Int)>>(), departures = Map<(State, Int), Int>()
  var time = Int(request.ready), last_arrival = Int(request.deadline)
  while time < last_arrival {
    entering = (entries.swap_remove(time) else []) + starts.map(state => (state, time))
    for (state, start) in entering.sorted_by(((_, started)) => -started) {
      section = routes.section_of(state.passage)
      leaves = time + state.least_stay(track, request)
      if leaves > last_arrival or departures.has((state, leaves)) { continue }
      own = Stay { section, enters: u32(time), leaves: u32(leaves) }
      if held.get(section) is some(stays) and stays.any(other => are_too_close(own, other, gap)) {
        continue
      }

      departures[(state, leaves)] = start
      if state.made == request.visits.size { last_arrival = leaves }
      if track.sections[section].may_wait {
        entries.get_or_insert(time + 1, []).push((state, start))
      }

      state.each_next(track, request, next => entries.get_or_insert(leaves, []).push((next, start)))
    }

    time += 1
  }

  departures
}

// Cuts out each trip that comes back to a section where the train could have kept waiting.
fn standing_still(track: Layout, others: [Stay], gap: Int, stays: [Stay]) -> Stays {
  var kept = Stays(), last_visits = Map<u32, Int>()
  for stay in stays {
    if last_visits.get(stay.section) is some(at) and kept.get(at)?.section == stay.section {
      standing = Stay { ..stay, enters: kept[at].enters }
      if not others.any(other => are_too_close(standing, other, gap)) {
        kept.truncate(at)
        kept.push(standing)
        continue
      }
    }

    if track.sections[stay.section].may_wait { last_visits[stay.section] = kept.size }
    kept.push(stay)
  }

  kept
}

// Each visit is made in the first stay that will do.
pub fn path_text(track: Layout, train: Str, stays: [Stay], visits: [Visit]) -> Text {
  var lines = "", total_wait = 0, made = 0
  for stay in stays {
    var wait = request.wait_in(track, stay), notes = List<Text>()
    if visits.get(made) is some(visit) and visit.sections.has(stay.section) and wait >= visit.stop {
      if visit.stop > 0 { notes.push("stops {visit.stop} s") }
      (wait, made) = (wait - visit.stop, made + 1)
    }

    if wait > 0 { notes.push("waits {wait} s") }
    total_wait += wait
    lines.add("  {clock.format(stay.enters)}-{clock.format(stay.leaves)}")
    lines.add("  {track.sections[stay.section].name}")
    lines.add(if notes.is_empty() { "\n" } else { "  {notes.join(", ")}\n" })
  }

  (start, arrival) = (stays[0].enters, stays[stays.size - 1].leaves)
  waits = if total_wait == 0 { "no waits" } else { "waits {total_wait} s" }
  "{train}: starts {clock.format(start)}, arrives {clock.format(arrival)}, {waits}\n{lines}"
}
