// Finds the earliest arrival for an extra train, trying 256 arrival times at once.
//
// A train that can't wait just anywhere may need to reach a section later than it could, so the
// search has to know every second at which the train can be in each place, and not just the first.
// It keeps those seconds as bits. As in A*, they're ordered by when the train would arrive if
// nothing else held it up: in a round that starts at time T, bit i of any place means "can leave
// here on course to arrive at T + i". So a step along the quickest route leaves a window's bits
// where they are, while a detour or a wait shifts them up, and maybe into a later round. The first
// bit to reach the destination is the earliest arrival.
//
// While the line ahead is blocked, the search skips rounds, and takes it that the train could have
// been anywhere behind the blockage. That only adds choices, so the best path among them is the
// true best if the train can really run it. If it can't, the search starts again and skips less.
import ./approach { Approach, Step, StepId }
import ./atlas { Atlas }
import ./blockage { Blockage, Reach }
import ./clashes
import ./clock { Time }
import ./course { Course }
import ./directory
import ./history { History }
import ./journey { Journey, Stay, Stays }
import ./layout { Layout, SectionId }
import ./lookout { Lookout }
import ./request { Ends, Request, is_on_track, is_well_timed }
import ./routes
import ./timetable { Timetable }
import ./window { Window, width }

const calendar_size = 16

// The table's bits are loaded at least this many steps ahead of the search.
const lookahead = 8

// For how many steps the table's slots are loaded as a search begins.
const slot_lookahead = 300

// A skip ends this many rounds before its blockage does, which is time for other trains to rule out
// most of what it took for granted. The margin grows each time that the search starts again.
const first_margin = 2
const margin_growth = 4

// Fewer rounds than this aren't worth skipping, or stopping after to look for a blockage.
const few_rounds = 4

// `visit` is the first that can't be reached by way of those before it.
pub type Outcome = found(Stays) | no_route(visit: Size) | too_late

// The train leaves the step `delay` seconds after it would have arrived on an empty line. If the
// search has skipped any rounds, that's only the soonest that it might.
data Arrival { step: StepId, undelayed: Int, delay: Int, has_skipped: Bool }

// Moments at which the train can come to a step, in a round that's yet to come.
data Deferred { round: Int, step: StepId, moments: Window }

fn is_due_sooner(one: Deferred, other: Deferred) -> Bool { one.round < other.round }

// A search's working memory, which is kept for the next one.
pub type Search {
  pub readonly had_loop: Bool = false,  // whether the last path had to be checked for loops
  history: History,
  offered: List<Window> = [],  // for each step, the moments that this round has yet to try
  has_offer: List<u64> = [],  // a bit for each step
  first_offer: Int = 0,  // no step before this one has an offer
  calendar: [List<Deferred>; calendar_size],  // by round, modulo its size
  distant: Heap<Deferred> = Heap(),  // those that were too far ahead for the calendar
  is_on_path: List<Bool> = [],  // by section, and all false between calls
}

pub fn Search.new() -> Search {
  Search { history: History.new(), calendar: [List<Deferred>(); calendar_size] }
}

pub fn Search.earliest_path(
  edit self,
  track: Layout,
  maps: Atlas,
  trains: Timetable,
  request: Request,
) -> Outcome {
  proved require trains.runs_on(track) and maps.suits(track)
  proved require trains.is_settled_between(request.ready, request.deadline + trains.gap)
  claim if result is :found(stays) {
    request.is_served_by(track, stays) and is_well_timed(track, stays) and is_on_track(track, stays)
  }

  outcome = match request.direct_ends() {
    some(ends) => @direct_path(track, maps, trains, request, ends)
    none => @path_with_calls(track, trains, request)
  }

  if outcome is :found(stays) and not request.allows(track, stays) {
    panic("the search found a path that breaks the rules")
  }

  outcome
}

fn Search.direct_path(
  edit self,
  track: Layout,
  maps: Atlas,
  trains: Timetable,
  request: Request,
  ends: Ends,
) -> Outcome {
  proved require trains.runs_on(track) and maps.suits(track)

  way = maps.approach(ends)
  starts = way.steps_at(routes.places_of(track, ends.from))
  if starts.is_empty() { return :no_route(1) }
  trip = Trip { way, starts, from_origin: maps.from_origin(ends), has_calls: false }
  @best_path(track, trains, trip, request)
}

// Such requests are seldom alike, so their routes aren't kept in the atlas.
fn Search.path_with_calls(
  edit self,
  track: Layout,
  trains: Timetable,
  request: Request,
) -> Outcome {
  proved require trains.runs_on(track)

  stages = Course.new(track, request.visits) catch e { return :no_route(e.visit) }
  way = Approach.over(track, stages, stages.last_nodes)
  starts = way.steps_at(stages.first_nodes)
  from_origin = routes.least_times(track, stages, stages.first_nodes, is_backward: false)
  @best_path(track, trains, Trip { way, starts, from_origin, has_calls: true }, request)
}

// The track that a request's train may take. `from_origin` is by node.
data Trip { way: read Approach, starts: [StepId], from_origin: [Int], has_calls: Bool }

spec fn Trip.suits(self, trains: Timetable) -> Bool {
  every step in @way.steps { clashes.knows_of_quicker_trains(step, trains) }
}

// How long it takes on an empty line.
fn Trip.least_time(self) -> Int {
  quickest = @starts.min_by(id => @way.steps[id].to_go) else panic("a trip has a route")
  @way.steps[quickest].to_go
}

// A train whose path would come to a section twice gets the one for its latest start.
fn Search.best_path(
  edit self,
  track: Layout,
  trains: Timetable,
  trip: Trip,
  request: Request,
) -> Outcome {
  proved require trip.suits(trains)

  // If every route comes back, any path will do to begin with. Cutting its loops could take as many
  // steps as the hold-up has room for.
  any_will_do = trip.has_calls and trip.way.has_to_come_back(trip.starts)
  var stays = @favored_path(track, trains, trip, request.ready, request.deadline, not any_will_do)
    else return :too_late
  if not @comes_back(track, stays) { return :found(stays) }

  start = @latest_start(track, trains, trip, stays)
  if start > request.ready or any_will_do {
    stays = @favored_path(
      track,
      trains,
      trip,
      start,
      stays[stays.size - 1].leaves,
      cuts_loops: true,
    ) else panic("the train can start then")
  }

  @had_loop = true
  :found(stays)
}

inline fn Search.comes_back(edit self, track: Layout, stays: [Stay]) -> Bool {
  @is_on_path.grow_to(track.sections.size, false)
  result = stays.any(stay => replace(edit @is_on_path[stay.section], true))
  for stay in stays { @is_on_path[stay.section] = false }
  result
}

// The latest start for the arrival and last platform of a path that arrives as early as any. This
// is a binary search. It first tries a second later than the path, which often settles it, and then
// works back from the arrival, since a later start is quicker to try.
fn Search.latest_start(
  edit self,
  track: Layout,
  trains: Timetable,
  trip: Trip,
  stays: [Stay],
) -> Time {
  proved require trip.suits(trains)

  last = stays[stays.size - 1]
  var possible = Int(stays[0].enters), limit = last.leaves - trip.least_time()
  var ready = possible + 1, stride = 0
  while possible < limit {
    if @favored_path(track, trains, trip, Time(ready), last.leaves, cuts_loops: false)
          is some(later)
        and later[later.size - 1].section == last.section {
      possible = later[0].enters
    } else {
      (limit, stride) = (ready - 1, 2 * stride + width)
    }

    ready = max(limit - stride, (possible + limit + 1) / 2)
  }

  Time(possible)
}

// Of the paths that arrive earliest, the one that the rules for ties lead to.
simd fn Search.favored_path(
  edit self,
  track: Layout,
  trains: Timetable,
  trip: Trip,
  ready: Time,
  deadline: Time,
  cuts_loops: Bool,
) -> Stays? {
  proved require trip.suits(trains)

  var margin = first_margin
  loop {
    arrival = try @run(trip, trains, ready, deadline, margin)
    if @trace_back(track, trains, trip, ready, arrival, cuts_loops and trip.has_calls)
        is some(traced) {
      if trip.has_calls or not cuts_loops or not @had_loop { return traced }
      return without_needless_loops(track, trains, traced)
    }

    if not arrival.has_skipped { panic("the search reached each step from another") }
    margin *= margin_growth
  }
}

// Returns the earliest arrival, unless that's after the deadline. With a wider margin it also goes
// on for longer before it skips, since the train may have to get under way before track closes
// behind it.
simd fn Search.run(
  edit self,
  trip: Trip,
  trains: Timetable,
  ready: Time,
  deadline: Time,
  margin: Int,
) -> Arrival? {
  proved require trip.suits(trains)

  (way, starts, first_arrival) = (trip.way, trip.starts, ready + trip.least_time())
  @history.restart(way.steps.size)
  @offered.grow_to(way.steps.size, window.empty)
  @has_offer.clear()
  @has_offer.grow_to(way.steps.size.ceil_div(64), 0)
  for edit entries in @calendar { entries.clear() }
  @distant.clear()

  for first_id in starts {
    for id in first_id..min(first_id + slot_lookahead, way.steps.size) by directory.group_size / 2 {
      step = way.steps[id]
      trains.occupancy.prefetch_slot(routes.section_of(step.place), first_arrival - step.to_go)
    }
  }

  var round: i32 = 0, round_start = first_arrival, loaded = 0, lookout = Lookout.new()
  var patience = few_rounds + way.steps.size / 16, has_skipped = false
  var next_look = patience + margin / 8
  while round_start <= deadline {
    @first_offer = way.steps.size
    for id in starts {
      @offer(id, window.between(way.steps[id].to_go + ready - round_start, width))
    }

    @offer_deferred(round)
    while @next_offer() is some(id) {
      @follow(way, trains, id, round, round_start, edit loaded, edit lookout)
    }

    var best: StepId = 0, delay = Int.max_value()
    for id in way.ends {
      if @history.first_in(id, round) is some(moment) and moment < delay {
        (best, delay) = (id, moment)
      }
    }

    if delay <= deadline - first_arrival {
      return Arrival { step: best, undelayed: first_arrival, delay, has_skipped }
    }

    round += 1
    if round >= next_look {
      // A look goes over every step and offer, so it's made less and less often until one pays.
      patience *= 2
      if @blockage_ahead(trip, trains, ready, deadline, round, margin) is some(found) {
        if found.until > deadline - first_arrival { break }
        resumed = i32(found.until / width - margin)
        if 2 * Int(resumed - round) >= patience { patience = few_rounds }
        (round, has_skipped) = (resumed, true)
        @skip_to(way, found, round)
      }

      next_look = round + patience + @distant.size / 64
    }

    round_start = first_arrival + Int(round) * width
  }

  none
}

// A blockage that's worth skipping, from the start of the round on.
fn Search.blockage_ahead(
  self,
  trip: Trip,
  trains: Timetable,
  ready: Time,
  deadline: Time,
  round: Int,
  margin: Int,
) -> Blockage? {
  (now, undelayed) = (round * width, ready + trip.least_time())
  var sources = trip.starts.map(step => {
    Reach { step, moment: max(now, trip.way.steps[step].to_go + ready - undelayed) }
  })

  for entries in @calendar {
    for entry in entries {
      sources.push(Reach { step: entry.step, moment: entry.round * width })
    }
  }

  for entry in @distant.unordered() {
    sources.push(Reach { step: entry.step, moment: entry.round * width })
  }

  least = (margin + few_rounds) * width
  blockage.find(trip.way, trains, sources, now, deadline - undelayed, undelayed, least)
}

// Goes on from the round, as if the train could have been anywhere behind the blockage until then.
simd fn Search.skip_to(edit self, way: Approach, found: Blockage, round: i32) {
  for edit entries in @calendar { entries.retain(entry => entry.round >= round) }
  @distant.retain(entry => entry.round >= round, is_due_sooner)

  now = Int(round) * width
  for reach in found.behind {
    id = reach.step
    if way.steps[id].is_passed_through { continue }
    @history.fill(id, i32(reach.moment / width), round - 1)
    if way.steps[id].may_wait { @defer(round, id, window.between(0, 1)) }
    for next in way.other_exits(id) {
      (first, end) = (reach.moment + way.detour(id, next), now + way.detour(id, next))
      for due in max(first / width, round)..end.ceil_div(width) {
        @defer(due, next, window.between(first - due * width, end - due * width))
      }
    }
  }
}

inline fn Search.offer(edit self, id: StepId, moments: Window) {
  if window.is_empty(moments) { return }
  @offered[id] = window.either(@offered[id], moments)
  @has_offer[id / 64] |= u64(1) << (id % 64)
  @first_offer = min(@first_offer, id)
}

// Taking steps in order means that each has had all of its offers, unless the track loops.
inline fn Search.next_offer(edit self) -> Int? {
  for word in @first_offer >> 6..@has_offer.size {
    if @has_offer[word] != 0 {
      @first_offer = 64 * word + @has_offer[word].trailing_zeros()
      return @first_offer
    }
  }

  none
}

// Runs the train from the step along the quickest route, for as long as it finds new moments.
// `loaded` is the first step whose bits haven't been asked for.
inline fn Search.follow(
  edit self,
  way: Approach,
  trains: Timetable,
  first_id: Int,
  round: i32,
  round_start: Size,
  edit loaded: Int,
  edit lookout: Lookout,
) {
  proved require every step in way.steps { clashes.knows_of_quicker_trains(step, trains) }
  proved require lookout.suits(trains.occupancy)
  claim lookout.suits(trains.occupancy)

  steps = way.steps[..]
  var id = first_id, moments = @take_offer(first_id)
  loaded = max(loaded, id)
  loop {
    if loaded < min(id + lookahead, steps.size) {
      for ahead in steps[loaded..].first_items(2 * lookahead) {
        trains.occupancy.prefetch(routes.section_of(ahead.place), round_start - ahead.to_go)
      }

      loaded += 2 * lookahead
    }

    while steps[id].is_passed_through {
      moments = window.without(moments, clashes.blocked_in(trains, steps[id], round_start))
      id += 1
    }

    step = steps[id]
    blocked = if step.is_slowed {
      clashes.blocked_at_any_second(trains, step, id, round_start, edit lookout)
    } else if step.stop == 0 {
      clashes.blocked_in(trains, step, round_start)
    } else {
      clashes.blocked_from_stopping(trains, step, id, round_start, edit lookout)
    }

    moments = window.without(window.either(moments, @take_offer(id)), blocked)
    if window.is_empty(moments) { return }
    if step.may_wait {
      // A train can wait for one more second just when it could have entered one second later.
      moments = window.spread(moments, window.without(window.full, blocked))
    }

    moments = @history.add(id, round, moments)
    if window.is_empty(moments) { return }
    if step.may_wait and window.has_last(moments) {
      @defer(round + 1, StepId(id), window.between(0, 1))
    }

    for next in way.other_exits(id) { @send(round, next, way.detour(id, next), moments) }
    if not step.leads_on { return }
    id += 1
  }
}

inline fn Search.take_offer(edit self, id: Size) -> Window {
  @has_offer[id >> 6] &= ~(u64(1) << (id & 63))
  replace(edit @offered[id], window.empty)
}

inline fn Search.send(edit self, round: Int, to: StepId, detour: Int, moments: Window) {
  if detour == 0 { return @offer(to, moments) }

  rounds = detour / width
  (sooner, later) = window.delayed(moments, detour % width)
  if rounds == 0 { @offer(to, sooner) } else { @defer(round + rounds, to, sooner) }
  @defer(round + rounds + 1, to, later)
}

inline fn Search.defer(edit self, round: Int, step: StepId, moments: Window) {
  if window.is_empty(moments) { return }
  @calendar[round % calendar_size].push(Deferred { round, step, moments })
}

inline fn Search.offer_deferred(edit self, round: Int) {
  day = round % calendar_size
  for i in 0..@calendar[day].size {
    entry = @calendar[day][i]
    if entry.round == round {
      @offer(entry.step, entry.moments)
    } else {
      @distant.push(entry, is_due_sooner)
    }
  }

  @calendar[day].clear()
  while @distant.peek() is some(due) and due.round == round {
    @offer(due.step, due.moments)
    @distant.pop(is_due_sooner)
  }
}

// A last section without `wait` has a step for each heading. If the train can arrive in both, this
// takes the one with the more direct way in, and then the one whose track was laid first.
inline fn Search.best_end(edit self, track: Layout, trip: Trip, arrival: Arrival) -> StepId? {
  (way, round) = (trip.way, i32(arrival.delay / width))
  if way.steps[arrival.step].may_wait or trip.starts.has(arrival.step) { return arrival.step }

  var best = arrival.step, best_rank = (routes.unreachable, 0)
  for id in way.ends {
    if @history.first_in(id, round) != arrival.delay { continue }
    (previous, _) = try @best_way_in(way, trip.from_origin, id, arrival.delay)
    rank = (
      trip.from_origin[way.nodes[previous]],
      routes.entry_number(track, way.steps[previous].place, way.steps[id].place),
    )

    if rank < best_rank { (best, best_rank) = (id, rank) }
  }

  best
}

// A stay that's been traced, whose step the train could have entered at any time from `since` on
// and then stood in. `at` counts the stays that come after it.
data Halt { at: Size, step: StepId, since: Int }

// Works back from the arrival to the origin, where the train can always start just when it needs
// to. Notes in `had_loop` whether the path may have come to some place twice.
//
// A loop with a visit in it is needless only if the visit could have been made before the loop, and
// that takes the search's history to tell. So `cuts_loops` has them cut as they're found.
//
// If the search has skipped rounds, this tests each stay, and returns none unless all are possible.
inline fn Search.trace_back(
  edit self,
  track: Layout,
  trains: Timetable,
  trip: Trip,
  ready: Time,
  arrival: Arrival,
  cuts_loops: Bool,
) -> Stays? {
  way = trip.way
  var stays = Stays(), id = try @best_end(track, trip, arrival), moment = arrival.delay
  var leaves = Time(arrival.undelayed + moment), may_loop = false, halts = Map<SectionId, Halt>()
  stays.reserve(160)
  loop {
    section = routes.section_of(way.steps[id].place)
    var untested_end = leaves
    if cuts_loops and way.steps[id].may_wait {
      last_entry = Int(leaves) - way.steps[id].running_time

      // A halt may have been cut since it was noted.
      if halts.get(section) is some(halt)
          and halt.since <= last_entry
          and stays.get(halt.at)?.section == section {
        // A train that stands here could be at any earlier stage, unless that needs a stop.
        if arrival.has_skipped and way.steps[id].stop > 0 { return none }
        untested_end = stays[halt.at].enters
        (id, leaves, may_loop) = (halt.step, stays[halt.at].leaves, true)
        moment = last_entry + way.steps[id].to_go - arrival.undelayed
        stays.truncate(halt.at)
      } else {
        @history.forget_after(id, moment)
        since = arrival.undelayed + @history.run_start(id, moment) - way.steps[id].to_go
        halts[section] = Halt { at: stays.size, step: id, since }
      }
    }

    is_start = trip.starts.has(id)
    (previous, entered) = if is_start {
      (id, moment)
    } else {
      try @best_way_in(way, trip.from_origin, id, moment)
    }

    enters = arrival.undelayed + entered - way.steps[id].to_go
    if enters < ready { return none }
    stay = Stay { section, enters: Time(enters), leaves }
    if arrival.has_skipped and not trains.has_room(Stay { ..stay, leaves: untested_end }) {
      return none
    }

    stays.push(stay)
    if is_start { break }
    may_loop = may_loop or previous > id
    (id, moment, leaves) = (previous, entered - way.detour(previous, id), stay.enters)
    if moment < 0 { return none }
  }

  stays.reverse()
  @had_loop = may_loop
  stays
}

// The train is at the step at the given moment. Returns where it came from, and the step's moment
// when it did. Of the ways that work, it takes the most direct one from the origin, and then the
// one with the shortest wait here.
inline fn Search.best_way_in(
  edit self,
  way: Approach,
  from_origin: [Int],
  id: StepId,
  moment: Int,
) -> (StepId, Int)? {
  entries = way.entries_of(id)
  may_wait = way.steps[id].may_wait
  if entries.size == 1 and not may_wait { return (entries[0], moment) }

  var earliest = if may_wait { 0 } else { moment }
  if may_wait and entries.size > 1 {
    @history.forget_after(id, moment)
    earliest = @history.run_start(id, moment)
  }

  var best: StepId = 0, best_entered = -1, least_time = routes.unreachable
  for previous in entries {
    detour = way.detour(previous, id)
    @history.forget_after(previous, moment)
    entered = detour + (@history.last_up_to(previous, moment - detour) else continue)
    if entered < earliest { continue }
    if entries.size == 1 { return (previous, entered) }

    time = from_origin[way.nodes[previous]]
    if time < least_time or (time == least_time and entered > best_entered) {
      (best, best_entered, least_time) = (previous, entered, time)
    }
  }

  if best_entered < 0 { return none }
  (best, best_entered)
}

// Keeping each wait short can send a train out and back just to pass the time. Wherever it could
// have stood still until its return, this has it do so.
fn without_needless_loops(track: Layout, trains: Timetable, stays: [Stay]) -> Stays {
  var kept = Stays(), last_visits = Map<SectionId, Size>()
  for stay in stays {
    // A visit may have been cut since it was noted.
    if last_visits.get(stay.section) is some(at) and kept.get(at)?.section == stay.section {
      // The train has room until it left, however long it had stood by then.
      if trains.has_room(Stay { ..stay, enters: kept[at].leaves }) {
        kept.truncate(at + 1)
        kept[at].leaves = stay.leaves
        continue
      }
    }

    if track.sections[stay.section].may_wait { last_visits[stay.section] = kept.size }
    kept.push(stay)
  }

  kept
}
