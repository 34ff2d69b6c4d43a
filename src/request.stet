// A request for an extra train, and the rules that its path has to follow. This shares no code with
// the search, whose answers it checks.
import ./clock { Stop, Time }
import ./journey { Stay }
import ./layout { Heading, Layout, Link, SectionId }

// One stay in any of the sections, which is long enough for the stop.
pub data Visit { sections: List<SectionId>, stop: Stop = 0 }

// The train may begin its first visit at `ready` or later, and has to end its last by the deadline.
pub data Request { visits: List<Visit>, ready: Time, deadline: Time } where visits.size > 0

// The ends of a direct request, which is only for a run from one section to another.
pub data Ends { from: SectionId, to: SectionId }

// Returns none if the request has a stop, a choice of platforms or a visit on the way.
pub fn Request.direct_ends(self) -> Ends? {
  if @visits.size > 2 or @visits.any(visit => visit.sections.size != 1 or visit.stop > 0) {
    return none
  }

  Ends { from: @visits[0].sections[0], to: @visits[@visits.size - 1].sections[0] }
}

spec fn Visit.is_made_in(self, track: Layout, stay: Stay) -> Bool {
  @sections.has(stay.section)
    and track.sections.get(stay.section) is some(section)
    and stay.leaves >= stay.enters + section.running_time + @stop
}

// The first `count` visits are made in order, each in a stay of its own that's before stay `end`.
spec fn Request.has_visited(self, track: Layout, stays: [Stay], count: Int, end: Int) -> Bool {
  claim if result and count > 0 { count <= end }

  if count <= 0 { return true }
  if count > @visits.size or end <= 0 or end > stays.size { return false }
  @has_visited(track, stays, count, end - 1)
    or (@visits[count - 1].is_made_in(track, stays[end - 1])
      and @has_visited(track, stays, count - 1, end - 1))
}

proof fn a_start_is_the_first_visit(request: Request, track: Layout, stays: [Stay], end: Int) {
  claim if 0 < end <= stays.size and request.visits[0].is_made_in(track, stays[0]) {
    request.has_visited(track, stays, 1, end)
  }

  if end > 1 { a_start_is_the_first_visit(request, track, stays, end - 1) }
}

// The path has the ends, visits and times that were asked for.
pub spec fn Request.is_served_by(self, track: Layout, stays: [Stay]) -> Bool {
  stays.size > 0
    and @visits[0].is_made_in(track, stays[0])
    and stays[0].enters >= @ready
    and @visits[@visits.size - 1].is_made_in(track, stays[stays.size - 1])
    and stays[stays.size - 1].leaves <= @deadline
    and @has_visited(track, stays, @visits.size, stays.size)
}

// The train never runs too fast, stands where it may not, or is off the line between two stays.
pub spec fn is_well_timed(track: Layout, stays: [Stay]) -> Bool {
  (every i in 1..stays.size { stays[i].enters == stays[i - 1].leaves }) and every stay in stays {
    track.sections.get(stay.section) is some(section)
      and stay.leaves >= stay.enters + section.running_time
      and (section.may_wait or stay.leaves == stay.enters + section.running_time)
  }
}

// Track with that heading leads through all the stays from `first` to `last`.
spec fn is_one_way(track: Layout, stays: [Stay], first: Int, last: Int, heading: Heading) -> Bool {
  0 <= first and last < stays.size and every i in first..last {
    track.sections.get(stays[i].section) is some(section)
      and section.exits.has(Link { section: stays[i + 1].section, heading })
  }
}

// The last stay before stay `at` in which the train may turn back, or else the first of all.
spec fn last_turn(track: Layout, stays: [Stay], at: Int) -> Int {
  claim 0 <= result and (result == 0 or result < at)

  if at <= 1 { return 0 }
  may_turn = stays.get(at - 1) is some(stay) and track.sections.get(stay.section)?.may_wait == true
  if may_turn { at - 1 } else { last_turn(track, stays, at - 1) }
}

// The train comes to each stay along track that has had one heading since it could last turn back.
pub spec fn is_on_track(track: Layout, stays: [Stay]) -> Bool {
  every i in 1..stays.size {
    is_one_way(track, stays, last_turn(track, stays, i), i, :up)
      or is_one_way(track, stays, last_turn(track, stays, i), i, :down)
  }
}

// Whether the path is one that the train could run if there were no other trains.
pub fn Request.allows(self, track: Layout, stays: [Stay]) -> Bool {
  claim result
    == (@is_served_by(track, stays) and is_well_timed(track, stays) and is_on_track(track, stays))

  first = stays.first() else return false
  last = stays[stays.size - 1]
  proof a_start_is_the_first_visit(self, track, stays, stays.size - 1)
  @visits[0].fits(track, first)
    and first.enters >= @ready
    and @visits[@visits.size - 1].fits(track, last)
    and last.leaves <= @deadline
    and stays.size >= @visits.size
    and (@visits.size <= 2 or @find_visits(track, stays).size == @visits.size)
    and stays.all(stay => has_allowed_length(track, stay))
    and every i in 1..stays.size { stays[i].enters == stays[i - 1].leaves }
    and follows_track(track, stays)
}

// The train stops for that long in stay `at` of its path.
pub data PathStop { at: Size, seconds: Stop }

// The stops of a path that the request allows, in order.
pub fn Request.stops_in(self, track: Layout, stays: [Stay]) -> List<PathStop> {
  var stops = List<PathStop>()
  if @visits.all(visit => visit.stop == 0) { return stops }
  for k, at in @find_visits(track, stays) {
    if @visits[k].stop > 0 { stops.push(PathStop { at, seconds: @visits[k].stop }) }
  }

  stops
}

// Which stay each visit is made in, for as many as are made. Each takes the first stay that it can.
fn Request.find_visits(self, track: Layout, stays: [Stay]) -> List<Size> {
  claim (result.size == @visits.size) == @has_visited(track, stays, @visits.size, stays.size)

  var found = List<Size>()
  for at, stay in stays {
    invariant every count in 0..@visits.size + 1 {
      @has_visited(track, stays, count, at) == (count <= found.size)
    }

    if @visits.get(found.size) is some(visit) and visit.fits(track, stay) { found.push(at) }
  }

  found
}

inline fn Visit.fits(self, track: Layout, stay: Stay) -> Bool {
  claim result == @is_made_in(track, stay)

  @sections.has(stay.section) and wait_in(track, stay) >= @stop
}

// How long the train stands in the section, including any stop. It's negative if the train runs too
// fast.
pub fn wait_in(track: Layout, stay: Stay) -> Int {
  Int(stay.leaves) - stay.enters - track.sections[stay.section].running_time
}

fn has_allowed_length(track: Layout, stay: Stay) -> Bool {
  wait = wait_in(track, stay)
  wait == 0 or (wait > 0 and track.sections[stay.section].may_wait)
}

// Tracks which headings the train may have. It can change between them only where it may wait.
fn follows_track(track: Layout, stays: [Stay]) -> Bool {
  claim result == is_on_track(track, stays)

  var may_be_up = true, may_be_down = true
  for i in 1..stays.size {
    spec turn = last_turn(track, stays, i - 1)

    invariant stays.size == 0 or may_be_up == is_one_way(track, stays, turn, i - 1, :up)
    invariant stays.size == 0 or may_be_down == is_one_way(track, stays, turn, i - 1, :down)

    // The path so far is on track.
    invariant every k in 1..i {
      is_one_way(track, stays, last_turn(track, stays, k), k, :up)
        or is_one_way(track, stays, last_turn(track, stays, k), k, :down)
    }

    (from, to) = (stays[i - 1].section, stays[i].section)
    may_turn = track.sections[from].may_wait
    may_be_up = (may_be_up or may_turn) and track.has_link(from, to, Heading.up)
    may_be_down = (may_be_down or may_turn) and track.has_link(from, to, Heading.down)
    if not may_be_up and not may_be_down { return false }
  }

  true
}
