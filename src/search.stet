// Finds the earliest arrival for an extra train, trying 64 arrival times at once.
//
// A train that can't wait just anywhere may need to reach a section later than it could, so the
// search has to know every second at which the train can be in each place, and not just the first.
// It keeps those seconds as bits. As in A*, they're ordered by when the train would arrive if
// nothing else held it up: in a round that starts at time T, bit i of any place means "can leave
// here on course to arrive at T + i". So a step along the quickest route leaves a word's bits where
// they are, while a detour or a wait shifts them up, and maybe into a later round. The first bit to
// reach the destination is the earliest arrival.
import ./clock { Time }
import ./layout { Layout, SectionId }
import ./moments { Moments, width }
import ./occupancy { Span }
import ./request { Request }
import ./routes { Place, unreachable }
import ./timetable { Stay, Stays, Timetable }

const calendar_size = 16

pub type Outcome = found(Stays) | no_route | too_late

// What the current round knows of a place. `free` is only set once `is_visited` is.
type Node {
  is_visited: Bool = false,
  free: Moments = 0,
  reached: Moments = 0,
  unsent: Moments = 0,  // reached, but not yet passed on to the next places
}

// Moments at which the train can be in a place, in a round that's yet to come.
data Deferred { round: Int, place: Place, moments: Moments }

type Search {
  track: read Layout,
  trains: read Timetable,
  to_go: List<Int>,
  first_arrival: Int,  // when the train would arrive on an empty line
  round: Int = 0,
  nodes: List<Node>,
  visited: List<Place> = [],
  queue: Deque<Place> = Deque(),
  calendar: List<List<Deferred>>,  // by round, modulo its size
  departures: List<List<Span>>,    // for each place, in order, when the train can leave it
}

pub fn earliest_path(track: Layout, trains: Timetable, request: Request) -> Outcome {
  claim if result is :found(stays) { request.allows(track, stays) }

  to_go = routes.times_to(track, request.to)
  origins = routes.places_of(track, request.from).filter(place => to_go[place] != unreachable)
  quickest = origins.map(place => to_go[place]).min() else return :no_route
  var search = Search {
    track,
    trains,
    to_go,
    first_arrival: quickest + request.ready,
    nodes: List.filled(routes.place_count(track), Node {}),
    calendar: List.filled(calendar_size, List<Deferred>()),
    departures: List.filled(routes.place_count(track), List<Span>()),
  }

  (place, arrival) = search.run(origins, request) else return :too_late
  stays = without_needless_loops(track, trains, search.trace_back(place, arrival, request))
  if not request.allows(track, stays) { panic("the search found a path that breaks the rules") }
  :found(stays)
}

// Returns the place and the time of the earliest arrival, unless that's after the deadline.
fn Search.run(edit self, origins: [Place], request: Request) -> (Place, Time)? {
  destinations = routes.places_of(@track, request.to)
  while @round_start() <= request.deadline {
    for place in origins {
      @offer(place, moments.between(@to_go[place] + request.ready - @round_start(), width))
    }

    @offer_deferred()
    while @queue.pop_front() is some(place) { @pass_on(place) }

    best = destinations.min_by(place => @nodes[place].reached.trailing_zeros())
      else panic("a section has a place")
    delay = @nodes[best].reached.trailing_zeros()
    arrival = @round_start() + delay
    @finish_round()
    if delay < width and arrival <= request.deadline { return (best, Time(arrival)) }
  }

  none
}

fn Search.round_start(self) -> Int { @first_arrival + @round * width }

// The train can come to the place at these moments of this round. Keeps those at which it has room
// to run through, and those that it can wait for.
fn Search.offer(edit self, place: Place, offered: Moments) {
  if offered == 0 { return }
  section = routes.section_of(place)
  entry_time = @round_start() - @to_go[place]
  edit node = @nodes[place]
  if not node.is_visited {
    length = routes.running_time(@track, place) + @trains.gap

    // No reservation of this section is shorter, so any that's in the way covers one end.
    node.free = ~@trains.occupancy.reserved_at_either(section, entry_time, length - 1)[0]
    node.is_visited = true
    @visited.push(place)
  }

  // A train can wait for one more second just when it could have entered one second later.
  usable = if @track.sections[section].may_wait {
    moments.spread(offered, node.free)
  } else {
    offered & node.free
  }

  fresh = usable & ~node.reached
  if fresh == 0 { return }
  if node.unsent == 0 { @queue.push_back(place) }
  node.reached |= fresh
  node.unsent |= fresh
}

fn Search.pass_on(edit self, place: Place) {
  leaving = replace(edit @nodes[place].unsent, 0)
  left_to_go = @to_go[place] - routes.running_time(@track, place)
  track = @track
  routes.each_next(track, place, next => {
    if @to_go[next] == unreachable { return }

    detour = @to_go[next] - left_to_go
    (rounds, shift) = (detour / width, detour % width)
    if rounds == 0 {
      @offer(next, leaving <<% shift)
    } else {
      @defer(rounds, next, leaving <<% shift)
    }

    if shift > 0 { @defer(rounds + 1, next, leaving >> (width - shift)) }
  })
}

fn Search.defer(edit self, rounds: Int, place: Place, deferred: Moments) {
  if deferred == 0 { return }
  round = @round + rounds
  @calendar[round % calendar_size].push(Deferred { round, place, moments: deferred })
}

fn Search.offer_deferred(edit self) {
  var entries = replace(edit @calendar[@round % calendar_size], [])
  entries.retain(entry => {
    if entry.round == @round { @offer(entry.place, entry.moments) }
    entry.round > @round
  })

  @calendar[@round % calendar_size] = entries
}

// Records the round's departures, and lets a train that's still waiting stay on into the next.
fn Search.finish_round(edit self) {
  for i in 0..@visited.size {
    place = @visited[i]
    reached = replace(edit @nodes[place], Node {}).reached
    offset = @round_start() - @to_go[place] + routes.running_time(@track, place)
    for (start, end) in moments.runs(reached) {
      append_span(edit @departures[place], Span { start: offset + start, end: offset + end })
    }

    if @track.sections[routes.section_of(place)].may_wait {
      @defer(1, place, reached >> (width - 1))
    }
  }

  @visited.clear()
  @round += 1
}

// Joins spans that touch, so that a whole wait lies in one span.
fn append_span(edit spans: List<Span>, span: Span) {
  if spans.last() is some(last) and last.end == span.start {
    spans[spans.size - 1] = Span { start: last.start, end: span.end }
  } else {
    spans.push(span)
  }
}

// Works back from the arrival to the origin, where the train can always start just when it needs
// to.
fn Search.trace_back(self, destination: Place, arrival: Time, request: Request) -> Stays {
  from_origin = routes.times_from(@track, request.from)
  var stays = Stays(), place = destination, leaves = arrival
  while routes.section_of(place) != request.from {
    (previous, enters) = @best_way_in(place, leaves, from_origin)
    stays.push(Stay { section: routes.section_of(place), enters, leaves })
    (place, leaves) = (previous, enters)
  }

  enters = Time(leaves - routes.running_time(@track, place))
  stays.push(Stay { section: request.from, enters, leaves })
  stays.reverse()
  stays
}

// Returns where the train came from and when. Of the ways that work, it takes the most direct one
// from the origin, and then the one with the shortest wait here.
fn Search.best_way_in(self, place: Place, leaves: Time, from_origin: [Int]) -> (Place, Time) {
  running_time = routes.running_time(@track, place)
  latest = leaves - running_time
  var earliest = latest
  if @track.sections[routes.section_of(place)].may_wait {
    wait = @last_departures(place, leaves) else panic("the train can leave at this time")
    earliest = wait.start - running_time
  }

  var ways = List<(Place, Time)>()
  routes.each_previous(@track, place, previous => {
    if @last_departures(previous, latest) is some(span) and span.end > earliest {
      ways.push((previous, Time(min(span.end - 1, latest))))
    }
  })

  ways.min_by(((previous, enters)) => (from_origin[previous], -Int(enters)))
    else panic("the search reached this place from another")
}

// Returns the last span of departures that starts by the given time.
fn Search.last_departures(self, place: Place, time: Int) -> Span? {
  spans = @departures[place]
  spans[..spans.partition_point(span => span.start <= time)].last()
}

// Keeping each wait short can send a train out and back just to pass the time. Wherever it could
// have stood still until its return, this has it do so.
fn without_needless_loops(track: Layout, trains: Timetable, stays: [Stay]) -> Stays {
  var kept = Stays(), last_visits = Map<SectionId, Size>()
  for stay in stays {
    // A visit may have been cut since it was noted.
    if last_visits.get(stay.section) is some(at) and kept.get(at)?.section == stay.section {
      standing = Stay { ..stay, enters: kept[at].enters }
      if trains.has_room(standing) {
        kept.truncate(at)
        kept.push(standing)
        continue
      }
    }

    if track.sections[stay.section].may_wait { last_visits[stay.section] = kept.size }
    kept.push(stay)
  }

  kept
}
