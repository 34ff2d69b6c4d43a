// Finds the path for an extra train. Each part has one job:
// - rounds finds the earliest arrival, and records when the train could be where on the way.
// - skips passes over the rounds for which the line ahead is blocked.
// - trace follows that record back from the arrival, to make a path.
// - ties chooses among the paths that arrive equally early.
// - loops deals with a path that comes to a section twice.
part search/loops, search/rounds, search/skips, search/ties, search/trace

import ./approach { Approach, Step, StepId }
import ./atlas { Atlas }
import ./blockage { Blockage, Reach }
import ./clashes
import ./clock { Time }
import ./course { Course }
import ./directory
import ./history { History }
import ./journey { Journey, Stay, Stays }
import ./layout { Layout, SectionId }
import ./lookout { Lookout }
import ./request { Ends, Request, is_on_track, is_well_timed }
import ./routes
import ./timetable { Timetable }
import ./window { Window, width }

// `visit` is the first that can't be reached by way of those before it.
pub type Outcome = found(Stays, Reliance) | no_route(visit: Size) | too_late

// Which track has to stay free of new trains for a path to remain the answer.
//
// A new train only takes choices away, so the best path is usually still the best while its own
// track is free. But one that had a loop also relies on other track. A train that isn't on the path
// could block the loop that was cut from it, or that put off its start, and the rules for ties
// might then lead somewhere else.
pub type Reliance = own_track | other_track

// A search's working memory, which is kept for the next one.
pub type Search {
  history: History,
  offered: List<Window> = [],  // for each step, the moments that this round has yet to try
  has_offer: List<u64> = [],  // a bit for each step
  first_offer: Int = 0,  // no step before this one has an offer
  calendar: [List<Deferred>; calendar_size],  // by round, modulo its size
  distant: Heap<Deferred> = Heap(),  // those that were too far ahead for the calendar
  is_on_path: List<Bool> = [],  // by section, and all false between calls
}

pub fn Search.new() -> Search {
  Search { history: History.new(), calendar: [List<Deferred>(); calendar_size] }
}

pub fn Search.earliest_path(
  edit self,
  track: Layout,
  maps: Atlas,
  trains: Timetable,
  request: Request,
) -> Outcome {
  proved require trains.runs_on(track) and maps.suits(track)
  proved require trains.is_settled_between(request.ready, request.deadline + trains.gap)
  claim if result is :found(stays, _) {
    request.is_served_by(track, stays) and is_well_timed(track, stays) and is_on_track(track, stays)
  }

  outcome = match request.direct_ends() {
    some(ends) => @direct_path(track, maps, trains, request, ends)
    none => @path_over_course(track, trains, request)
  }

  if outcome is :found(stays, _) and not request.allows(track, stays) {
    panic("the search found a path that breaks the rules")
  }

  outcome
}

fn Search.direct_path(
  edit self,
  track: Layout,
  maps: Atlas,
  trains: Timetable,
  request: Request,
  ends: Ends,
) -> Outcome {
  proved require trains.runs_on(track) and maps.suits(track)

  way = maps.approach(ends)
  starts = way.steps_at(routes.passages_of(track, ends.from))
  if starts.is_empty() { return :no_route(1) }
  trip = Trip { way, starts, from_origin: maps.from_origin(ends), is_direct: true }
  @best_path(track, trains, trip, request)
}

// For a request with a stop, a choice of platforms or a visit on the way. Such requests are seldom
// alike, so their routes aren't kept in the atlas.
fn Search.path_over_course(
  edit self,
  track: Layout,
  trains: Timetable,
  request: Request,
) -> Outcome {
  proved require trains.runs_on(track)

  stages = Course.new(track, request.visits) catch e { return :no_route(e.visit) }
  way = Approach.over(track, stages, stages.last_nodes)
  starts = way.steps_at(stages.first_nodes)
  from_origin = routes.least_times(track, stages, stages.first_nodes, is_backward: false)
  @best_path(track, trains, Trip { way, starts, from_origin, is_direct: false }, request)
}

// The track that a request's train may take. `from_origin` is by node, and `is_direct` is whether
// the request has direct_ends.
data Trip { way: read Approach, starts: [StepId], from_origin: [Int], is_direct: Bool }

spec fn Trip.suits(self, trains: Timetable) -> Bool {
  every step in @way.steps { clashes.knows_of_quicker_trains(step, trains) }
}

// How long it takes on an empty line.
fn Trip.least_time(self) -> Int {
  quickest = @starts.min_by(id => @way.steps[id].to_go) else panic("a trip has a route")
  @way.steps[quickest].to_go
}

// A train whose path would come to a section twice gets the one for its latest start.
fn Search.best_path(
  edit self,
  track: Layout,
  trains: Timetable,
  trip: Trip,
  request: Request,
) -> Outcome {
  proved require trip.suits(trains)

  // If every route comes back, any path will do to begin with. Cutting its loops could take as many
  // steps as the hold-up has room for.
  any_will_do = not trip.is_direct and trip.way.has_to_come_back(trip.starts)
  cutting = if any_will_do { :no_cuts } else { trip.cutting() }
  Path { stays, had_loop } = @favored_path(
    track, trains, trip, request.ready, request.deadline, cutting,
  ) else return :too_late
  if not had_loop { return :found(stays, :own_track) }
  if not @comes_back(track, stays) { return :found(stays, :other_track) }

  (start, arrival) = (@latest_start(track, trains, trip, stays), stays[stays.size - 1].leaves)
  if start == request.ready and not any_will_do { return :found(stays, :other_track) }
  later = @favored_path(track, trains, trip, start, arrival, trip.cutting())
    else panic("the train can start then")
  :found(later.stays, :other_track)
}
