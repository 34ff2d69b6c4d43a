// Follows a search's history back from the arrival, to make a path.
part of search

// A path that's been followed back as far as `step`, which the train is at by `moment` and holds
// until `leaves`.
type Trace {
  trip: Trip,
  ready: Time,
  arrival: Arrival,
  stays: Stays,  // those that come after the step, last first
  step: StepId,
  moment: Int,
  leaves: Time,
  untested_until: Time,  // before `leaves` if the rest of the stay has been traced once already
  is_complete: Bool = false,
  has_cut_loop: Bool = false,
}

inline fn Trace.new(trip: Trip, ready: Time, arrival: Arrival, step: StepId) -> Trace {
  (moment, leaves) = (arrival.delay, Time(arrival.undelayed + arrival.delay))
  var stays = Stays()
  stays.reserve(160)
  Trace { trip, ready, arrival, stays, step, moment, leaves, untested_until: leaves }
}

// `had_loop` is whether the path came to any section twice, before any of its loops were cut.
data Path { stays: Stays, had_loop: Bool }

// Works back from the arrival to the origin, where the train can always start just when it needs
// to.
inline fn Search.trace_back(
  edit self,
  track: Layout,
  trains: Timetable,
  trip: Trip,
  ready: Time,
  arrival: Arrival,
  cutting: Cutting,
) -> Path {
  end = @best_end(track, trip, arrival) else fail ImpossiblePath {}
  var trace = Trace.new(trip, ready, arrival, end), halts = Halts()
  while not trace.is_complete {
    if cutting is :while_tracing { @cut_any_loop(edit trace, edit halts) }
    @trace_one_stay(trains, edit trace)
  }

  var stays = take trace.stays
  stays.reverse()
  had_loop = trace.has_cut_loop or @comes_back(track, stays)
  if had_loop and cutting is :after_tracing { stays = without_needless_loops(track, trains, stays) }
  Path { stays, had_loop }
}

// Adds the stay in the trace's step, and goes back to the step before it.
inline fn Search.trace_one_stay(edit self, trains: Timetable, edit trace: Trace) {
  (way, id) = (trace.trip.way, trace.step)
  trace.is_complete = trace.trip.starts.has(id)
  (previous, entered) = if trace.is_complete {
    (id, trace.moment)
  } else {
    @best_way_in(way, trace.trip.from_origin, id, trace.moment) else fail ImpossiblePath {}
  }

  section = routes.section_of(way.steps[id].passage)
  enters = trace.arrival.undelayed + entered - way.steps[id].to_go
  trace.check_stay(trains, section, enters)
  trace.stays.push(Stay { section, enters: Time(enters), leaves: trace.leaves })
  if trace.is_complete { return }

  (trace.step, trace.moment) = (previous, entered - way.detour(previous, id))
  (trace.leaves, trace.untested_until) = (Time(enters), Time(enters))
  if trace.moment < 0 { fail ImpossiblePath {} }
}
