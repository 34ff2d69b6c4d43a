// NOTES.md's rules for ties, which choose among the paths that arrive equally early. In order:
// 1. `first_end` takes the platform that's listed first.
// 2. `best_end` and `best_way_in` take the most direct way into each section, from the destination
//    back, then the shortest wait, and then the track that was laid first.
// 3. Any needless loop that this makes is cut, in the way that `Cutting` describes.
part of search

// Of the paths that arrive earliest, the one that those rules lead to.
simd fn Search.favored_path(
  edit self,
  track: Layout,
  trains: Timetable,
  trip: Trip,
  ready: Time,
  deadline: Time,
  cutting: Cutting,
) -> Path? {
  proved require trip.suits(trains)

  var margin = first_margin
  loop {
    arrival = try @run(trip, trains, ready, deadline, margin)
    return @trace_back(track, trains, trip, ready, arrival, cutting) catch ImpossiblePath(_) {
      if not arrival.has_skipped { panic("the search reached each step from another") }
      margin *= margin_growth
      continue
    }
  }
}

// The end that the train reaches first in the round, and the moment when it does. Of those that it
// reaches together, this takes the platform that's listed first.
inline fn Search.first_end(self, way: Approach, round: i32) -> (StepId, Int)? {
  var best: StepId = 0, delay = Int.max_value()
  for id in way.ends {
    if @history.first_in(id, round) is some(moment) and moment < delay {
      (best, delay) = (id, moment)
    }
  }

  if delay == Int.max_value() { none } else { (best, delay) }
}

// A last section without `wait` has a step for each heading. If the train can arrive in both, this
// takes the one with the more direct way in, and then the one whose track was laid first.
inline fn Search.best_end(edit self, track: Layout, trip: Trip, arrival: Arrival) -> StepId? {
  (way, round) = (trip.way, i32(arrival.delay / width))
  if way.steps[arrival.step].may_wait or trip.starts.has(arrival.step) { return arrival.step }

  var best = arrival.step, best_rank = (routes.unreachable, 0)
  for id in way.ends {
    if @history.first_in(id, round) != arrival.delay { continue }
    (previous, _) = try @best_way_in(way, trip.from_origin, id, arrival.delay)
    rank = (
      trip.from_origin[way.nodes[previous]],
      routes.entry_number(track, way.steps[previous].passage, way.steps[id].passage),
    )

    if rank < best_rank { (best, best_rank) = (id, rank) }
  }

  best
}

// The train is at the step at the given moment. Returns where it came from, and the step's moment
// when it did. Of the ways that work, it takes the most direct one from the origin, and then the
// one with the shortest wait here.
inline fn Search.best_way_in(
  edit self,
  way: Approach,
  from_origin: [Int],
  id: StepId,
  moment: Int,
) -> (StepId, Int)? {
  entries = way.entries_of(id)
  may_wait = way.steps[id].may_wait
  if entries.size == 1 and not may_wait { return (entries[0], moment) }

  var earliest = if may_wait { 0 } else { moment }
  if may_wait and entries.size > 1 {
    @history.forget_after(id, moment)
    earliest = @history.run_start(id, moment)
  }

  var best: StepId = 0, best_entered = -1, least_time = routes.unreachable
  for previous in entries {
    detour = way.detour(previous, id)
    @history.forget_after(previous, moment)
    entered = detour + (@history.last_up_to(previous, moment - detour) else continue)
    if entered < earliest { continue }
    if entries.size == 1 { return (previous, entered) }

    time = from_origin[way.nodes[previous]]
    if time < least_time or (time == least_time and entered > best_entered) {
      (best, best_entered, least_time) = (previous, entered, time)
    }
  }

  if best_entered < 0 { return none }
  (best, best_entered)
}
