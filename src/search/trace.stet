// Follows a search's history back from the arrival, to make a path.
part of search

// Works back from the arrival to the origin, where the train can always start just when it needs
// to. Notes in `had_loop` whether the path may have come to some place twice.
//
// A loop with a visit in it is needless only if the visit could have been made before the loop, and
// that takes the search's history to tell. So `cuts_loops` has them cut as they're found.
//
// If the search has skipped rounds, this tests each stay, and returns none unless all are possible.
inline fn Search.trace_back(
  edit self,
  track: Layout,
  trains: Timetable,
  trip: Trip,
  ready: Time,
  arrival: Arrival,
  cuts_loops: Bool,
) -> Stays? {
  way = trip.way
  var stays = Stays(), id = try @best_end(track, trip, arrival), moment = arrival.delay
  var leaves = Time(arrival.undelayed + moment), may_loop = false, halts = Map<SectionId, Halt>()
  stays.reserve(160)
  loop {
    section = routes.section_of(way.steps[id].place)
    var untested_end = leaves
    if cuts_loops and way.steps[id].may_wait {
      last_entry = Int(leaves) - way.steps[id].running_time

      // A halt may have been cut since it was noted.
      if halts.get(section) is some(halt)
          and halt.since <= last_entry
          and stays.get(halt.at)?.section == section {
        // A train that stands here could be at any earlier stage, unless that needs a stop.
        if arrival.has_skipped and way.steps[id].stop > 0 { return none }
        untested_end = stays[halt.at].enters
        (id, leaves, may_loop) = (halt.step, stays[halt.at].leaves, true)
        moment = last_entry + way.steps[id].to_go - arrival.undelayed
        stays.truncate(halt.at)
      } else {
        @history.forget_after(id, moment)
        since = arrival.undelayed + @history.run_start(id, moment) - way.steps[id].to_go
        halts[section] = Halt { at: stays.size, step: id, since }
      }
    }

    is_start = trip.starts.has(id)
    (previous, entered) = if is_start {
      (id, moment)
    } else {
      try @best_way_in(way, trip.from_origin, id, moment)
    }

    enters = arrival.undelayed + entered - way.steps[id].to_go
    if enters < ready { return none }
    stay = Stay { section, enters: Time(enters), leaves }
    if arrival.has_skipped and not trains.has_room(Stay { ..stay, leaves: untested_end }) {
      return none
    }

    stays.push(stay)
    if is_start { break }
    may_loop = may_loop or previous > id
    (id, moment, leaves) = (previous, entered - way.detour(previous, id), stay.enters)
    if moment < 0 { return none }
  }

  stays.reverse()
  @had_loop = may_loop
  stays
}
