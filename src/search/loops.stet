// Deals with a path that comes to a section twice.
//
// Keeping each wait short can send a train out and back just to pass the time. Such a loop is cut
// wherever the train could have stood still instead. If any loop is left, the train starts as late
// as it can.
part of search

// There are two ways to cut loops, and they can give different paths. So neither can replace the
// other without changing some answers.
// - `after_tracing` is for a direct request. It goes forward over the finished path, and only asks
//   the table whether the train has room to stand.
// - `while_tracing` is for any other. A loop with a visit in it is needless only if the visit could
//   have been made before the loop. That takes the search's history to tell, and may change the way
//   in, so this cuts each loop as the trace goes back over it.
// Where two loops overlap, the first way cuts the earlier one and the second cuts the later.
type Cutting = after_tracing | while_tracing | no_cuts

fn Trip.cutting(self) -> Cutting {
  if @is_direct { :after_tracing } else { :while_tracing }
}

inline fn Search.comes_back(edit self, track: Layout, stays: [Stay]) -> Bool {
  @is_on_path.grow_to(track.sections.size, false)
  result = stays.any(stay => replace(edit @is_on_path[stay.section], true))
  for stay in stays { @is_on_path[stay.section] = false }
  result
}

// A stay that's been traced, whose step the train could have entered at any time from `since` on
// and then stood in. `at` counts the stays that come after it.
data Halt { at: Size, step: StepId, since: Int }

// The halt that was last traced in each section.
type Halts = Map<SectionId, Halt>

// If the train comes back to the trace's section, and could have stood there until then, this drops
// the stays in between.
inline fn Search.cut_any_loop(edit self, edit trace: Trace, edit halts: Halts) {
  (way, id, undelayed) = (trace.trip.way, trace.step, trace.arrival.undelayed)
  if not way.steps[id].may_wait { return }
  section = routes.section_of(way.steps[id].passage)
  last_entry = Int(trace.leaves) - way.steps[id].running_time

  // A halt may have been cut since it was noted.
  if halts.get(section) is some(halt)
      and halt.since <= last_entry
      and trace.stays.get(halt.at)?.section == section {
    trace.check_cut()
    later = trace.stays[halt.at]
    (trace.step, trace.moment) = (halt.step, last_entry + way.steps[halt.step].to_go - undelayed)
    (trace.leaves, trace.untested_until, trace.has_cut_loop) = (later.leaves, later.enters, true)
    trace.stays.truncate(halt.at)
  } else {
    @history.forget_after(id, trace.moment)
    since = undelayed + @history.run_start(id, trace.moment) - way.steps[id].to_go
    halts[section] = Halt { at: trace.stays.size, step: id, since }
  }
}

// Wherever the train could have stood still until its return, this has it do so.
fn without_needless_loops(track: Layout, trains: Timetable, stays: [Stay]) -> Stays {
  var kept = Stays(), last_visits = Map<SectionId, Size>()
  for stay in stays {
    // A visit may have been cut since it was noted.
    if last_visits.get(stay.section) is some(at) and kept.get(at)?.section == stay.section {
      // The train has room until it left, however long it had stood by then.
      if trains.has_room(Stay { ..stay, enters: kept[at].leaves }) {
        kept.truncate(at + 1)
        kept[at].leaves = stay.leaves
        continue
      }
    }

    if track.sections[stay.section].may_wait { last_visits[stay.section] = kept.size }
    kept.push(stay)
  }

  kept
}

// The latest start for the arrival and last platform of a path that arrives as early as any. This
// is a binary search. It first tries a second later than the path, which often settles it, and then
// works back from the arrival, since a later start is quicker to try.
fn Search.latest_start(
  edit self,
  track: Layout,
  trains: Timetable,
  trip: Trip,
  stays: [Stay],
) -> Time {
  proved require trip.suits(trains)

  last = stays[stays.size - 1]
  var possible = Int(stays[0].enters), limit = last.leaves - trip.least_time()
  var ready = possible + 1, stride = 0
  while possible < limit {
    if @favored_path(track, trains, trip, Time(ready), last.leaves, :no_cuts) is some(later)
        and later.stays[later.stays.size - 1].section == last.section {
      possible = later.stays[0].enters
    } else {
      (limit, stride) = (ready - 1, 2 * stride + width)
    }

    ready = max(limit - stride, (possible + limit + 1) / 2)
  }

  Time(possible)
}
