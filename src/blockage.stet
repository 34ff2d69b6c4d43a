// Finds how long the line ahead of a train is blocked, without searching the track behind.
//
// It follows a train that may wait anywhere and is in nobody's way, by Dijkstra's algorithm. No
// real train gets to a step sooner than that one does. Times are a search's moments.
import ./approach { Approach, Step, StepId }
import ./routes
import ./timetable { Timetable }

// Only this much of a stay has to have room, so that one of years is as quick to test.
const longest_test = 24 * 3600

// The train may be at the step from that moment on.
pub data Reach { step: StepId, moment: Int }

// Before `until`, the train can only be at the steps behind the blockage, and none is an end.
pub data Blockage { behind: List<Reach>, until: Int }

fn is_sooner(one: Reach, other: Reach) -> Bool { one.moment < other.moment }

// Returns the last blockage that lasts at least `least` seconds. `sources` has every way that the
// train can come to a step from `now` on, other than from another step. Moment 0 is on course to
// arrive at `undelayed`, and the table isn't searched beyond `last_moment`.
pub simd fn find(
  way: Approach,
  trains: Timetable,
  take sources: List<Reach>,
  now: Int,
  last_moment: Int,
  undelayed: Int,
  least: Int,
) -> Blockage? {
  var queue = Heap.of(sources, is_sooner), next_try = List.filled(way.steps.size, now)
  var passed = List<Reach>(), last_passed = now, found: (Size, Int)? = none
  while queue.pop(is_sooner) is some(reach) {
    (id, moment) = (reach.step, reach.moment)
    if moment < next_try[id] { continue }
    if moment - last_passed >= least { found = (passed.size, moment) }
    if moment > last_moment { break }

    // It looks twice as far ahead each time, since another route may open first.
    step = way.steps[id]
    room = first_room(trains, step, undelayed, moment, moment + max(moment - now, least))
    if room - moment >= least {
      next_try[id] = room
      queue.push(Reach { step: id, moment: room }, is_sooner)
      continue
    }

    if way.ends.has(id) { break }
    (next_try[id], last_passed) = (Int.max_value(), moment)
    passed.push(reach)
    way.each_exit(id, next => {
      queue.push(Reach { step: next, moment: moment + way.detour(id, next) }, is_sooner)
    })
  }

  (count, until) = try found
  passed.truncate(count)
  Blockage { behind: passed, until }
}

// The step has no room at any moment from `first` up to the result.
inline fn first_room(trains: Timetable, step: Step, undelayed: Int, first: Int, limit: Int) -> Int {
  (section, offset) = (routes.section_of(step.passage), undelayed - step.to_go)
  length = min(step.least_stay() + trains.gap, longest_test)
  trains.occupancy.first_room(section, first + offset, limit + offset, length) - offset
}
