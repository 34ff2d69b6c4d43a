// Says what's wrong with a booking or an order that couldn't be carried out. Each `explain_`
// function fails with the line's first mistake, and changes nothing.
part of planner

// For calls that calls.journey_of refused, or that run past the end of the clock from that start.
fn Planner.explain_booking(self, start: Time, calls_text: [u8]) {
  calls = statement.parse_calls(calls_text)
  if @timetable is none { fail PlanError.no_gap }
  _ = booked_stays(@layout, start, calls)
}

// For the line that a batch stopped at.
fn Planner.explain_order(self, line: [u8]) {
  parsed = statement.parse(line)
  trains = @timetable else fail PlanError.no_gap
  match parsed {
    :extra(extra) => {
      trains.check_unused(extra.train)
      _ = request_of(@layout, extra)
    }
    :cancel(train) => if not trains.trains.has(train) { fail TrainError.unknown(train) }
    else => panic("an order is a request or a cancellation")
  }
}

// A booked train has to follow the track, but it may stand or turn back anywhere.
//
// No train is booked by this. The tests' plain planner uses it to check calls.journey_of, so the
// two must share no code.
fn booked_stays(track: Layout, start: Time, calls: [Call]) -> Stays {
  claim if succeeds { respects_current_running_times(track, result) }

  var stays = Stays(), enters = start
  stays.reserve(calls.size)
  for call in calls {
    invariant respects_current_running_times(track, stays)

    section = track.find(call.section)
    if stays.last() is some(last) and not is_linked(track, last.section, section) {
      fail PlanError.not_linked(track.sections[last.section].name, call.section)
    }

    leaves = Time.of(Int(enters) + track.sections[section].running_time + call.dwell)
      else fail PlanError.clock_runs_out
    stays.push(Stay { section, enters, leaves })
    enters = leaves
  }

  stays
}

fn is_linked(track: Layout, from: SectionId, to: SectionId) -> Bool {
  track.has_link(from, to, :down) or track.has_link(from, to, :up)
}
