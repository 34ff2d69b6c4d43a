// Finds the moments in one round of a search at which a train has no room in a step's section.
//
// Each test reads as few of the table's bits as it can, and is proved to see a clash if, and only
// if, there is one.
import ./approach { Step }
import ./clock { Time }
import ./journey { Stay }
import ./lookout { Lookout }
import ./routes
import ./timetable { Timetable }
import ./window { Window, width }

// No train is in the step's section for less time than this one needs.
spec fn is_quickest_through(step: Step, trains: Timetable) -> Bool {
  trains.has_no_stay_under(routes.section_of(step.passage), step.running_time)
}

// A step where some train is quicker is marked as slowed, and so is never just passed through.
pub spec fn knows_of_quicker_trains(step: Step, trains: Timetable) -> Bool {
  is_quickest_through(step, trains) or (step.is_slowed and not step.is_passed_through)
}

spec fn is_run_through(stay: Stay, step: Step, enters: Int) -> Bool {
  stay.section == routes.section_of(step.passage)
    and stay.enters == enters
    and stay.leaves == enters + step.running_time
}

spec fn is_stop_in(stay: Stay, step: Step, enters: Int) -> Bool {
  stay.section == routes.section_of(step.passage)
    and stay.enters == enters
    and stay.leaves == enters + step.running_time + step.stop
}

// The moments of the round at which the train has no room to run through the step. No reservation
// of a section is shorter than this train's would be, so any that's in the way covers its first
// second or its last.
pub inline fn blocked_in(trains: Timetable, step: Step, round_start: Size) -> Window {
  proved require is_quickest_through(step, trains)
  claim every i in 0..width {
    every stay: Stay {
      if is_run_through(stay, step, round_start - step.to_go + i)
          and trains.is_settled_between(stay.enters, stay.leaves + trains.gap) {
        window.has(result, i) == trains.is_too_close(stay)
      }
    }
  } by {
    timetable.the_ends_show_any_clash(trains, stay)
  }

  trains.occupancy.reserved_at_either(
    routes.section_of(step.passage),
    round_start - step.to_go,
    Int(step.running_time) + trains.gap - 1,
  )
}

// The same, for a step with a stop. Another train could come and go between its two ends.
pub inline fn blocked_from_stopping(
  trains: Timetable,
  step: Step,
  id: Int,
  round_start: Size,
  edit lookout: Lookout,
) -> Window {
  proved require is_quickest_through(step, trains) and lookout.suits(trains.occupancy)
  claim lookout.suits(trains.occupancy)
  claim every i in 0..width {
    every stay: Stay {
      if is_stop_in(stay, step, round_start - step.to_go + i)
          and trains.is_settled_between(stay.enters, stay.leaves + trains.gap) {
        window.has(result, i) == trains.is_too_close(stay)
      }
    }
  } by {
    if is_stop_in(stay, step, round_start - step.to_go + i)
        and trains.is_settled_between(stay.enters, stay.leaves + trains.gap)
        and step.stop <= step.running_time + trains.gap {
      spec first = Stay { ..stay, leaves: Time(stay.leaves - step.stop) }
      spec last = Stay { ..stay, enters: Time(stay.enters + step.stop) }
      prove trains.is_too_close(stay) == (trains.is_too_close(first) or trains.is_too_close(last))
    }
  }

  // Two runs through the section, one at each end of a short stop, reserve all that it does.
  if step.stop <= Int(step.running_time) + trains.gap {
    return window.either(
      blocked_in(trains, step, round_start),
      blocked_in(trains, step, round_start + step.stop),
    )
  }

  blocked_at_any_second(trains, step, id, round_start, edit lookout)
}

// The same, for any step, however short the other trains' stays are.
pub inline fn blocked_at_any_second(
  trains: Timetable,
  step: Step,
  id: Int,
  round_start: Size,
  edit lookout: Lookout,
) -> Window {
  proved require lookout.suits(trains.occupancy)
  claim lookout.suits(trains.occupancy)
  claim every i in 0..width {
    every stay: Stay {
      if is_stop_in(stay, step, round_start - step.to_go + i)
          and trains.is_settled_between(stay.enters, stay.leaves + trains.gap) {
        window.has(result, i) == trains.is_too_close(stay)
      }
    }
  } by {
    if is_stop_in(stay, step, round_start - step.to_go + i)
        and trains.is_settled_between(stay.enters, stay.leaves + trains.gap) {
      timetable.room_is_distance_from_every_train(trains, stay)
    }
  }

  lookout.reserved_within(
    trains.occupancy,
    id,
    routes.section_of(step.passage),
    round_start - step.to_go,
    step.least_stay() + trains.gap,
  )
}
