// What follows from the claims on Timetable: SPEC.md's rules about the gap and about canceling, and
// the shortcut by which the search looks for a clash.
part of timetable

// The stays are in one section, and neither enters a whole gap after the other has left.
pub spec fn are_too_close(one: Stay, other: Stay, gap: Seconds) -> Bool {
  one.section == other.section
    and other.enters - one.leaves < gap
    and one.enters - other.leaves < gap
}

pub spec fn Timetable.is_too_close(self, stay: Stay) -> Bool {
  any _, journey in @trains {
    any held in journey.path { are_too_close(stay, held, @gap) }
  }
}

pub spec fn Timetable.clashes_with(self, stays: [Stay]) -> Bool {
  any stay in stays { @is_too_close(stay) }
}

// No two trains hold the same section at once, including the gap between them.
pub spec fn Timetable.keeps_the_gap(self) -> Bool {
  every name, journey in @trains {
    every other_name, other in @trains {
      name == other_name or keep_apart(journey.path, other.path, @gap)
    }
  }
}

spec fn keep_apart(stays: [Stay], others: [Stay], gap: Seconds) -> Bool {
  every stay in stays {
    every other in others { not are_too_close(stay, other, gap) }
  }
}

// The table has just the seconds that the listed trains reserve.
pub spec fn Timetable.has_exact_table(self) -> Bool {
  every section: u32 {
    every second: Second {
      @occupancy.holds(section, second) == @is_reserved(section, second)
    }
  }
}

pub spec fn Timetable.is_reserved(self, section: u32, time: Int) -> Bool {
  any _, journey in @trains { reserves(journey.path, @gap, section, time) }
}

pub proof fn a_settled_timetable_is_safe(timetable: Timetable) {
  require timetable.is_settled()
  claim timetable.keeps_the_gap() and timetable.has_exact_table()

  prove every name, journey in timetable.trains {
    every other_name, other in timetable.trains {
      name == other_name or keep_apart(journey.path, other.path, timetable.gap)
    }
  } by {
    if name != other_name { two_trains_keep_apart(timetable, name, other_name) }
  }

  prove every section: u32 {
    every second: Second {
      timetable.occupancy.holds(section, second) == timetable.is_reserved(section, second)
    }
  } by {
    a_settled_second_is_exact(timetable, section, second)
  }
}

// Canceling a train frees all the seconds that it had reserved, and changes no other. This is only
// here for its claim.
pub fn canceling_frees_exactly(before: Timetable, name: Str) -> ProofOnly<Bool> {
  proved require before.is_settled() and before.trains.has(name)
  claim succeeds and result

  var after = copy before
  after.cancel(name)
  after.settle()
  proof_only(
    every section: u32 {
      every second: Second {
        if reserves(before.trains[name].path, before.gap, section, second) {
          before.occupancy.holds(section, second) and not after.occupancy.holds(section, second)
        } else {
          after.occupancy.holds(section, second) == before.occupancy.holds(section, second)
        }
      }
    }
  )
}

pub spec fn Timetable.has_no_stay_under(self, section: u32, length: Int) -> Bool {
  every _, journey in @trains {
    every held in journey.path {
      held.section != section or held.leaves - held.enters >= length
    }
  }
}

// A reservation that's at least as long as this stay's, and overlaps it, has one of its ends.
pub proof fn the_ends_show_any_clash(timetable: Timetable, stay: Stay) {
  spec end = stay.leaves + timetable.gap

  require timetable.is_settled_between(stay.enters, end)
  require timetable.has_no_stay_under(stay.section, stay.leaves - stay.enters)

  claim timetable.is_too_close(stay)
    == (timetable.occupancy.holds(stay.section, stay.enters)
      or timetable.occupancy.holds(stay.section, end - 1))

  a_settled_second_is_exact(timetable, stay.section, stay.enters)
  a_settled_second_is_exact(timetable, stay.section, end - 1)
}
