// The trains that run, and the track that they reserve.
//
// A train reserves each section from when it enters until the gap has passed after it leaves. So
// two trains are a gap apart exactly when their reservations don't overlap. Each reserved second
// then has one owner, which is why canceling a train can just clear its bits.
part timetable/bulk, timetable/changes, timetable/rules, proofs/timetable

import parallel
import ./clock { Gap, Seconds, Time }
import ./directory
import ./journey { Journey, Stay, respects_shortest_running_times }
import ./layout { Layout }
import ./occupancy { Occupancy, Second, Shard, Span }

pub type TrainError = duplicate(Text) | unknown(Text)

TrainError is Shown {
  fn text(self) -> Text {
    match self {
      :duplicate(name) => "there's already a train named {name}"
      :unknown(name) => "there's no train named {name}"
    }
  }
}

// The stay that was wanted comes within the gap of one that another train holds.
pub data Clash { wanted: Stay, holder: Text, held: Stay }

// The table lags behind the list of trains until the changes are settled.
pub type Timetable {
  pub readonly gap: Gap,
  pub readonly trains: Map<Text, Journey>,
  pub readonly occupancy: Occupancy,
  changes: List<Change> = [],
}
  // No train ever moves. It can only be canceled.
  claim every method {
    every name, journey in old @trains { not @trains.has(name) or @trains.get(name) == journey }
  }

  claim every method { @gap == old @gap }

  // A second's bit, with the changes that are still to be made, counts the trains that reserve it.
  claim every section: u32 {
    every second: Second {
      adds_up(
        @occupancy.holds(section, second),
        effects(@changes, @gap, section, second),
        holders(@trains, @gap, section, second),
      )
    }
  }

// Whether a train with these stays reserves the section at that time.
pub spec fn reserves(stays: [Stay], gap: Seconds, section: u32, time: Int) -> Bool {
  any stay in stays {
    stay.section == section and stay.enters <= time < stay.leaves + gap
  }
}

pub spec fn Timetable.runs_on(self, track: Layout) -> Bool {
  every _, journey in @trains { respects_shortest_running_times(track, journey.path) }
}

pub spec fn Timetable.is_settled(self) -> Bool { @changes.size == 0 }

pub spec fn Timetable.is_settled_between(self, start: Int, end: Int) -> Bool {
  every change in @changes {
    change.is_made or change.journey.start >= end or change.journey.end + @gap <= start
  }
}

pub fn Timetable.new(gap: Gap) -> Timetable {
  claim result.is_settled() and result.trains.size == 0 and result.gap == gap

  Timetable { gap, trains: Map(), occupancy: Occupancy.new() }
}

pub fn Timetable.check_unused(self, name: Str) {
  if @trains.has(name) { fail TrainError.duplicate(name) }
}

pub inline fn Timetable.has_room(self, stay: Stay) -> Bool {
  @occupancy.is_free(stay.section, reservation(stay, @gap))
}

pub simd fn Timetable.add(edit self, name: Str, take journey: Journey) {
  require @changes.is_empty()
  claim fails == ((old @trains).has(name) or (old self).clashes_with(journey.path))
  claim if fails { identical(self, old self) }
  claim if succeeds { @trains.get(name) == old journey }
  claim every other: Text {
    other == name or @trains.get(other) == (old @trains).get(other)
  }

  @check_unused(name)

  stays = journey.stays()

  // All are checked before any is reserved, since a train needs no gap behind itself.
  for done, stay in stays {
    invariant not @clashes_with(stays[..done])
    invariant every section: u32 {
      every second: Second {
        not (@occupancy.holds(section, second) and reserves(stays[..done], @gap, section, second))
      }
    }

    proof room_is_distance_from_every_train(self, stay)
    if not @has_room(stay) { fail @clash_with(stay) }
  }

  reserve_all(edit @occupancy, stays, @gap)
  @trains[name] = journey
}

inline fn reserve_all(edit occupancy: Occupancy, stays: [Stay], gap: Seconds) {
  claim every section: u32 {
    every second: Second {
      occupancy.holds(section, second)
        == ((old occupancy).holds(section, second) or reserves(stays, gap, section, second))
    }
  }

  for stay in stays { occupancy.reserve(stay.section, reservation(stay, gap)) }
}

// Adds a train whose track is known to be free. Settling it panics if that's wrong.
pub fn Timetable.add_unchecked(edit self, name: Str, take journey: Journey) {
  require not @trains.has(name)
  claim @trains.get(name) == old journey
  claim every other: Text {
    other == name or @trains.get(other) == (old @trains).get(other)
  }

  @changes.push(Change { journey, is_cancellation: false })
  proof one_more_change(old @changes, @changes, @gap)
  @trains[name] = journey
}

// The train's track is freed when this is settled.
pub fn Timetable.cancel(edit self, name: Str) {
  claim fails == not (old @trains).has(name)
  claim not @trains.has(name)
  claim every other: Text {
    other == name or @trains.get(other) == (old @trains).get(other)
  }

  journey = @trains.swap_remove(name) else fail TrainError.unknown(name)
  @changes.push(Change { journey, is_cancellation: true })
  proof one_more_change(old @changes, @changes, @gap)
}

// The table doesn't say who reserved a second, so this looks through every train.
fn Timetable.clash_with(self, wanted: Stay) -> Clash {
  needed = reservation(wanted, @gap)
  for holder, journey in @trains {
    for held in journey.stays() {
      taken = reservation(held, @gap)
      if held.section == wanted.section and taken.start < needed.end and needed.start < taken.end {
        return Clash { wanted, holder, held }
      }
    }
  }

  panic("every reserved second belongs to a train")
}

inline fn reservation(stay: Stay, gap: Seconds) -> Span {
  Span { start: stay.enters, end: Int(stay.leaves) + gap }
}
