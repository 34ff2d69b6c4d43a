// The trains that run, and the track that they reserve.
//
// A train reserves each section from when it enters until the gap has passed after it leaves. So
// two trains are a gap apart exactly when their reservations don't overlap. Each reserved second
// then has one owner, which is why canceling a train can just clear its bits.
import ./clock { Seconds }
import ./journey { Journey, Stay }
import ./occupancy { Occupancy, Span }

pub type TrainError = duplicate(Text) | unknown(Text)

TrainError is Shown {
  fn text(self) -> Text {
    match self {
      :duplicate(name) => "there's already a train named {name}"
      :unknown(name) => "there's no train named {name}"
    }
  }
}

// The stay that was wanted comes within the gap of one that another train holds.
pub data Clash { wanted: Stay, holder: Text, held: Stay }

pub type Timetable {
  pub readonly gap: Seconds,
  pub readonly trains: Map<Text, Journey>,
  pub readonly occupancy: Occupancy,
}
  // No train ever moves. It can only be canceled.
  claim every method {
    every name, journey in old @trains { not @trains.has(name) or @trains.get(name) == journey }
  }

pub fn Timetable.new(gap: Seconds) -> Timetable {
  Timetable { gap, trains: Map(), occupancy: Occupancy.new() }
}

pub fn Timetable.check_unused(self, name: Str) {
  if @trains.has(name) { fail TrainError.duplicate(name) }
}

pub inline fn Timetable.has_room(self, stay: Stay) -> Bool {
  @occupancy.is_free(stay.section, reservation(stay, @gap))
}

// Every train, booked or extra, gets its track here.
pub simd fn Timetable.add(edit self, name: Str, take journey: Journey) {
  claim if fails { identical(self, old self) }
  claim if succeeds { @trains.get(name) == old journey }
  claim every other: Text {
    other == name or @trains.get(other) == (old @trains).get(other)
  }

  @check_unused(name)

  stays = journey.stays()

  // All are checked before any is reserved, since a train needs no gap behind itself.
  for stay in stays {
    if not @has_room(stay) { fail @clash_with(stay) }
  }

  for stay in stays { @occupancy.reserve(stay.section, reservation(stay, @gap)) }
  @trains[name] = journey
}

pub simd fn Timetable.cancel(edit self, name: Str) {
  claim fails == not (old @trains).has(name)
  claim not @trains.has(name)
  claim every other: Text {
    other == name or @trains.get(other) == (old @trains).get(other)
  }

  journey = @trains.swap_remove(name) else fail TrainError.unknown(name)
  for stay in journey.stays() { @occupancy.release(stay.section, reservation(stay, @gap)) }
}

// The table doesn't say who reserved a second, so this looks through every train.
fn Timetable.clash_with(self, wanted: Stay) -> Clash {
  needed = reservation(wanted, @gap)
  for holder, journey in @trains {
    for held in journey.stays() {
      taken = reservation(held, @gap)
      if held.section == wanted.section and taken.start < needed.end and needed.start < taken.end {
        return Clash { wanted, holder, held }
      }
    }
  }

  panic("every reserved second belongs to a train")
}

inline fn reservation(stay: Stay, gap: Seconds) -> Span {
  Span { start: stay.enters, end: Int(stay.leaves) + gap }
}
