// The trains that run, and the track that they reserve.
//
// A train reserves each section from when it enters until the gap has passed after it leaves. So
// two trains are a gap apart exactly when their reservations don't overlap. Each reserved second
// then has one owner, which is why canceling a train can just clear its bits.
import parallel
import ./clock { Seconds, Time }
import ./directory
import ./journey { Journey, Stay }
import ./occupancy { Occupancy, Shard, Span }

// Fewer changes aren't worth sharing among cores.
const few_changes = 16

pub type TrainError = duplicate(Text) | unknown(Text)

TrainError is Shown {
  fn text(self) -> Text {
    match self {
      :duplicate(name) => "there's already a train named {name}"
      :unknown(name) => "there's no train named {name}"
    }
  }
}

// The stay that was wanted comes within the gap of one that another train holds.
pub data Clash { wanted: Stay, holder: Text, held: Stay }

// A train that makes one of a list of journeys, at its own time.
pub data Repeat { name: Str, pattern: Size, start: Time }

// Some train's reservation overlaps another's.
type Overlap {}

// A train that's been added or canceled, and whether the table shows that yet.
type Change { journey: Journey, is_cancellation: Bool, is_made: Bool = false }

// The table lags behind the list of trains until the changes are settled.
pub type Timetable {
  pub readonly gap: Seconds,
  pub readonly trains: Map<Text, Journey>,
  pub readonly occupancy: Occupancy,
  changes: List<Change> = [],
}
  // No train ever moves. It can only be canceled.
  claim every method {
    every name, journey in old @trains { not @trains.has(name) or @trains.get(name) == journey }
  }

pub fn Timetable.new(gap: Seconds) -> Timetable {
  Timetable { gap, trains: Map(), occupancy: Occupancy.new() }
}

pub fn Timetable.check_unused(self, name: Str) {
  if @trains.has(name) { fail TrainError.duplicate(name) }
}

pub inline fn Timetable.has_room(self, stay: Stay) -> Bool {
  @occupancy.is_free(stay.section, reservation(stay, @gap))
}

pub simd fn Timetable.add(edit self, name: Str, take journey: Journey) {
  require @changes.is_empty()
  claim if fails { identical(self, old self) }
  claim if succeeds { @trains.get(name) == old journey }
  claim every other: Text {
    other == name or @trains.get(other) == (old @trains).get(other)
  }

  @check_unused(name)

  stays = journey.stays()

  // All are checked before any is reserved, since a train needs no gap behind itself.
  for stay in stays {
    if not @has_room(stay) { fail @clash_with(stay) }
  }

  for stay in stays { @occupancy.reserve(stay.section, reservation(stay, @gap)) }
  @trains[name] = journey
}

// Adds the trains on all cores, and returns true, if `add` would take each of them in turn.
// Otherwise it adds none. Each pattern starts at time 0, and has its stays in order.
pub fn Timetable.add_all(
  edit self,
  patterns: [Journey],
  repeats: [Repeat],
  section_count: Size,
) -> Bool {
  require @changes.is_empty()
  claim every name, journey in old @trains { @trains.get(name) == journey }
  claim result or identical(@trains, old @trains)

  var starts = List.filled(patterns.size, List<Time>())
  for repeat in repeats { starts[repeat.pattern].push(repeat.start) }

  (known, gap) = (@trains, @gap)
  edit table_to_fill = @occupancy
  (named, is_clear) = parallel.both_complete(
    () => new_trains(known, patterns, repeats),
    () => {
      table_to_fill.edit_shards(
        (edit shard) => fill_shard(edit shard, patterns, starts, gap, section_count)
      ) catch Overlap(_) {
        return false
      }

      true
    },
  )

  if is_clear and take named is some(added) {
    @enter(added)
    return true
  }

  // This is only done before a mistake is reported, so it needn't be quick.
  @occupancy = occupancy_of(@trains, @gap)
  false
}

// Returns none if a name is in use, or a train would run past the end of the clock.
fn new_trains(
  known: Map<Text, Journey>,
  patterns: [Journey],
  repeats: [Repeat],
) -> Map<Text, Journey>? {
  var added = Map<Text, Journey>()
  added.reserve(repeats.size)
  for repeat in repeats {
    if known.has(repeat.name) { return none }
    added[repeat.name] = try patterns[repeat.pattern].starting_at(repeat.start)
  }

  if added.size == repeats.size { added } else { none }
}

fn Timetable.enter(edit self, take added: Map<Text, Journey>) {
  claim every name, journey in old @trains { @trains.get(name) == journey }

  if @trains.is_empty() {
    @trains = added
    return
  }

  for name, journey in added { _ = @trains.get_or_insert(name, journey) }
}

// Goes along each pattern once, and reserves each section for all of its trains, so that the table
// is written in order.
simd fn fill_shard(
  edit shard: Shard,
  patterns: [Journey],
  starts: [List<Time>],
  gap: Seconds,
  section_count: Size,
) {
  // A train needs no gap behind itself, so its reservation starts no sooner than its last one of
  // that section ended. Each pattern's times count on from the last one's, so this is never
  // cleared.
  var held_until = List.filled(section_count, 0), elapsed = 0, own_starts = List<Time>()
  for i, pattern in patterns {
    length = Int(pattern.end) + gap
    own_starts.clear()
    for start in starts[i] {
      if shard.covers(Span { start, end: start + length }) { own_starts.push(start) }
    }

    if own_starts.is_empty() { continue }
    for stay in pattern.unpack() {
      whole = reservation(stay, gap)
      span = Span { start: max(whole.start, held_until[stay.section] - elapsed), end: whole.end }
      held_until[stay.section] = elapsed + whole.end
      if not shard.reserve_repeated(stay.section, span, own_starts) { fail Overlap {} }
    }

    elapsed += length
  }
}

fn occupancy_of(trains: Map<Text, Journey>, gap: Seconds) -> Occupancy {
  var occupancy = Occupancy.new()
  for _, journey in trains {
    for stay in journey.stays() { occupancy.reserve(stay.section, reservation(stay, gap)) }
  }

  occupancy
}

// Adds a train whose track is known to be free. Settling it panics if that's wrong.
pub fn Timetable.add_unchecked(edit self, name: Str, take journey: Journey) {
  require not @trains.has(name)
  claim @trains.get(name) == old journey
  claim every other: Text {
    other == name or @trains.get(other) == (old @trains).get(other)
  }

  @changes.push(Change { journey, is_cancellation: false })
  @trains[name] = journey
}

// The train's track is freed when this is settled.
pub fn Timetable.cancel(edit self, name: Str) {
  claim fails == not (old @trains).has(name)
  claim not @trains.has(name)
  claim every other: Text {
    other == name or @trains.get(other) == (old @trains).get(other)
  }

  journey = @trains.swap_remove(name) else fail TrainError.unknown(name)
  @changes.push(Change { journey, is_cancellation: true })
}

// Whether any train passes the test that's been added or canceled since the last `settle`, and that
// reserves track between the two times. The test is also told whether it was canceled.
pub inline fn Timetable.any_change(
  self,
  start: Int,
  end: Int,
  test: fn(Journey, Bool) -> Bool,
) -> Bool {
  @changes.any(
    change => change.is_between(start, end, @gap) and test(change.journey, change.is_cancellation)
  )
}

// Brings the whole table up to date, on all cores if there's enough to do.
pub fn Timetable.settle(edit self) {
  if @changes.size < few_changes {
    @settle_between(0, Int.max_value())
  } else {
    (changes, gap) = (@changes[..], @gap)
    @occupancy.edit_shards((edit shard) => {
      for change in changes {
        if not change.is_made and shard.covers(change.span(gap)) { change.make(edit shard, gap) }
      }
    })
  }

  @changes.clear()
}

// Brings the table up to date between the two times.
pub fn Timetable.settle_between(edit self, start: Int, end: Int) {
  @settle_first(@changes.size, start, end)
}

// The same, for just the first `count` changes. One may reach outside those times, so it waits for
// any earlier change that it could share a second with.
fn Timetable.settle_first(edit self, count: Size, start: Int, end: Int) {
  for at in 0..count {
    if @changes[at].is_made or not @changes[at].is_between(start, end, @gap) { continue }
    span = @changes[at].span(@gap)
    @settle_first(at, span.start, span.end)
    @make_change(at)
  }
}

fn Timetable.make_change(edit self, at: Size) {
  change = @changes[at]
  @occupancy.each_shard_of(change.span(@gap), (edit shard) => change.make(edit shard, @gap))
  @changes[at].is_made = true
}

inline fn Change.span(self, gap: Seconds) -> Span {
  Span { start: @journey.start, end: Int(@journey.end) + gap }
}

inline fn Change.is_between(self, start: Int, end: Int, gap: Seconds) -> Bool {
  (@journey.start < end) & (start < Int(@journey.end) + gap)
}

simd fn Change.make(self, edit shard: Shard, gap: Seconds) {
  proved require shard.has_no_notes()
  claim shard.number == old shard.number and shard.has_no_notes()

  var loaded_group = -1
  for stay in @journey.unpack() {
    group = stay.section / directory.group_size
    if group != loaded_group { shard.prefetch_slot(stay.section, stay.enters) }
    loaded_group = group
  }

  if @is_cancellation {
    for stay in @journey.unpack() { shard.prefetch(stay.section, reservation(stay, gap)) }
    for stay in @journey.unpack() { shard.release(stay.section, reservation(stay, gap)) }
  } else {
    for stay in @journey.unpack() { shard.note(stay.section, reservation(stay, gap)) }
    if not shard.reserve_noted() { panic("the search only uses free track") }
  }
}

// The table doesn't say who reserved a second, so this looks through every train.
fn Timetable.clash_with(self, wanted: Stay) -> Clash {
  needed = reservation(wanted, @gap)
  for holder, journey in @trains {
    for held in journey.stays() {
      taken = reservation(held, @gap)
      if held.section == wanted.section and taken.start < needed.end and needed.start < taken.end {
        return Clash { wanted, holder, held }
      }
    }
  }

  panic("every reserved second belongs to a train")
}

inline fn reservation(stay: Stay, gap: Seconds) -> Span {
  Span { start: stay.enters, end: Int(stay.leaves) + gap }
}
