// The trains that run, and the track that they reserve.
//
// A train reserves each section from when it enters until the gap has passed after it leaves. So
// two trains are a gap apart exactly when their reservations don't overlap. Each reserved second
// then has one owner, which is why canceling a train can just clear its bits.
part proofs/timetable

import parallel
import ./clock { Seconds, Time }
import ./directory
import ./journey { Journey, Stay }
import ./occupancy { Occupancy, Second, Shard, Span }

// Fewer changes aren't worth sharing among cores.
const few_changes = 16

pub type TrainError = duplicate(Text) | unknown(Text)

TrainError is Shown {
  fn text(self) -> Text {
    match self {
      :duplicate(name) => "there's already a train named {name}"
      :unknown(name) => "there's no train named {name}"
    }
  }
}

// The stay that was wanted comes within the gap of one that another train holds.
pub data Clash { wanted: Stay, holder: Text, held: Stay }

// A train that makes one of a list of journeys, at its own time.
pub data Repeat { name: Str, pattern: Size, start: Time }

pub spec fn Repeat.makes(self, made: Journey, patterns: [Journey]) -> Bool {
  patterns.get(@pattern) is some(pattern) and journey.is_delayed(made.path, pattern.path, @start)
}

// A train that's been added or canceled, and whether the table shows that yet.
type Change { journey: Journey, is_cancellation: Bool, is_made: Bool = false }

// The table lags behind the list of trains until the changes are settled.
pub type Timetable {
  pub readonly gap: Seconds,
  pub readonly trains: Map<Text, Journey>,
  pub readonly occupancy: Occupancy,
  changes: List<Change> = [],
}
  // No train ever moves. It can only be canceled.
  claim every method {
    every name, journey in old @trains { not @trains.has(name) or @trains.get(name) == journey }
  }

  // A second's bit, with the changes that are still to be made, counts the trains that reserve it.
  claim every section: u32 {
    every second: Second {
      adds_up(
        @occupancy.holds(section, second),
        effects(@changes, @gap, section, second),
        holders(@trains, @gap, section, second),
      )
    }
  }

// Whether a train with these stays reserves the section at that time.
pub spec fn reserves(stays: [Stay], gap: Seconds, section: u32, time: Int) -> Bool {
  any stay in stays {
    stay.section == section and stay.enters <= time < stay.leaves + gap
  }
}

// Whether any train does.
pub spec fn Timetable.is_reserved(self, section: u32, time: Int) -> Bool {
  any _, journey in @trains { reserves(journey.path, @gap, section, time) }
}

pub spec fn Timetable.is_settled(self) -> Bool { @changes.size == 0 }

pub spec fn Timetable.is_settled_between(self, start: Int, end: Int) -> Bool {
  every change in @changes { change.is_made or not change.is_between(start, end, @gap) }
}

pub fn Timetable.new(gap: Seconds) -> Timetable {
  claim result.is_settled() and result.trains.size == 0

  Timetable { gap, trains: Map(), occupancy: Occupancy.new() }
}

pub fn Timetable.check_unused(self, name: Str) {
  if @trains.has(name) { fail TrainError.duplicate(name) }
}

pub inline fn Timetable.has_room(self, stay: Stay) -> Bool {
  @occupancy.is_free(stay.section, reservation(stay, @gap))
}

pub simd fn Timetable.add(edit self, name: Str, take journey: Journey) {
  require @changes.is_empty()
  claim if fails { identical(self, old self) }
  claim if succeeds { @trains.get(name) == old journey }
  claim every other: Text {
    other == name or @trains.get(other) == (old @trains).get(other)
  }

  @check_unused(name)

  stays = journey.stays()

  // All are checked before any is reserved, since a train needs no gap behind itself.
  for done, stay in stays {
    invariant every section: u32 {
      every second: Second {
        not (@occupancy.holds(section, second) and reserves(stays[..done], @gap, section, second))
      }
    }

    if not @has_room(stay) { fail @clash_with(stay) }
  }

  reserve_all(edit @occupancy, stays, @gap)
  @trains[name] = journey
}

inline fn reserve_all(edit occupancy: Occupancy, stays: [Stay], gap: Seconds) {
  claim every section: u32 {
    every second: Second {
      occupancy.holds(section, second)
        == ((old occupancy).holds(section, second) or reserves(stays, gap, section, second))
    }
  }

  for done, stay in stays {
    invariant every section: u32 {
      every second: Second {
        occupancy.holds(section, second)
          == ((old occupancy).holds(section, second)
            or reserves(stays[..done], gap, section, second))
      }
    }

    occupancy.reserve(stay.section, reservation(stay, gap))
  }
}

// A pattern starts at time 0, and has its stays in order.
pub spec fn is_pattern(journey: Journey) -> Bool {
  journey.start == 0
    and every i in 1..journey.path.size { journey.path[i - 1].leaves <= journey.path[i].enters }
}

// Adds the trains on all cores, and returns true, if `add` would take each of them in turn.
// Otherwise it adds none.
pub fn Timetable.add_all(
  edit self,
  patterns: [Journey],
  repeats: [Repeat],
  section_count: Size,
) -> Bool {
  require @changes.is_empty()
  proved require every pattern in patterns { is_pattern(pattern) }
  claim every name, journey in old @trains { @trains.get(name) == journey }
  claim result or identical(@trains, old @trains)
  claim if result {
    every repeat in repeats {
      @trains.get(repeat.name) is some(journey) and repeat.makes(journey, patterns)
    }
  }

  claim every name, journey in @trains {
    (old @trains).get(name) == journey
      or any repeat in repeats { repeat.name == name and repeat.makes(journey, patterns) }
  }

  gap_for_claims: ProofOnly<Seconds> = proof_only(@gap)
  starts = starts_by_pattern(patterns, repeats, gap_for_claims)
  (known, gap) = (@trains, @gap)
  edit table_to_fill = @occupancy
  (named, is_clear) = parallel.both_complete(
    () => new_trains(known, patterns, repeats, gap_for_claims),
    () => fill_table(edit table_to_fill, patterns, starts, gap, section_count),
  )

  if is_clear and take named is some(added) {
    enter(edit @trains, added, gap_for_claims)
    return true
  }

  // This is only done before a mistake is reported, so it needn't be quick.
  @occupancy = occupancy_of(@trains, @gap)
  false
}

fn starts_by_pattern(
  patterns: [Journey],
  repeats: [Repeat],
  gap: ProofOnly<Seconds>,
) -> List<List<Time>> {
  claim result.size == patterns.size
  claim every section: u32 {
    every second: Second {
      holders_by_pattern(patterns, result, patterns.size, gap, section, second)
        == holders_among(repeats, patterns, gap, section, second)
    }
  }

  var starts = List.filled(patterns.size, List<Time>())
  for done, repeat in repeats {
    invariant starts.size == patterns.size
    invariant every section: u32 {
      every second: Second {
        holders_by_pattern(patterns, starts, patterns.size, gap, section, second)
          == holders_among(repeats[..done], patterns, gap, section, second)
      }
    }

    spec before = starts
    starts[repeat.pattern].push(repeat.start)
    proof one_more_start(patterns, before, starts, patterns.size, repeat, gap)
  }

  starts
}

// Returns none if a name is in use, or a train would run past the end of the clock.
fn new_trains(
  known: Map<Text, Journey>,
  patterns: [Journey],
  repeats: [Repeat],
  gap: ProofOnly<Seconds>,
) -> Map<Text, Journey>? {
  proved require every pattern in patterns { is_pattern(pattern) }
  claim if result is some(added) { are_new_trains(added, known, patterns, repeats, gap) }

  var added = Map<Text, Journey>()
  added.reserve(repeats.size)
  for done, repeat in repeats {
    invariant added.size == done and are_new_trains(added, known, patterns, repeats[..done], gap)

    journey = try patterns[repeat.pattern].starting_at(repeat.start)
    proof a_delay_moves_the_reservations(
      journey.path,
      patterns[repeat.pattern].path,
      repeat.start,
      gap,
    )
    if known.has(repeat.name) or added.put(repeat.name, journey) is not none { return none }
  }

  added
}

fn enter(edit trains: Map<Text, Journey>, take added: Map<Text, Journey>, gap: ProofOnly<Seconds>) {
  proved require every name, _ in added { not trains.has(name) }
  claim every name: Text {
    trains.get(name) == (added.get(name) else (old trains).get(name))
  }

  claim every section: u32 {
    every second: Second {
      holders(trains, gap, section, second)
        == holders(old trains, gap, section, second) + holders(added, gap, section, second)
    }
  }

  if trains.is_empty() {
    trains = added
    return
  }

  for name, journey in added { trains[name] = journey }
}

// Returns false if any two reservations overlap, and then leaves the table partly filled.
fn fill_table(
  edit occupancy: Occupancy,
  patterns: [Journey],
  starts: [List<Time>],
  gap: Seconds,
  section_count: Size,
) -> Bool {
  proved require every pattern in patterns { is_pattern(pattern) }
  claim if result {
    every section: u32 {
      every second: Second {
        Int(occupancy.holds(section, second))
          == Int((old occupancy).holds(section, second))
            + holders_by_pattern(patterns, starts, patterns.size, gap, section, second)
      }
    }
  }

  occupancy.edit_shards((number, edit shard) => {
    invariant every later in number..occupancy.shards.size {
      identical(occupancy.shards[later], (old occupancy).shards[later])
    }

    invariant every done in 0..number {
      occupancy.shards[done].has_overlap
        or is_filled(
          (old occupancy).shards[done],
          occupancy.shards[done],
          patterns,
          starts,
          patterns.size,
          gap,
        )
    }

    shard.has_overlap = not fill_shard(edit shard, patterns, starts, gap, section_count)
  })

  not occupancy.shards.any(shard => shard.has_overlap)
}

// Goes along each pattern once, and reserves each section for all of its trains, so that the table
// is written in order.
simd fn fill_shard(
  edit shard: Shard,
  patterns: [Journey],
  starts: [List<Time>],
  gap: Seconds,
  section_count: Size,
) -> Bool {
  proved require shard.has_no_notes() and every pattern in patterns { is_pattern(pattern) }
  claim shard.number == old shard.number and shard.has_no_notes()
  claim if result {
    is_filled(old shard, shard, patterns, starts, patterns.size, gap)
  }

  // Each pattern's times count on from the last one's, so `held_until` is never cleared.
  var held_until = List.filled(section_count, 0), elapsed = 0, own_starts = List<Time>()
  for i, pattern in patterns {
    invariant shard.number == old shard.number and shard.has_no_notes()
    invariant every time in held_until { time <= elapsed }
    invariant is_filled(old shard, shard, patterns, starts, i, gap)

    find_own_starts(shard, pattern, starts[i], gap, edit own_starts)
    if own_starts.is_empty() { continue }
    if not fill_pattern(edit shard, pattern, own_starts, gap, edit held_until, elapsed) {
      return false
    }

    elapsed += Int(pattern.end) + gap
  }

  true
}

// Leaves out the trains that have nothing in this shard.
inline fn find_own_starts(
  shard: Shard,
  pattern: Journey,
  starts: [Time],
  gap: Seconds,
  edit own_starts: List<Time>,
) {
  claim every section: u32 {
    every second: Second {
      if shard.owns(second) {
        holders_along(pattern.path, own_starts, gap, section, second)
          == holders_along(pattern.path, starts, gap, section, second)
      }
    }
  }

  length = Int(pattern.end) + gap
  own_starts.clear()
  for done, start in starts {
    invariant every section: u32 {
      every second: Second {
        if shard.owns(second) {
          holders_along(pattern.path, own_starts, gap, section, second)
            == holders_along(pattern.path, starts[..done], gap, section, second)
        }
      }
    }

    if shard.covers(Span { start, end: start + length }) { own_starts.push(start) }
  }
}

// A train needs no gap behind itself, so its reservation starts no sooner than its last one of that
// section ended. `held_until` has that time for each section, plus `elapsed`.
inline fn fill_pattern(
  edit shard: Shard,
  pattern: Journey,
  starts: [Time],
  gap: Seconds,
  edit held_until: [Int],
  elapsed: Int,
) -> Bool {
  proved require shard.has_no_notes() and is_pattern(pattern)
  proved require every time in held_until { time <= elapsed }
  claim shard.number == old shard.number and shard.has_no_notes()
  claim every time in held_until { time <= elapsed + pattern.end + gap }
  claim if result {
    every section: u32 {
      every second: Second {
        if shard.owns(second) {
          Int(shard.holds(section, second))
            == Int((old shard).holds(section, second))
              + holders_along(pattern.path, starts, gap, section, second)
        }
      }
    }
  }

  spec var now = 0
  spec var done = 0
  for stay in pattern.unpack() {
    invariant _rest.path == pattern.path
      and shard.number == old shard.number
      and shard.has_no_notes()
    invariant now == if _rest.done == 0 { 0 } else { Int(pattern.path[_rest.done - 1].leaves) }
    invariant every time in held_until { time <= elapsed + pattern.end + gap }
    invariant every section: u32 {
      every time in now..1 << 37 {
        section >= held_until.size
          or reserves(pattern.path[.._rest.done], gap, section, time)
            == (time < held_until[section] - elapsed)
      }
    }

    invariant every section: u32 {
      every second: Second {
        if shard.owns(second) {
          Int(shard.holds(section, second))
            == Int((old shard).holds(section, second))
              + holders_along(pattern.path[.._rest.done], starts, gap, section, second)
        }
      }
    }

    invariant done == _rest.done

    whole = reservation(stay, gap)
    span = Span { start: max(whole.start, held_until[stay.section] - elapsed), end: whole.end }
    proof one_more_stay(pattern.path, done, span, starts, gap)
    held_until[stay.section] = elapsed + whole.end
    if not shard.reserve_repeated(stay.section, span, starts) { return false }
    spec now = stay.leaves
    spec done += 1
  }

  true
}

fn occupancy_of(trains: Map<Text, Journey>, gap: Seconds) -> Occupancy {
  claim every section: u32 {
    every second: Second {
      result.holds(section, second) == (holders(trains, gap, section, second) > 0)
    }
  }

  var occupancy = Occupancy.new()
  journeys = trains.values()
  for done, journey in journeys {
    invariant every section: u32 {
      every second: Second {
        occupancy.holds(section, second)
          == (journeys[..done].count(each => reserves(each.path, gap, section, second)) > 0)
      }
    }

    reserve_all(edit occupancy, journey.stays(), gap)
  }

  occupancy
}

// Adds a train whose track is known to be free. Settling it panics if that's wrong.
pub fn Timetable.add_unchecked(edit self, name: Str, take journey: Journey) {
  require not @trains.has(name)
  claim @trains.get(name) == old journey
  claim every other: Text {
    other == name or @trains.get(other) == (old @trains).get(other)
  }

  @changes.push(Change { journey, is_cancellation: false })
  proof one_more_change(old @changes, @changes, @gap)
  @trains[name] = journey
}

// The train's track is freed when this is settled.
pub fn Timetable.cancel(edit self, name: Str) {
  claim fails == not (old @trains).has(name)
  claim not @trains.has(name)
  claim every other: Text {
    other == name or @trains.get(other) == (old @trains).get(other)
  }

  journey = @trains.swap_remove(name) else fail TrainError.unknown(name)
  @changes.push(Change { journey, is_cancellation: true })
  proof one_more_change(old @changes, @changes, @gap)
}

// Whether any train passes the test that's been added or canceled since the last `settle`, and that
// reserves track between the two times. The test is also told whether it was canceled.
pub inline fn Timetable.any_change(
  self,
  start: Int,
  end: Int,
  test: fn(Journey, Bool) -> Bool,
) -> Bool {
  @changes.any(
    change => change.is_between(start, end, @gap) and test(change.journey, change.is_cancellation)
  )
}

// Brings the whole table up to date, on all cores if there's enough to do.
pub fn Timetable.settle(edit self) {
  claim @is_settled() and identical(@trains, old @trains)

  if @changes.size < few_changes {
    @settle_between(0, Int.max_value())
    prove every section: u32 {
      every second: Second { effects(@changes, @gap, section, second).sum() == 0 }
    }
  } else {
    (changes, gap) = (@changes[..], @gap)
    @occupancy.edit_shards((_, edit shard) => settle_shard(edit shard, changes, gap))
  }

  prove every section: u32 {
    every second: Second {
      Int(@occupancy.holds(section, second)) == holders(@trains, @gap, section, second)
    }
  }

  @changes.clear()
}

inline fn settle_shard(edit shard: Shard, changes: [Change], gap: Seconds) {
  proved require shard.has_no_notes()
  claim shard.number == old shard.number and shard.has_no_notes()
  claim every section: u32 {
    every second: Second {
      if shard.owns(second)
          and never_goes_below_zero(
            (old shard).holds(section, second),
            effects(changes, gap, section, second),
          ) {
        Int(shard.holds(section, second))
          == Int((old shard).holds(section, second)) + effects(changes, gap, section, second).sum()
      }
    }
  }

  for done, change in changes {
    invariant shard.number == old shard.number and shard.has_no_notes()
    invariant every section: u32 {
      every second: Second {
        if shard.owns(second)
            and never_goes_below_zero(
              (old shard).holds(section, second),
              effects(changes, gap, section, second),
            ) {
          Int(shard.holds(section, second))
            == Int((old shard).holds(section, second))
              + effects(changes, gap, section, second)[..done].sum()
        }
      }
    }

    prove every section: u32 {
      every second: Second {
        effects(changes, gap, section, second)[..done + 1].sum()
          == effects(changes, gap, section, second)[..done].sum()
            + change.effect(gap, section, second)
      }
    }

    if not change.is_made and shard.covers(change.span(gap)) { change.make(edit shard, gap) }
  }
}

// Brings the table up to date between the two times.
pub fn Timetable.settle_between(edit self, start: Int, end: Int) {
  claim @is_settled_between(start, end) and identical(@trains, old @trains)

  @settle_first(@changes.size, start, end)
}

// The same, for just the first `count` changes. One may reach outside those times, so it waits for
// any earlier change that it could share a second with.
fn Timetable.settle_first(edit self, count: Size, start: Int, end: Int) {
  require count <= @changes.size
  claim identical(@trains, old @trains) and @gap == old @gap
  claim has_progressed(@changes, old @changes, count)
  claim every change in @changes[..count] {
    change.is_made or not change.is_between(start, end, @gap)
  }

  for at in 0..count {
    invariant identical(@trains, old @trains) and @gap == old @gap
    invariant has_progressed(@changes, old @changes, at)
    invariant every change in @changes[..at] {
      change.is_made or not change.is_between(start, end, @gap)
    }

    if @changes[at].is_made or not @changes[at].is_between(start, end, @gap) { continue }
    span = @changes[at].span(@gap)
    @settle_first(at, span.start, span.end)
    @make_change(at)
  }
}

fn Timetable.make_change(edit self, at: Size) {
  proved require at < @changes.size and not @changes[at].is_made

  // The changes to any one second are made in order.
  proved require every earlier in @changes[..at] {
    earlier.is_made or not earlier.shares_a_second(@changes[at], @gap)
  }

  claim @changes == (old @changes).with_item_at(at, Change { ..(old @changes)[at], is_made: true })

  @changes[at].make_in_all_shards(edit @occupancy, @gap)
  @changes[at].is_made = true
  prove every section: u32 {
    every second: Second {
      (old @changes)[at].turns(
        (old @occupancy).holds(section, second),
        @occupancy.holds(section, second),
        @gap,
        section,
        second,
      )
    }
  }

  prove every section: u32 {
    every second: Second {
      adds_up(
        @occupancy.holds(section, second),
        effects(@changes, @gap, section, second),
        holders(@trains, @gap, section, second),
      )
    }
  } by {
    making_a_change(
      old @changes,
      @changes,
      at,
      (old @occupancy).holds(section, second),
      @occupancy.holds(section, second),
      holders(@trains, @gap, section, second),
      @gap,
      section,
      second,
    )
  }
}

spec fn Change.shares_a_second(self, other: Change, gap: Seconds) -> Bool {
  any section: u32 {
    any second: Second {
      reserves(@journey.path, gap, section, second)
        and reserves(other.journey.path, gap, section, second)
    }
  }
}

// What making the change does to one bit. A new train's own bits must all have been clear.
spec fn Change.turns(
  self,
  was_held: Bool,
  is_held: Bool,
  gap: Seconds,
  section: u32,
  time: Int,
) -> Bool {
  if not reserves(@journey.path, gap, section, time) { return is_held == was_held }
  if @is_cancellation { not is_held } else { is_held and not was_held }
}

inline fn Change.span(self, gap: Seconds) -> Span {
  Span { start: @journey.start, end: Int(@journey.end) + gap }
}

inline fn Change.is_between(self, start: Int, end: Int, gap: Seconds) -> Bool {
  (@journey.start < end) & (start < Int(@journey.end) + gap)
}

inline fn Change.make_in_all_shards(self, edit occupancy: Occupancy, gap: Seconds) {
  claim every section: u32 {
    every second: Second {
      @turns(
        (old occupancy).holds(section, second),
        occupancy.holds(section, second),
        gap,
        section,
        second,
      )
    }
  }

  occupancy.each_shard((number, edit shard) => {
    invariant every later in number..occupancy.shards.size {
      identical(occupancy.shards[later], (old occupancy).shards[later])
    }

    invariant every done in 0..number {
      @is_made_in((old occupancy).shards[done], occupancy.shards[done], gap)
    }

    if shard.covers(@span(gap)) { @make(edit shard, gap) }
  })
}

spec fn Change.is_made_in(self, before: Shard, shard: Shard, gap: Seconds) -> Bool {
  shard.number == before.number and shard.has_no_notes() and every section: u32 {
    every second: Second {
      if shard.owns(second) {
        @turns(before.holds(section, second), shard.holds(section, second), gap, section, second)
      }
    }
  }
}

simd fn Change.make(self, edit shard: Shard, gap: Seconds) {
  proved require shard.has_no_notes()
  claim @is_made_in(old shard, shard, gap)

  var loaded_group = -1
  for stay in @journey.unpack() {
    group = stay.section / directory.group_size
    if group != loaded_group { shard.prefetch_slot(stay.section, stay.enters) }
    loaded_group = group
  }

  if @is_cancellation {
    for stay in @journey.unpack() { shard.prefetch(stay.section, reservation(stay, gap)) }
    for stay in @journey.unpack() {
      invariant _rest.path == @journey.path
        and shard.number == old shard.number
        and shard.has_no_notes()
      invariant every section: u32 {
        every second: Second {
          if shard.owns(second) {
            shard.holds(section, second)
              == ((old shard).holds(section, second)
                and not reserves(@journey.path[.._rest.done], gap, section, second))
          }
        }
      }

      shard.release(stay.section, reservation(stay, gap))
    }
  } else {
    for stay in @journey.unpack() {
      invariant _rest.path == @journey.path and shard.number == old shard.number
      invariant occupancy.holds_the_same(shard, old shard)
      invariant every section: u32 {
        every second: Second {
          if shard.owns(second) {
            shard.has_noted(section, second)
              == reserves(@journey.path[.._rest.done], gap, section, second)
          }
        }
      }

      shard.note(stay.section, reservation(stay, gap))
    }

    if not shard.reserve_noted() { panic("the search only uses free track") }
  }
}

// The table doesn't say who reserved a second, so this looks through every train.
fn Timetable.clash_with(self, wanted: Stay) -> Clash {
  needed = reservation(wanted, @gap)
  for holder, journey in @trains {
    for held in journey.stays() {
      taken = reservation(held, @gap)
      if held.section == wanted.section and taken.start < needed.end and needed.start < taken.end {
        return Clash { wanted, holder, held }
      }
    }
  }

  panic("every reserved second belongs to a train")
}

inline fn reservation(stay: Stay, gap: Seconds) -> Span {
  Span { start: stay.enters, end: Int(stay.leaves) + gap }
}
