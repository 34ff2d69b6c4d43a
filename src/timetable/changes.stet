// Brings the table up to date with the trains that a batch has added and canceled.
part of timetable

// Fewer changes aren't worth sharing among cores.
const few_changes = 16

// A train that's been added or canceled, and whether the table shows that yet.
type Change { journey: Journey, is_cancellation: Bool, is_made: Bool = false }

// Whether any train passes the test that's been added or canceled since the last `settle`, and that
// reserves track between the two times. The test is also told whether it was canceled.
pub inline fn Timetable.any_change(
  self,
  start: Int,
  end: Int,
  test: fn(Journey, Bool) -> Bool,
) -> Bool {
  @changes.any(
    change => change.is_between(start, end, @gap) and test(change.journey, change.is_cancellation)
  )
}

// Brings the whole table up to date, on all cores if there's enough to do.
pub fn Timetable.settle(edit self) {
  claim @is_settled() and identical(@trains, old @trains)

  if @changes.size < few_changes {
    @settle_between(0, Int.max_value())

    // Every change has been made, so the bits alone count the trains.
    prove every section: u32 {
      every second: Second {
        Int(@occupancy.holds(section, second)) == holders(@trains, @gap, section, second)
      }
    } by {
      a_settled_second_is_exact(self, section, second)
    }
  } else {
    settle_table(edit @occupancy, @changes, @gap)
  }

  @changes.clear()
}

fn settle_table(edit occupancy: Occupancy, changes: [Change], gap: Seconds) {
  claim every section: u32 {
    every second: Second {
      comes_to(
        (old occupancy).holds(section, second),
        effects(changes, gap, section, second),
        occupancy.holds(section, second),
      )
    }
  }

  occupancy.edit_shards((_, edit shard) => settle_shard(edit shard, changes, gap))
}

inline fn settle_shard(edit shard: Shard, changes: [Change], gap: Seconds) {
  proved require shard.has_no_notes()
  claim shard.number == old shard.number and shard.has_no_notes()
  claim every section: u32 {
    every second: Second {
      if shard.owns(second) {
        comes_to(
          (old shard).holds(section, second),
          effects(changes, gap, section, second),
          shard.holds(section, second),
        )
      }
    }
  }

  for done, change in changes {
    invariant every section: u32 {
      every second: Second {
        if shard.owns(second)
            and never_goes_below_zero(
              (old shard).holds(section, second),
              effects(changes, gap, section, second),
            ) {
          Int(shard.holds(section, second))
            == Int((old shard).holds(section, second))
              + effects(changes, gap, section, second)[..done].sum()
        }
      }
    }

    if not change.is_made and shard.covers(change.span(gap)) { change.make(edit shard, gap) }
  }
}

// Brings the table up to date between the two times.
pub fn Timetable.settle_between(edit self, start: Int, end: Int) {
  claim @is_settled_between(start, end) and identical(@trains, old @trains)

  @settle_first(@changes.size, start, end)
}

// The same, for just the first `count` changes. One may reach outside those times, so it waits for
// any earlier change that it could share a second with.
fn Timetable.settle_first(edit self, count: Size, start: Int, end: Int) {
  require count <= @changes.size
  claim identical(@trains, old @trains) and @gap == old @gap
  claim has_progressed(@changes, old @changes, count)
  claim every change in @changes[..count] {
    change.is_made or not change.is_between(start, end, @gap)
  }

  for at in 0..count {
    if @changes[at].is_made or not @changes[at].is_between(start, end, @gap) { continue }
    span = @changes[at].span(@gap)
    @settle_first(at, span.start, span.end)
    @make_change(at)
  }
}

fn Timetable.make_change(edit self, at: Size) {
  proved require at < @changes.size and not @changes[at].is_made

  // The changes to any one second are made in order.
  proved require every earlier in @changes[..at] {
    earlier.is_made or not earlier.shares_a_second(@changes[at], @gap)
  }

  claim @changes == (old @changes).with_item_at(at, Change { ..(old @changes)[at], is_made: true })

  @changes[at].make_in_all_shards(edit @occupancy, @gap)
  @changes[at].is_made = true

  prove every section: u32 {
    every second: Second {
      adds_up(
        @occupancy.holds(section, second),
        effects(@changes, @gap, section, second),
        holders(@trains, @gap, section, second),
      )
    }
  } by {
    making_a_change(
      old @changes,
      @changes,
      at,
      (old @occupancy).holds(section, second),
      @occupancy.holds(section, second),
      holders(@trains, @gap, section, second),
      @gap,
      section,
      second,
    )
  }
}

spec fn Change.shares_a_second(self, other: Change, gap: Seconds) -> Bool {
  any section: u32 {
    any second: Second {
      reserves(@journey.path, gap, section, second)
        and reserves(other.journey.path, gap, section, second)
    }
  }
}

// What making the change does to one bit. A new train's own bits must all have been clear.
spec fn Change.turns(
  self,
  was_held: Bool,
  is_held: Bool,
  gap: Seconds,
  section: u32,
  time: Int,
) -> Bool {
  if not reserves(@journey.path, gap, section, time) { return is_held == was_held }
  if @is_cancellation { not is_held } else { is_held and not was_held }
}

inline fn Change.span(self, gap: Seconds) -> Span {
  Span { start: @journey.start, end: Int(@journey.end) + gap }
}

inline fn Change.is_between(self, start: Int, end: Int, gap: Seconds) -> Bool {
  (@journey.start < end) & (start < Int(@journey.end) + gap)
}

inline fn Change.make_in_all_shards(self, edit occupancy: Occupancy, gap: Seconds) {
  claim every section: u32 {
    every second: Second {
      @turns(
        (old occupancy).holds(section, second),
        occupancy.holds(section, second),
        gap,
        section,
        second,
      )
    }
  }

  occupancy.each_shard((number, edit shard) => {
    invariant every later in number..occupancy.shards.size {
      identical(occupancy.shards[later], (old occupancy).shards[later])
    }

    invariant every done in 0..number {
      @is_made_in((old occupancy).shards[done], occupancy.shards[done], gap)
    }

    if shard.covers(@span(gap)) { @make(edit shard, gap) }
  })
}

spec fn Change.is_made_in(self, before: Shard, shard: Shard, gap: Seconds) -> Bool {
  shard.number == before.number and shard.has_no_notes() and every section: u32 {
    every second: Second {
      if shard.owns(second) {
        @turns(before.holds(section, second), shard.holds(section, second), gap, section, second)
      }
    }
  }
}

simd fn Change.make(self, edit shard: Shard, gap: Seconds) {
  proved require shard.has_no_notes()
  claim @is_made_in(old shard, shard, gap)

  var loaded_group = -1
  for stay in @journey.unpack() {
    group = stay.section / directory.group_size
    if group != loaded_group { shard.prefetch_slot(stay.section, stay.enters) }
    loaded_group = group
  }

  if @is_cancellation {
    for stay in @journey.unpack() { shard.prefetch(stay.section, reservation(stay, gap)) }
    for stay in @journey.unpack() {
      invariant _rest.path == @journey.path
        and shard.number == old shard.number
        and shard.has_no_notes()
      invariant every section: u32 {
        every second: Second {
          if shard.owns(second) {
            shard.holds(section, second)
              == ((old shard).holds(section, second)
                and not reserves(@journey.path[.._rest.done], gap, section, second))
          }
        }
      }

      shard.release(stay.section, reservation(stay, gap))
    }
  } else {
    for stay in @journey.unpack() {
      invariant occupancy.holds_the_same(shard, old shard)
      invariant every section: u32 {
        every second: Second {
          if shard.owns(second) {
            shard.has_noted(section, second)
              == reserves(@journey.path[.._rest.done], gap, section, second)
          }
        }
      }

      shard.note(stay.section, reservation(stay, gap))
    }

    if not shard.reserve_noted() { panic("the search only uses free track") }
  }
}
