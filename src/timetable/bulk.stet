// Books a run of trains at once, with a core for each shard of the table.
part of timetable

// A train that makes one of a list of journeys, at its own time.
pub data Repeat { name: Str, pattern: Size, start: Time }

pub spec fn Repeat.makes(self, made: Journey, patterns: [Journey]) -> Bool {
  patterns.get(@pattern) is some(pattern)
    and made.start == @start
    and journey.is_delayed(made.path, pattern.path, @start)
}

// A pattern starts at time 0, and has its stays in order.
pub spec fn is_pattern(journey: Journey) -> Bool {
  journey.start == 0
    and every i in 1..journey.path.size { journey.path[i - 1].leaves <= journey.path[i].enters }
}

// Adds the trains on all cores, and returns true, if `add` would take each of them in turn.
// Otherwise it adds none.
pub fn Timetable.add_all(
  edit self,
  patterns: [Journey],
  repeats: [Repeat],
  section_count: Size,
) -> Bool {
  require @changes.is_empty()
  proved require every pattern in patterns { is_pattern(pattern) }
  claim every name, journey in old @trains { @trains.get(name) == journey }
  claim result or identical(@trains, old @trains)
  claim if result {
    every repeat in repeats {
      @trains.get(repeat.name) is some(journey) and repeat.makes(journey, patterns)
    }
  }

  claim every name, journey in @trains {
    (old @trains).get(name) == journey
      or any repeat in repeats { repeat.name == name and repeat.makes(journey, patterns) }
  }

  gap_for_claims: ProofOnly<Seconds> = proof_only(@gap)
  starts = starts_by_pattern(patterns, repeats, gap_for_claims)
  (known, gap) = (@trains, @gap)
  edit table_to_fill = @occupancy
  (named, is_clear) = parallel.both_complete(
    () => new_trains(known, patterns, repeats, gap_for_claims),
    () => fill_table(edit table_to_fill, patterns, starts, gap, section_count),
  )

  if is_clear and take named is some(added) {
    enter(edit @trains, added, gap_for_claims)
    return true
  }

  // This is only done before a mistake is reported, so it needn't be quick.
  @occupancy = occupancy_of(@trains, @gap)
  false
}

fn starts_by_pattern(
  patterns: [Journey],
  repeats: [Repeat],
  gap: ProofOnly<Seconds>,
) -> List<List<Time>> {
  claim result.size == patterns.size
  claim every section: u32 {
    every second: Second {
      holders_by_pattern(patterns, result, patterns.size, gap, section, second)
        == holders_among(repeats, patterns, gap, section, second)
    }
  }

  var starts = List.filled(patterns.size, List<Time>())
  for done, repeat in repeats {
    invariant every section: u32 {
      every second: Second {
        holders_by_pattern(patterns, starts, patterns.size, gap, section, second)
          == holders_among(repeats[..done], patterns, gap, section, second)
      }
    }

    spec before = starts
    starts[repeat.pattern].push(repeat.start)
    proof one_more_start(patterns, before, starts, patterns.size, repeat, gap)
  }

  starts
}

// Returns none if a name is in use, or a train would run past the end of the clock.
fn new_trains(
  known: Map<Text, Journey>,
  patterns: [Journey],
  repeats: [Repeat],
  gap: ProofOnly<Seconds>,
) -> Map<Text, Journey>? {
  proved require every pattern in patterns { is_pattern(pattern) }
  claim if result is some(added) { are_new_trains(added, known, patterns, repeats, gap) }

  var added = Map<Text, Journey>()
  added.reserve(repeats.size)
  for done, repeat in repeats {
    invariant added.size == done and are_new_trains(added, known, patterns, repeats[..done], gap)

    journey = try patterns[repeat.pattern].starting_at(repeat.start)
    proof a_delay_moves_the_reservations(
      journey.path,
      patterns[repeat.pattern].path,
      repeat.start,
      gap,
    )
    if known.has(repeat.name) or added.put(repeat.name, journey) is not none { return none }
  }

  added
}

fn enter(edit trains: Map<Text, Journey>, take added: Map<Text, Journey>, gap: ProofOnly<Seconds>) {
  proved require every name, _ in added { not trains.has(name) }
  claim every name: Text {
    trains.get(name) == (added.get(name) else (old trains).get(name))
  }

  claim every section: u32 {
    every second: Second {
      holders(trains, gap, section, second)
        == holders(old trains, gap, section, second) + holders(added, gap, section, second)
    }
  }

  if trains.is_empty() {
    trains = added
    return
  }

  for name, journey in added { trains[name] = journey }
}

// Returns false if any two reservations overlap, and then leaves the table partly filled.
fn fill_table(
  edit occupancy: Occupancy,
  patterns: [Journey],
  starts: [List<Time>],
  gap: Seconds,
  section_count: Size,
) -> Bool {
  proved require every pattern in patterns { is_pattern(pattern) }
  claim if result {
    every section: u32 {
      every second: Second {
        Int(occupancy.holds(section, second))
          == Int((old occupancy).holds(section, second))
            + holders_by_pattern(patterns, starts, patterns.size, gap, section, second)
      }
    }
  }

  occupancy.edit_shards((number, edit shard) => {
    invariant every later in number..occupancy.shards.size {
      identical(occupancy.shards[later], (old occupancy).shards[later])
    }

    invariant every done in 0..number {
      occupancy.shards[done].has_overlap
        or is_filled(
          (old occupancy).shards[done],
          occupancy.shards[done],
          patterns,
          starts,
          patterns.size,
          gap,
        )
    }

    shard.has_overlap = not fill_shard(edit shard, patterns, starts, gap, section_count)
  })

  not occupancy.shards.any(shard => shard.has_overlap)
}

// Goes along each pattern once, and reserves each section for all of its trains, so that the table
// is written in order.
simd fn fill_shard(
  edit shard: Shard,
  patterns: [Journey],
  starts: [List<Time>],
  gap: Seconds,
  section_count: Size,
) -> Bool {
  proved require shard.has_no_notes() and every pattern in patterns { is_pattern(pattern) }
  claim shard.number == old shard.number and shard.has_no_notes()
  claim if result {
    is_filled(old shard, shard, patterns, starts, patterns.size, gap)
  }

  // Each pattern's times count on from the last one's, so `held_until` is never cleared.
  var held_until = List.filled(section_count, 0), elapsed = 0, own_starts = List<Time>()
  for i, pattern in patterns {
    invariant is_filled(old shard, shard, patterns, starts, i, gap)

    find_own_starts(shard, pattern, starts[i], gap, edit own_starts)
    if own_starts.is_empty() { continue }
    if not fill_pattern(edit shard, pattern, own_starts, gap, edit held_until, elapsed) {
      return false
    }

    elapsed += Int(pattern.end) + gap
  }

  true
}

// Leaves out the trains that have nothing in this shard.
inline fn find_own_starts(
  shard: Shard,
  pattern: Journey,
  starts: [Time],
  gap: Seconds,
  edit own_starts: List<Time>,
) {
  claim every section: u32 {
    every second: Second {
      if shard.owns(second) {
        holders_along(pattern.path, own_starts, gap, section, second)
          == holders_along(pattern.path, starts, gap, section, second)
      }
    }
  }

  length = Int(pattern.end) + gap
  own_starts.clear()
  for start in starts {
    if shard.covers(Span { start, end: start + length }) { own_starts.push(start) }
  }
}

// A train needs no gap behind itself, so its reservation starts no sooner than its last one of that
// section ended. `held_until` has that time for each section, plus `elapsed`.
inline fn fill_pattern(
  edit shard: Shard,
  pattern: Journey,
  starts: [Time],
  gap: Seconds,
  edit held_until: [Int],
  elapsed: Int,
) -> Bool {
  proved require shard.has_no_notes() and is_pattern(pattern)
  proved require every time in held_until { time <= elapsed }
  claim shard.number == old shard.number and shard.has_no_notes()
  claim every time in held_until { time <= elapsed + pattern.end + gap }
  claim if result {
    every section: u32 {
      every second: Second {
        if shard.owns(second) {
          Int(shard.holds(section, second))
            == Int((old shard).holds(section, second))
              + holders_along(pattern.path, starts, gap, section, second)
        }
      }
    }
  }

  spec var now = 0
  spec var done = 0
  for stay in pattern.unpack() {
    invariant now == if _rest.done == 0 { 0 } else { Int(pattern.path[_rest.done - 1].leaves) }
    invariant every section: u32 {
      every time in now..1 << 37 {
        section >= held_until.size
          or reserves(pattern.path[.._rest.done], gap, section, time)
            == (time < held_until[section] - elapsed)
      }
    }

    invariant every section: u32 {
      every second: Second {
        if shard.owns(second) {
          Int(shard.holds(section, second))
            == Int((old shard).holds(section, second))
              + holders_along(pattern.path[.._rest.done], starts, gap, section, second)
        }
      }
    }

    invariant done == _rest.done

    whole = reservation(stay, gap)
    span = Span { start: max(whole.start, held_until[stay.section] - elapsed), end: whole.end }
    proof one_more_stay(pattern.path, done, span, starts, gap)
    held_until[stay.section] = elapsed + whole.end
    if not shard.reserve_repeated(stay.section, span, starts) { return false }
    spec now = stay.leaves
    spec done += 1
  }

  true
}

fn occupancy_of(trains: Map<Text, Journey>, gap: Seconds) -> Occupancy {
  claim every section: u32 {
    every second: Second {
      result.holds(section, second) == (holders(trains, gap, section, second) > 0)
    }
  }

  var occupancy = Occupancy.new()
  journeys = trains.values()
  for done, journey in journeys {
    invariant every section: u32 {
      every second: Second {
        occupancy.holds(section, second)
          == (journeys[..done].count(each => reserves(each.path, gap, section, second)) > 0)
      }
    }

    reserve_all(edit occupancy, journey.stays(), gap)
  }

  occupancy
}
