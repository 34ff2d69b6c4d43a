// Why the table's bits agree with the list of trains. It all comes down to counting the trains that
// reserve one second of one section.
part of timetable

spec fn holders(trains: Map<Text, Journey>, gap: Seconds, section: u32, time: Int) -> Int {
  trains.values().count(journey => reserves(journey.path, gap, section, time))
}

// What the change has yet to add to the table's count.
spec fn Change.effect(self, gap: Seconds, section: u32, time: Int) -> Int {
  if @is_made or not reserves(@journey.path, gap, section, time) { return 0 }
  if @is_cancellation { -1 } else { 1 }
}

spec fn effects(changes: [Change], gap: Seconds, section: u32, time: Int) -> [Int] {
  changes.map(change => change.effect(gap, section, time))
}

// No train is canceled before it has been added.
spec fn never_goes_below_zero(is_held: Bool, steps: [Int]) -> Bool {
  every count in 0..steps.size + 1 { Int(is_held) + steps[..count].sum() >= 0 }
}

spec fn adds_up(is_held: Bool, steps: [Int], total: Int) -> Bool {
  Int(is_held) + steps.sum() == total and never_goes_below_zero(is_held, steps)
}

spec fn comes_to(was_held: Bool, steps: [Int], is_held: Bool) -> Bool {
  not never_goes_below_zero(was_held, steps) or Int(is_held) == Int(was_held) + steps.sum()
}

// Some of the first `count` changes may have been made, and that's all.
spec fn has_progressed(now: [Change], before: [Change], count: Int) -> Bool {
  now.size == before.size and every i in 0..now.size {
    now[i] == before[i] or (i < count and now[i].is_made and now[i].journey == before[i].journey)
  }
}

proof fn one_more_change(before: [Change], after: [Change], gap: Seconds) {
  require after.size == before.size + 1, after[..before.size] == before
  claim every section: u32 {
    every second: Second {
      effects(after, gap, section, second)
        == effects(before, gap, section, second) + [after[before.size].effect(gap, section, second)]
    }
  }
}

proof fn making_a_change(
  before: [Change],
  after: [Change],
  at: Int,
  was_held: Bool,
  is_held: Bool,
  total: Int,
  gap: Seconds,
  section: u32,
  second: Second,
) {
  require 0 <= at < before.size, not before[at].is_made
  require after == before.with_item_at(at, Change { ..before[at], is_made: true })
  require every earlier in before[..at] {
    earlier.is_made or not earlier.shares_a_second(before[at], gap)
  }

  require before[at].turns(was_held, is_held, gap, section, second)
  require adds_up(was_held, effects(before, gap, section, second), total)
  claim adds_up(is_held, effects(after, gap, section, second), total)

  steps = effects(before, gap, section, second)
  if reserves(before[at].journey.path, gap, section, second) {
    taking_the_first_step(was_held, is_held, steps, at, total)
  }
}

proof fn taking_the_first_step(was_held: Bool, is_held: Bool, steps: [Int], at: Int, total: Int) {
  require 0 <= at < steps.size, every i in 0..at { steps[i] == 0 }, adds_up(was_held, steps, total)
  require if is_held { steps[at] == 1 and not was_held } else { steps[at] == -1 }
  claim adds_up(is_held, steps.with_item_at(at, 0), total)

  prove steps[..at + 1].sum() == steps[at]
}

proof fn a_settled_second_is_exact(timetable: Timetable, section: u32, second: Second) {
  spec is_held = timetable.occupancy.holds(section, second)

  require timetable.is_settled_between(second, second + 1)

  claim Int(is_held) == holders(timetable.trains, timetable.gap, section, second)
  claim is_held == timetable.is_reserved(section, second)

  prove every step in effects(timetable.changes, timetable.gap, section, second) { step == 0 }
}

pub proof fn room_is_distance_from_every_train(timetable: Timetable, stay: Stay) {
  spec end = stay.leaves + timetable.gap

  require timetable.is_settled_between(stay.enters, end)

  claim timetable.is_too_close(stay)
    == any second in stay.enters..end { timetable.occupancy.holds(stay.section, second) }

  prove every second in stay.enters..end {
    timetable.occupancy.holds(stay.section, second) == timetable.is_reserved(stay.section, second)
  } by {
    a_settled_second_is_exact(timetable, stay.section, second)
  }

  prove every _, journey in timetable.trains {
    every held in journey.path {
      if are_too_close(stay, held, timetable.gap) {
        timetable.is_reserved(stay.section, max(stay.enters, held.enters))
      }
    }
  }
}

// If they didn't, the second in which the later one enters would have two holders.
proof fn two_trains_keep_apart(timetable: Timetable, name: Text, other_name: Text) {
  require timetable.is_settled(), name != other_name
  require timetable.trains.has(name), timetable.trains.has(other_name)
  claim keep_apart(timetable.trains[name].path, timetable.trains[other_name].path, timetable.gap)

  (stays, others) = (timetable.trains[name].path, timetable.trains[other_name].path)
  prove every stay in stays {
    every other in others { not are_too_close(stay, other, timetable.gap) }
  } by {
    second = max(stay.enters, other.enters)
    a_settled_second_is_exact(timetable, stay.section, second)
    prove not (reserves(stays, timetable.gap, stay.section, second)
      and reserves(others, timetable.gap, stay.section, second))
  }
}

spec fn Repeat.reserves(self, patterns: [Journey], gap: Seconds, section: u32, time: Int) -> Bool {
  patterns.get(@pattern) is some(pattern) and reserves(pattern.path, gap, section, time - @start)
}

spec fn holders_among(
  repeats: [Repeat],
  patterns: [Journey],
  gap: Seconds,
  section: u32,
  time: Int,
) -> Int {
  repeats.count(repeat => repeat.reserves(patterns, gap, section, time))
}

// Counts the trains that make these stays, each from one of the starts.
spec fn holders_along(stays: [Stay], starts: [Time], gap: Seconds, section: u32, time: Int) -> Int {
  starts.count(start => reserves(stays, gap, section, time - start))
}

// Counts the trains of the first `count` patterns.
spec fn holders_by_pattern(
  patterns: [Journey],
  starts: [List<Time>],
  count: Int,
  gap: Seconds,
  section: u32,
  time: Int,
) -> Int {
  claim if every some_starts in starts { some_starts.size == 0 } { result == 0 }

  if count <= 0 or count > patterns.size or count > starts.size { return 0 }
  holders_by_pattern(patterns, starts, count - 1, gap, section, time)
    + holders_along(patterns[count - 1].path, starts[count - 1], gap, section, time)
}

// The shard has gained the trains of the first `count` patterns. A bit can't count past 1, so this
// also says that they overlap nothing.
spec fn is_filled(
  before: Shard,
  shard: Shard,
  patterns: [Journey],
  starts: [List<Time>],
  count: Int,
  gap: Seconds,
) -> Bool {
  every section: u32 {
    every second: Second {
      if shard.owns(second) {
        Int(shard.holds(section, second))
          == Int(before.holds(section, second))
            + holders_by_pattern(patterns, starts, count, gap, section, second)
      }
    }
  }
}

spec fn are_new_trains(
  added: Map<Text, Journey>,
  known: Map<Text, Journey>,
  patterns: [Journey],
  repeats: [Repeat],
  gap: Seconds,
) -> Bool {
  (every repeat in repeats {
    added.get(repeat.name) is some(journey) and repeat.makes(journey, patterns)
  })
    and (every name, journey in added {
      not known.has(name)
        and any repeat in repeats { repeat.name == name and repeat.makes(journey, patterns) }
    })
    and every section: u32 {
      every second: Second {
        holders(added, gap, section, second)
          == holders_among(repeats, patterns, gap, section, second)
      }
    }
}

proof fn a_delay_moves_the_reservations(later: [Stay], stays: [Stay], delay: Time, gap: Seconds) {
  require journey.is_delayed(later, stays, delay)
  claim every section: u32 {
    every second: Second {
      reserves(later, gap, section, second) == reserves(stays, gap, section, second - delay)
    }
  }
}

proof fn one_more_start(
  patterns: [Journey],
  before: [List<Time>],
  after: [List<Time>],
  count: Int,
  repeat: Repeat,
  gap: Seconds,
) {
  require before.size == patterns.size, repeat.pattern < before.size, 0 <= count <= before.size
  require after == before.with_item_at(repeat.pattern, before[repeat.pattern] + [repeat.start])
  claim every section: u32 {
    every second: Second {
      holders_by_pattern(patterns, after, count, gap, section, second)
        == holders_by_pattern(patterns, before, count, gap, section, second)
          + Int(repeat.pattern < count and repeat.reserves(patterns, gap, section, second))
    }
  }

  if count > 0 {
    one_more_start(patterns, before, after, count - 1, repeat, gap)
  }
}

// The span is what stay `at` reserves and no earlier one does.
proof fn one_more_stay(stays: [Stay], at: Int, span: Span, starts: [Time], gap: Seconds) {
  require 0 <= at < stays.size, span.start >= stays[at].enters, span.end == stays[at].leaves + gap
  require every time in stays[at].enters..span.end {
    reserves(stays[..at], gap, stays[at].section, time) == (time < span.start)
  }

  claim every section: u32 {
    every second: Second {
      holders_along(stays[..at + 1], starts, gap, section, second)
        == holders_along(stays[..at], starts, gap, section, second)
          + if section == stays[at].section { span.repeats_at(starts, second) } else { 0 }
    }
  }

  if starts.size > 0 {
    one_more_stay(stays, at, span, starts[..starts.size - 1], gap)
  }
}
