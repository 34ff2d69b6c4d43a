// Finds the earliest arrival for an extra train, trying 256 arrival times at once.
//
// A train that can't wait just anywhere may need to reach a section later than it could, so the
// search has to know every second at which the train can be at each step, and not just the first.
// It keeps those seconds as bits. As in A*, they're ordered by when the train would arrive if
// nothing else held it up: in a round that starts at time T, bit i of any step means "can leave
// here on course to arrive at T + i". So a step along the quickest route leaves a window's bits
// where they are, while a detour or a wait shifts them up, and maybe into a later round. The first
// bit to reach the destination is the earliest arrival.
part of search

const calendar_size = 16

// The table's bits are loaded at least this many steps ahead of the search.
const lookahead = 8

// For how many steps the table's slots are loaded as a search begins.
const slot_lookahead = 300

// The train leaves the step `delay` seconds after it would have arrived on an empty line. If the
// search has skipped any rounds, that's only the soonest that it might.
data Arrival { step: StepId, undelayed: Int, delay: Int, has_skipped: Bool }

// Moments at which the train can come to a step, in a round that's yet to come.
data Deferred { round: Int, step: StepId, moments: Window }

fn is_due_sooner(one: Deferred, other: Deferred) -> Bool { one.round < other.round }

// Returns the earliest arrival, unless that's after the deadline. `margin` is for its skips.
simd fn Search.run(
  edit self,
  trip: Trip,
  trains: Timetable,
  ready: Time,
  deadline: Time,
  margin: Int,
) -> Arrival? {
  proved require trip.suits(trains)

  (way, first_arrival) = (trip.way, ready + trip.least_time())
  @restart(way.steps.size)
  prefetch_slots(trip, trains, first_arrival)

  var round: i32 = 0, round_start = first_arrival, loaded = 0, lookout = Lookout.new()
  var skips = Skips.new(way.steps.size, margin)
  while round_start <= deadline {
    @first_offer = way.steps.size
    for id in trip.starts {
      @offer(id, window.between(way.steps[id].to_go + ready - round_start, width))
    }

    @offer_deferred(round)
    while @next_offer() is some(id) {
      @follow(way, trains, id, round, round_start, edit loaded, edit lookout)
    }

    if @first_end(way, round) is some((step, delay)) and delay <= deadline - first_arrival {
      return Arrival { step, undelayed: first_arrival, delay, has_skipped: skips.has_skipped }
    }

    round += 1
    if round >= skips.next_look {
      round = try @skip_any_blockage(trip, trains, ready, deadline, round, edit skips)
    }

    round_start = first_arrival + Int(round) * width
  }

  none
}

inline fn Search.restart(edit self, step_count: Size) {
  @history.restart(step_count)
  @offered.grow_to(step_count, window.empty)
  @has_offer.clear()
  @has_offer.grow_to(step_count.ceil_div(64), 0)
  for edit entries in @calendar { entries.clear() }
  @distant.clear()
}

inline fn prefetch_slots(trip: Trip, trains: Timetable, first_arrival: Int) {
  steps = trip.way.steps[..]
  for first_id in trip.starts {
    for id in first_id..min(first_id + slot_lookahead, steps.size) by directory.group_size / 2 {
      step = steps[id]
      trains.occupancy.prefetch_slot(routes.section_of(step.passage), first_arrival - step.to_go)
    }
  }
}

inline fn Search.offer(edit self, id: StepId, moments: Window) {
  if window.is_empty(moments) { return }
  @offered[id] = window.either(@offered[id], moments)
  @has_offer[id / 64] |= u64(1) << (id % 64)
  @first_offer = min(@first_offer, id)
}

// Taking steps in order means that each has had all of its offers, unless the track loops.
inline fn Search.next_offer(edit self) -> Int? {
  for word in @first_offer >> 6..@has_offer.size {
    if @has_offer[word] != 0 {
      @first_offer = 64 * word + @has_offer[word].trailing_zeros()
      return @first_offer
    }
  }

  none
}

// Runs the train from the step along the quickest route, for as long as it finds new moments.
// `loaded` is the first step whose bits haven't been asked for.
inline fn Search.follow(
  edit self,
  way: Approach,
  trains: Timetable,
  first_id: Int,
  round: i32,
  round_start: Size,
  edit loaded: Int,
  edit lookout: Lookout,
) {
  proved require every step in way.steps { clashes.knows_of_quicker_trains(step, trains) }
  proved require lookout.suits(trains.occupancy)
  claim lookout.suits(trains.occupancy)

  steps = way.steps[..]
  var id = first_id, moments = @take_offer(first_id)
  loaded = max(loaded, id)
  loop {
    if loaded < min(id + lookahead, steps.size) {
      for ahead in steps[loaded..].first_items(2 * lookahead) {
        trains.occupancy.prefetch(routes.section_of(ahead.passage), round_start - ahead.to_go)
      }

      loaded += 2 * lookahead
    }

    while steps[id].is_passed_through {
      moments = window.without(moments, clashes.blocked_in(trains, steps[id], round_start))
      id += 1
    }

    step = steps[id]
    blocked = if step.is_slowed {
      clashes.blocked_at_any_second(trains, step, id, round_start, edit lookout)
    } else if step.stop == 0 {
      clashes.blocked_in(trains, step, round_start)
    } else {
      clashes.blocked_from_stopping(trains, step, id, round_start, edit lookout)
    }

    moments = window.without(window.either(moments, @take_offer(id)), blocked)
    if window.is_empty(moments) { return }
    if step.may_wait {
      // A train can wait for one more second just when it could have entered one second later.
      moments = window.spread(moments, window.without(window.full, blocked))
    }

    moments = @history.add(id, round, moments)
    if window.is_empty(moments) { return }
    if step.may_wait and window.has_last(moments) {
      @defer(round + 1, StepId(id), window.between(0, 1))
    }

    for next in way.other_exits(id) { @send(round, next, way.detour(id, next), moments) }
    if not step.leads_on { return }
    id += 1
  }
}

inline fn Search.take_offer(edit self, id: Size) -> Window {
  @has_offer[id >> 6] &= ~(u64(1) << (id & 63))
  replace(edit @offered[id], window.empty)
}

inline fn Search.send(edit self, round: Int, to: StepId, detour: Int, moments: Window) {
  if detour == 0 { return @offer(to, moments) }

  rounds = detour / width
  (sooner, later) = window.delayed(moments, detour % width)
  if rounds == 0 { @offer(to, sooner) } else { @defer(round + rounds, to, sooner) }
  @defer(round + rounds + 1, to, later)
}

inline fn Search.defer(edit self, round: Int, step: StepId, moments: Window) {
  if window.is_empty(moments) { return }
  @calendar[round % calendar_size].push(Deferred { round, step, moments })
}

inline fn Search.offer_deferred(edit self, round: Int) {
  day = round % calendar_size
  for i in 0..@calendar[day].size {
    entry = @calendar[day][i]
    if entry.round == round {
      @offer(entry.step, entry.moments)
    } else {
      @distant.push(entry, is_due_sooner)
    }
  }

  @calendar[day].clear()
  while @distant.peek() is some(due) and due.round == round {
    @offer(due.step, due.moments)
    @distant.pop(is_due_sooner)
  }
}
