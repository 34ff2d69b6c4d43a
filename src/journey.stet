// A train's stays, packed into about a byte each. Trains that run alike can share those bytes.
part proofs/journey

import leb128
import ./clock { Time }
import ./layout { Layout, SectionId }

pub data Stay { section: SectionId, enters: Time, leaves: Time } where enters < leaves

// The sections that a train passes through, in order.
pub type Stays = List<Stay>

// Each stay is in a section of the track, and lasts at least the running time that it has now.
pub spec fn respects_current_running_times(track: Layout, stays: [Stay]) -> Bool {
  every stay in stays {
    stay.section < track.sections.size
      and stay.leaves - stay.enters >= track.sections[stay.section].running_time
  }
}

// The same, by the shortest running time that each section has ever had. That stays true of a train
// when a section is retimed.
pub spec fn respects_shortest_running_times(track: Layout, stays: [Stay]) -> Bool {
  every stay in stays {
    stay.section < track.sections.size
      and stay.leaves - stay.enters >= track.sections[stay.section].shortest_time
  }
}

// A stay that goes straight on into the section with the next id is one byte, which is its length.
// Any other is this byte, and then its section, its start from the last stay's end, and its length.
const spelled_out: u8 = 0

// `start` is the first second of any stay, and `end` is when the last is over. `path` has the stays
// that were packed, for claims to speak of, and takes no memory.
pub type Journey {
  pub readonly start: Time,
  pub readonly end: Time,
  packed: Frozen<List<u8>>,
  pub readonly path: ProofOnly<Stays>,
}
  claim @packed.value == packing(@path, @start, @path.size)
  claim every stay in @path { @start <= stay.enters and stay.leaves <= @end }
  claim @path.size == 0 or any stay in @path { stay.enters == @start }

// Each of the later stays is the earlier one, put off by the delay.
pub spec fn is_delayed(later: [Stay], earlier: [Stay], delay: Int) -> Bool {
  later.size == earlier.size and every i in 0..later.size {
    later[i].section == earlier[i].section
      and later[i].enters == earlier[i].enters + delay
      and later[i].leaves == earlier[i].leaves + delay
  }
}

pub fn Journey.of(stays: [Stay]) -> Journey {
  claim result.path == stays

  var start = clock.last_time, end: Time = 0
  for done, stay in stays {
    invariant if done == 0 {
      start == clock.last_time
    } else {
      any first in stays { first.enters == start }
    }

    (start, end) = (min(start, stay.enters), max(end, stay.leaves))
  }

  var packed = List<u8>(), next_section = 0, time = start
  packed.reserve_exact(stays.size + 16)
  for done, stay in stays {
    invariant packed == packing(stays, start, done)
    invariant next_section == section_before(stays, done) + 1
    invariant time == time_before(stays, start, done)

    length = stay.leaves - stay.enters
    if stay.section == next_section and stay.enters == time and length < 256 {
      packed.push(u8(length))
    } else {
      packed.push(spelled_out)
      leb128.put(edit packed, stay.section)
      leb128.put_zigzag(edit packed, Int(stay.enters) - time)
      leb128.put(edit packed, length)
    }

    prove packed == packing(stays, start, done) + packed_stay(stay, next_section - 1, time)
    (next_section, time) = (Int(stay.section) + 1, stay.leaves)
  }

  Journey { start, end, packed: Frozen.of(packed), path: proof_only(stays) }
}

// The same journey at another time, unless it would run past the end of the clock.
pub fn Journey.starting_at(self, start: Time) -> Journey? {
  claim (result is none) == (Time.of(Int(start) + @end - @start) is none)
  claim if result is some(moved) {
    moved.start == start and is_delayed(moved.path, @path, Int(start) - @start)
  }

  end = try Time.of(Int(start) + @end - @start)
  spec path = delayed(@path, Int(start) - @start)
  proof a_delay_keeps_the_packing(path, start, @path, @start, @path.size)
  Journey { start, end, packed: @packed, path: proof_only(path) }
}

// Reads a journey's stays in order. `done` counts those that it has read.
pub type Unpacker {
  packed: [u8],
  at: Int = 0,
  section: Int = -1,
  time: Time,
  pub readonly done: Size = 0,
  pub readonly path: ProofOnly<Stays>,
  start: ProofOnly<Time>,
}
  claim @done <= @path.size and @packed == packing(@path, @start, @path.size)
  claim @at == packing(@path, @start, @done).size
  claim @section == section_before(@path, @done) and @time == time_before(@path, @start, @done)

pub inline fn Journey.unpack(self) -> Unpacker {
  claim result.path == @path and result.done == 0

  Unpacker { packed: @packed.value, time: @start, path: @path, start: proof_only(@start) }
}

pub Unpacker is Iterator {
  inline fn next(edit self) -> Stay? {
    claim @path == old @path and result == @path.get(old @done)
    claim @done == old @done + Int(result is not none)

    proof where_a_stay_is_packed(@path, @start, @done, @path.size)
    if @at >= @packed.size { return none }

    spec stay = @path[@done]
    var length = u32(@packed[@at]), at = @at + 1, section = @section + 1, enters = @time
    if length == spelled_out {
      (section, enters, length, at) = read_spelled_out(@packed, at, enters, proof_only(stay))
    }

    (@at, @section, @time, @done) = (at, section, enters + length, @done + 1)
    Stay { section: SectionId(section), enters, leaves: @time }
  }
}

// Returns the stay's section, start and length, and where the next stay is.
fn read_spelled_out(
  packed: [u8],
  start: Int,
  last_end: Time,
  stay: ProofOnly<Stay>,
) -> (Int, Time, u32, Int) {
  proved require appears_at(packed, spelling(stay, last_end), start)
  claim result.0 == stay.section and result.1 == stay.enters
  claim result.2 == stay.leaves - stay.enters
  claim result.3 == start + spelling(stay, last_end).size

  spec pause = leb128.zigzag(Int(stay.enters) - last_end)
  var at = start
  section = read_number(packed, edit at, proof_only(stay.section))
  enters = leb128.from_zigzag(read_number(packed, edit at, proof_only(pause))) + last_end
  length = read_number(packed, edit at, proof_only(stay.leaves - stay.enters))
  (Int(section), Time(enters), u32(length), at)
}

inline fn read_number(packed: [u8], edit at: Int, written: ProofOnly<u64>) -> u64 {
  proved require appears_at(packed, leb128.encoding(Int(written)), at)
  claim result == written and at == old at + leb128.encoding(Int(written)).size

  leb128.read(packed, edit at) else panic("Journey.of wrote a number here")
}

pub fn Journey.stays(self) -> Stays {
  claim result == @path

  var stays = Stays()
  stays.reserve(@packed.value.size)
  for stay in @unpack() { stays.push(stay) }

  stays
}

// Whether the two trains are ever in one section less than the gap apart. The stays of each have to
// be in order.
pub fn Journey.comes_within(self, gap: Int, other: Journey) -> Bool {
  others = other.stays()
  var first = 0
  for own in @stays() {
    while first < others.size and others[first].leaves + gap <= own.enters { first += 1 }
    for near in others[first..] {
      if near.enters >= own.leaves + gap { break }
      if near.section == own.section { return true }
    }
  }

  false
}
