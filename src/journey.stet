// A train's stays, packed into about a byte each. Trains that run alike can share those bytes.
import leb128
import ./clock { Time }
import ./layout { SectionId }

pub data Stay { section: SectionId, enters: Time, leaves: Time } where enters < leaves

// The sections that a train passes through, in order.
pub type Stays = List<Stay>

// A stay that goes straight on into the section with the next id is one byte, which is its length.
// Any other is this byte, and then its section, its start from the last stay's end, and its length.
const spelled_out: u8 = 0

// `start` is the first second of any stay, and `end` is when the last is over.
pub type Journey { pub readonly start: Time, pub readonly end: Time, packed: Frozen<List<u8>> }

pub Journey is Equal

pub fn Journey.of(stays: [Stay]) -> Journey {
  var start = clock.last_time, end: Time = 0
  for stay in stays {
    (start, end) = (min(start, stay.enters), max(end, stay.leaves))
  }

  var packed = List<u8>(), next_section = 0, time = start
  packed.reserve_exact(stays.size + 16)
  for stay in stays {
    length = stay.leaves - stay.enters
    if stay.section == next_section and stay.enters == time and length < 256 {
      packed.push(u8(length))
    } else {
      packed.push(spelled_out)
      leb128.put(edit packed, stay.section)
      leb128.put_zigzag(edit packed, Int(stay.enters) - time)
      leb128.put(edit packed, length)
    }

    (next_section, time) = (Int(stay.section) + 1, stay.leaves)
  }

  Journey { start, end, packed: Frozen.of(packed) }
}

// The same journey at another time, unless it would run past the end of the clock.
pub fn Journey.starting_at(self, start: Time) -> Journey? {
  Journey { start, end: try Time.of(Int(start) + @end - @start), packed: @packed }
}

pub inline fn Journey.each_stay<E>(self, visit: fn(Stay) fails E) fails E {
  packed = @packed.value[..]
  var at = 0, section = -1, time = @start
  while at < packed.size {
    var length = u32(packed[at])
    at += 1
    section += 1
    if length == spelled_out {
      (section, time, length, at) = read_spelled_out(packed, at, time)
    }

    visit(Stay { section: SectionId(section), enters: time, leaves: time + length })
    time += length
  }
}

// Returns the stay's section, start and length, and where the next stay is.
fn read_spelled_out(packed: [u8], start: Int, last_end: Time) -> (Int, Time, u32, Int) {
  var at = start
  section = read_number(packed, edit at)
  enters = leb128.from_zigzag(read_number(packed, edit at)) + last_end
  length = read_number(packed, edit at)
  (Int(section), Time(enters), u32(length), at)
}

inline fn read_number(packed: [u8], edit at: Int) -> u64 {
  leb128.read(packed, edit at) else panic("Journey.of wrote a number here")
}

pub fn Journey.stays(self) -> Stays {
  var stays = Stays()
  stays.reserve(@packed.value.size)
  @each_stay(stay => stays.push(stay))
  stays
}

// Whether the two trains are ever in one section less than the gap apart. The stays of each have to
// be in order.
pub fn Journey.comes_within(self, gap: Int, other: Journey) -> Bool {
  others = other.stays()
  var first = 0
  for own in @stays() {
    while first < others.size and others[first].leaves + gap <= own.enters { first += 1 }
    for near in others[first..] {
      if near.enters >= own.leaves + gap { break }
      if near.section == own.section { return true }
    }
  }

  false
}
