// Which seconds of each track section are reserved.
//
// Time is cut into slices of 64 seconds. A flat hash table with linear probing has a slot for each
// section and slice in which anything is reserved, and the slot has a bit for each second.
import ./moments { Moments, width }

const initial_slots = 64

// A slice's number has to fit in half of a key.
pub type Second = Int where 0 <= it < 1 << 37

// The seconds from start up to, but not including, end.
pub data Span { start: Second, end: Second } where start < end

// A slot with no moments is empty, whatever its key is.
type Slot { key: u64 = 0, reserved: Moments = 0 }

// The number of slots is a power of two, and at least half are empty, so a probe soon ends.
pub type Occupancy { slots: List<Slot>, used: Size } where slots.size > 0

pub fn Occupancy.new() -> Occupancy {
  Occupancy { slots: List.filled(initial_slots, Slot {}), used: 0 }
}

pub fn Occupancy.is_free(self, section: u32, span: Span) -> Bool {
  for slice in span.first_slice()..=span.last_slice() {
    if @reserved_in(section, slice) & span.moments_in(slice) != 0 { return false }
  }

  true
}

// Checks 64 starting times at once. Moment i of the result is set if the section is free for
// `length` seconds from `first + i`. Nothing is reserved before time 0.
pub fn Occupancy.free_starts(self, section: u32, first: Int, length: Int) -> Moments {
  require first > -width, length > 0

  span = Span { start: max(first, 0), end: first + width - 1 + length }
  var free = moments.all
  for slice in span.first_slice()..=span.last_slice() {
    offset = slice * width - first
    for (start, end) in moments.runs(@reserved_in(section, slice)) {
      free &= ~moments.between(offset + start - length + 1, offset + end)
    }

    if free == 0 { break }
  }

  free
}

pub fn Occupancy.reserve(edit self, section: u32, span: Span) {
  for slice in span.first_slice()..=span.last_slice() {
    key = key_of(section, slice)
    edit slot = @slots[find_slot(@slots, key)]
    if slot.reserved == 0 { @used += 1 }
    slot = Slot { key, reserved: slot.reserved | span.moments_in(slice) }
    if @used > @slots.size / 2 { @grow() }
  }
}

// Frees the span's seconds. Some may be free already.
pub fn Occupancy.release(edit self, section: u32, span: Span) {
  for slice in span.first_slice()..=span.last_slice() {
    at = find_slot(@slots, key_of(section, slice))
    if @slots[at].reserved == 0 { continue }
    @slots[at].reserved &= ~span.moments_in(slice)
    if @slots[at].reserved == 0 {
      @used -= 1
      close_hole(edit @slots, at)
    }
  }
}

inline fn Occupancy.reserved_in(self, section: u32, slice: Int) -> Moments {
  @slots[find_slot(@slots, key_of(section, slice))].reserved
}

fn Occupancy.grow(edit self) {
  var larger = List.filled(2 * @slots.size, Slot {})
  for slot in @slots {
    if slot.reserved != 0 { larger[find_slot(larger, slot.key)] = slot }
  }

  @slots = larger
}

// A probe stops at an empty slot, so this moves back each later key whose probe passed over the one
// that was just emptied. That leaves no tombstones to slow the table after many cancellations.
fn close_hole(edit slots: [Slot], emptied: Size) {
  require emptied < slots.size

  mask = slots.size - 1
  var hole = emptied, at = (emptied + 1) & mask
  while slots[at].reserved != 0 {
    probe_length = (at - home_slot(slots, slots[at].key)) & mask
    if probe_length >= (at - hole) & mask {
      slots.swap(hole, at)
      hole = at
    }

    at = (at + 1) & mask
  }
}

// Returns the slot that holds the key, or else the empty one where it belongs.
inline fn find_slot(slots: [Slot], key: u64) -> Size {
  require slots.size > 0

  var at = home_slot(slots, key)
  while slots[at].reserved != 0 and slots[at].key != key { at = (at + 1) & (slots.size - 1) }
  at
}

// The factor is 2^64 over the golden ratio, and both halves of the product are used.
inline fn home_slot(slots: [Slot], key: u64) -> Size {
  require slots.size > 0

  factor = u64(0x9e37_79b9_7f4a_7c15)
  Int(((key *% factor) ^ key.mul_high(factor)) & u64(slots.size - 1))
}

inline fn key_of(section: u32, slice: Int) -> u64 { (u64(section) << 32) | u64(u32(slice)) }

inline fn Span.first_slice(self) -> Int { @start / width }
inline fn Span.last_slice(self) -> Int { (@end - 1) / width }

inline fn Span.moments_in(self, slice: Int) -> Moments {
  moments.between(@start - slice * width, @end - slice * width)
}
