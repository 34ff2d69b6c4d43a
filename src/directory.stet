// A flat hash table with linear probing, which gives the id of the mask for a section and a slice.
// Eight sections in a row share a slot, since a train that needs one of them usually needs the
// next.

pub const group_size = 8
const initial_slots = 16

// 0 stands for no mask.
pub type MaskId = u32

// A slot is empty if its key is 0.
type Slot { key: u64 = 0, masks: [MaskId; group_size] = [0; group_size] }

// The number of slots is a power of two, and at least half are empty, so a probe soon ends.
pub type Directory { slots: List<Slot>, pub readonly used: Size = 0 }

pub fn Directory.new() -> Directory { Directory { slots: List.filled(initial_slots, Slot {}) } }

pub inline fn Directory.get(self, section: u32, slice: u32) -> MaskId {
  @slots[find_slot(@slots, key_of(section, slice))].masks[section % group_size]
}

// Starts to load the slot that `get` will look in first.
pub inline fn Directory.prefetch(self, section: u32, slice: u32) {
  @slots.prefetch(home_slot(@slots.size, key_of(section, slice)))
}

pub fn Directory.put(edit self, section: u32, slice: u32, id: MaskId) {
  key = key_of(section, slice)
  at = find_slot(@slots, key)
  if @slots[at].key == 0 { @used += 1 }
  @slots[at].key = key
  @slots[at].masks[section % group_size] = id
  if @used > @slots.size / 2 { @slots = doubled(@slots) }
}

pub fn Directory.remove(edit self, section: u32, slice: u32) {
  at = find_slot(@slots, key_of(section, slice))
  if @slots[at].key == 0 { return }
  @slots[at].masks[section % group_size] = 0
  if @slots[at].masks.all(other => other == 0) {
    @slots[at].key = 0
    @used -= 1
    close_hole(edit @slots, at)
  }
}

fn doubled(slots: [Slot]) -> List<Slot> {
  var larger = List.filled(2 * slots.size, Slot {})
  for slot in slots {
    if slot.key != 0 { larger[find_slot(larger, slot.key)] = slot }
  }

  larger
}

// A probe stops at an empty slot, so this moves back each later key whose probe passed over the one
// that was just emptied. That leaves no tombstones to slow the table after many cancellations.
fn close_hole(edit slots: [Slot], emptied: Size) {
  require emptied < slots.size

  size = slots.size
  var hole = emptied, at = wrapped(emptied + 1, size)
  while slots[at].key != 0 {
    probe_length = wrapped(at - home_slot(size, slots[at].key), size)
    if probe_length >= wrapped(at - hole, size) {
      slots.swap(hole, at)
      hole = at
    }

    at = wrapped(at + 1, size)
  }
}

// Returns the slot that holds the key, or else the empty one where it belongs.
inline fn find_slot(slots: [Slot], key: u64) -> Size {
  require slots.size > 0

  var at = home_slot(slots.size, key)
  while slots[at].key != key and slots[at].key != 0 { at = wrapped(at + 1, slots.size) }
  at
}

// The slots form a ring.
inline fn wrapped(position: Int, size: Size) -> Size {
  require size > 0

  position & (size - 1)
}

// The factor is 2^64 over the golden ratio, which spreads a run of keys evenly. The top bits of the
// product choose the slot.
inline fn home_slot(size: Size, key: u64) -> Size {
  Size((key *% 0x9e37_79b9_7f4a_7c15).mul_high(u64(size)))
}

// No key is 0.
inline fn key_of(section: u32, slice: u32) -> u64 {
  (u64(slice) << 32) | u64(section / group_size + 1)
}
