// A flat hash table with linear probing, which gives the id of the mask for a section and a slice.
// Eight sections in a row share a slot, since a train that needs one of them usually needs the
// next.

part proofs/directory

pub const group_size = 8
const initial_slots = 16

// 0 stands for no mask.
pub type MaskId = u32

// A slot is empty if its key is 0.
type Slot { key: u64 = 0, masks: [MaskId; group_size] = [0; group_size] }

pub type Directory { slots: List<Slot>, pub readonly used: Size = 0 }
  claim @slots.size > 0 and is_power_of_two(@slots.size)
  claim is_tidy(@slots) and is_findable(@slots)
  // At least half of the slots are empty, so a probe soon ends.
  claim @used == used_in(@slots) and 2 * @used <= @slots.size

// The id that's stored for the section and slice, in whichever slot that is.
pub spec fn Directory.id(self, section: u32, slice: u32) -> MaskId {
  opaque
  id_in(@slots, key_of(section, slice), section % group_size)
}

pub fn Directory.new() -> Directory {
  claim every section: u32 {
    every slice: u32 { result.id(section, slice) == 0 }
  }

  Directory { slots: List.filled(initial_slots, Slot {}) }
}

pub inline fn Directory.get(self, section: u32, slice: u32) -> MaskId {
  claim result == @id(section, slice)

  @slots[find_slot(@slots, key_of(section, slice))].masks[section % group_size]
}

// Starts to load the slot that `get` will look in first.
pub inline fn Directory.prefetch(self, section: u32, slice: u32) {
  @slots.prefetch(home_slot(@slots.size, key_of(section, slice)))
}

pub fn Directory.put(edit self, section: u32, slice: u32, id: MaskId) {
  claim every other: u32 {
    every other_slice: u32 {
      @id(other, other_slice)
        == if other == section and other_slice == slice {
          id
        } else {
          (old self).id(other, other_slice)
        }
    }
  }

  spec before = @slots
  key = key_of(section, slice)
  at = find_slot(@slots, key)
  if @slots[at].key == 0 { @used += 1 }
  @slots[at].key = key
  @slots[at].masks[section % group_size] = id
  proof filling_a_slot(before, @slots, at)
  if @used > @slots.size / 2 { @slots = doubled(@slots) }
}

pub fn Directory.remove(edit self, section: u32, slice: u32) {
  claim every other: u32 {
    every other_slice: u32 {
      @id(other, other_slice)
        == if other == section and other_slice == slice {
          0
        } else {
          (old self).id(other, other_slice)
        }
    }
  }

  spec before = @slots
  at = find_slot(@slots, key_of(section, slice))
  if @slots[at].key == 0 { return }
  @slots[at].masks[section % group_size] = 0
  proof filling_a_slot(before, @slots, at)
  if @slots[at].masks.all(other => other == 0) {
    @slots[at].key = 0
    @used -= 1
    close_hole(edit @slots, at)
  }
}

fn doubled(slots: [Slot]) -> List<Slot> {
  proved require is_power_of_two(slots.size) and is_tidy(slots)
  claim result.size == 2 * slots.size and is_power_of_two(result.size)
  claim is_tidy(result) and is_findable(result) and has_same_ids(result, slots)
  claim used_in(result) == used_in(slots)

  var larger = List.filled(2 * slots.size, Slot {})
  for done, slot in slots {
    // The larger list is a working table at every step, so it can be probed.
    invariant larger.size == 2 * slots.size and is_tidy(larger) and is_findable(larger)
    invariant every moved in larger { moved.key == 0 or slots[..done].has(moved) }

    if slot.key == 0 { continue }
    at = find_slot(larger, slot.key)
    larger[at] = slot
  }

  larger
}

// A probe stops at an empty slot, so this moves back each later key whose probe passed over the one
// that was just emptied. That leaves no tombstones to slow the table after many cancellations.
fn close_hole(edit slots: [Slot], emptied: Size) {
  require emptied < slots.size
  proved require is_power_of_two(slots.size) and slots[emptied].key == 0
  proved require is_tidy(slots) and is_findable_past(slots, emptied)
  claim is_tidy(slots) and is_findable(slots) and has_same_ids(slots, old slots)
  claim used_in(slots) == used_in(old slots)

  size = slots.size
  var hole = emptied, at = wrapped(emptied + 1, size)
  while slots[at].key != 0 {
    invariant hole < size and at < size and slots[hole].key == 0
    invariant is_tidy(slots) and is_findable_past(slots, hole)

    // The keys that were left in place don't need the hole.
    invariant every i in 0..size {
      if i != hole and is_passed(i, hole, at) {
        not is_passed(hole, home_of(size, slots[i].key), i)
      }
    }

    probe_length = wrapped(at - home_slot(size, slots[at].key), size)
    if probe_length >= wrapped(at - hole, size) {
      spec before = slots
      slots.swap(hole, at)
      proof moving_a_key(before, slots, hole, at)
      hole = at
    }

    at = wrapped(at + 1, size)
  }
}

// Returns the slot that holds the key, or else the empty one where it belongs.
inline fn find_slot(slots: [Slot], key: u64) -> Size {
  require slots.size > 0
  proved require is_power_of_two(slots.size) and is_findable(slots)
  claim is_slot_for(slots, key, result)

  var at = home_slot(slots.size, key)
  while slots[at].key != key and slots[at].key != 0 {
    invariant every i in 0..slots.size {
      if is_passed(i, home_of(slots.size, key), at) { slots[i].key != key and slots[i].key != 0 }
    }

    at = wrapped(at + 1, slots.size)
  }

  at
}

// The slots form a ring.
inline fn wrapped(position: Int, size: Size) -> Size {
  require size > 0
  claim if is_power_of_two(size) and -size <= position <= size {
    result == if position < 0 { position + size } else if position == size { 0 } else { position }
  } by bits

  position & (size - 1)
}

// The factor is 2^64 over the golden ratio, which spreads a run of keys evenly. The top bits of the
// product choose the slot.
inline fn home_slot(size: Size, key: u64) -> Size {
  claim size == 0 or result < size

  Size((key *% 0x9e37_79b9_7f4a_7c15).mul_high(u64(size)))
}

inline fn key_of(section: u32, slice: u32) -> u64 {
  claim result == Int(slice) * (1 << 32) + section / group_size + 1

  (u64(slice) << 32) | u64(section / group_size + 1)
}
