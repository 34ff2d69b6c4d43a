// Why a probe finds every key, however the slots have been filled and emptied.
part of directory

spec fn is_power_of_two(size: Size) -> Bool { size > 0 and size & (size - 1) == 0 }

spec fn used_in(slots: [Slot]) -> Int { slots.count(slot => slot.key != 0) }

spec fn id_in(slots: [Slot], key: u64, lane: Int) -> MaskId {
  at = slots.find_where(slot => slot.key == key) else return 0
  if 0 <= lane < group_size { slots[at].masks[lane] } else { 0 }
}

spec fn has_same_ids(one: [Slot], other: [Slot]) -> Bool {
  every key: u64 {
    every lane in 0..group_size { id_in(one, key, lane) == id_in(other, key, lane) }
  }
}

// No key is in two slots, and an empty slot has no ids.
spec fn is_tidy(slots: [Slot]) -> Bool {
  (every i in 0..slots.size {
    every j in 0..slots.size { i == j or slots[i].key == 0 or slots[i].key != slots[j].key }
  }) and every slot in slots { slot.key != 0 or slot.has_no_ids() }
}

spec fn Slot.has_no_ids(self) -> Bool {
  every lane in 0..group_size { @masks[lane] == 0 }
}

// The proofs hold for any hash.
spec fn home_of(size: Size, key: u64) -> Int {
  opaque

  claim 0 <= result and (size == 0 or result < size)

  home_slot(size, key)
}

// A probe that goes round the ring from `start` passes over the slot before it comes to `end`.
spec fn is_passed(at: Int, start: Int, end: Int) -> Bool {
  if start <= end { start <= at < end } else { at >= start or at < end }
}

// No probe for a stored key passes over an empty slot, except maybe the hole.
spec fn is_findable_past(slots: [Slot], hole: Int) -> Bool {
  every i in 0..slots.size {
    every j in 0..slots.size {
      if slots[i].key != 0 and slots[j].key == 0 and j != hole {
        not is_passed(j, home_of(slots.size, slots[i].key), i)
      }
    }
  }
}

spec fn is_findable(slots: [Slot]) -> Bool { is_findable_past(slots, -1) }

// The slot has the key, or else none does and this is the first empty one on its probe.
spec fn is_slot_for(slots: [Slot], key: u64, at: Int) -> Bool {
  0 <= at < slots.size
    and (slots[at].key == key
      or (slots[at].key == 0 and every i in 0..slots.size {
        slots[i].key != key
          and (slots[i].key != 0 or not is_passed(i, home_of(slots.size, key), at))
      }))
}

proof fn filling_a_slot(before: [Slot], after: [Slot], at: Int) {
  require 0 <= at < before.size,
    after.size == before.size,
    after == before.with_item_at(at, after[at])
  require is_tidy(before), is_findable(before)
  require after[at].key != 0, is_slot_for(before, after[at].key, at)
  claim is_tidy(after) and is_findable(after)
  claim used_in(after) == used_in(before) + Int(before[at].key == 0)
  claim every lane in 0..group_size { id_in(before, after[at].key, lane) == before[at].masks[lane] }
  claim every key: u64 {
    every lane in 0..group_size {
      id_in(after, key, lane)
        == if key == after[at].key { after[at].masks[lane] } else { id_in(before, key, lane) }
    }
  }
}

proof fn moving_a_key(before: [Slot], after: [Slot], hole: Int, at: Int) {
  require 0 <= hole < before.size, 0 <= at < before.size, before[hole].key == 0, before[at].key != 0
  require after == before.with_item_at(hole, before[at]).with_item_at(at, before[hole])
  require is_tidy(before), is_findable_past(before, hole)
  require is_passed(hole, home_of(before.size, before[at].key), at)
  claim is_tidy(after) and is_findable_past(after, at)
  claim used_in(after) == used_in(before)
  claim has_same_ids(after, before)
}
