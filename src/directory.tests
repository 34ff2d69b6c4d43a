import random

// The keys collide, the slots grow, and some probes wrap around their end.
test "it agrees with a map, and leaves no key behind" (seed: u32, size: u8) {
  var rng = random.new(seed), ids = Directory.new(), model = Map<(u32, u32), MaskId>()
  for id in u32(1)..=size {
    (section, slice) = (u32(rng.below(20)), u32(rng.below(60)))
    ids.put(section, slice, id)
    model[(section, slice)] = id
  }

  for (section, slice) in model.keys() {
    ids.remove(section, slice)
    model.swap_remove((section, slice))
    expect ids.get(section, slice) == 0
    expect model.all((key, id) => ids.get(key.0, key.1) == id)
  }

  ids.remove(0, 0)
  expect ids.used == 0 and ids.slots.all(slot => slot.key == 0)
}
