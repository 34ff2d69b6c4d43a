fn has_moment(set: Window, i: Int) -> Bool { 0 <= i < width and (set[i / 64] >> (i % 64)) & 1 == 1 }

test "a range is cut to the window" {
  start = each(-300, 0, 1, 63, 64, 200, 255, 256)
  end = each(-1, 0, 64, 65, 128, 255, 256, 1 << 40)
  range = between(start, end)
  expect every i in 0..width { has_moment(range, i) == (start <= i < end) }
}

test "a window can be cut from anywhere in a longer set" (words: [u64; 8], first: u8) {
  cut = cut_from(words, first / 64, first % 64)
  for i in 0..width {
    at = i + first
    expect has_moment(cut, i) == ((words[at / 64] >> (at % 64)) & 1 == 1)
  }
}

test "sets are combined second by second" (one: Window, other: Window) {
  expect is_empty(one) == (one == empty)
  for i in 0..width {
    expect has_moment(either(one, other), i) == (has_moment(one, i) or has_moment(other, i))
    expect has_moment(both(one, other), i) == (has_moment(one, i) and has_moment(other, i))
    expect has_moment(without(one, other), i) == (has_moment(one, i) and not has_moment(other, i))
  }
}

// Long runs matter most, and random words have few.
fn of_runs(runs: [(u8, u8)]) -> Window {
  var set = empty
  for (start, length) in runs.first_items(3) {
    set = either(set, between(start, Int(start) + length))
  }

  set
}

test "a seed spreads from word to word" (seed: u8, other_seed: u8, runs: List<(u8, u8)>) {
  seeds = of_runs([(seed, 1), (other_seed, 1)])
  open = each(of_runs(runs), without(full, of_runs(runs)))
  reached = spread(seeds, open)
  for i in 0..width {
    expect has_moment(reached, i)
      == (has_moment(open, i) and (has_moment(seeds, i) or has_moment(reached, i - 1)))
  }
}

test "a delay loses no moment" (set: Window, seconds: u8) {
  (now, next) = delayed(set, seconds)
  for i in 0..width {
    expect has_moment(now, i) == has_moment(set, i - seconds)
      and has_moment(next, i) == has_moment(set, width + i - seconds)
  }
}

test "the first and last moments are found" (runs: List<(u8, u8)>, limit: u8) {
  set = of_runs(runs)
  members = List.filled_by(width, i => i).filter(i => has_moment(set, i))
  expect first(set) == members.min() and has_last(set) == has_moment(set, width - 1)
  expect last_up_to(set, limit) == members.filter(i => i <= limit).max()
}
