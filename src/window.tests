fn has(set: Window, i: Int) -> Bool { 0 <= i < width and (set[i / 64] >> (i % 64)) & 1 == 1 }

test "a range is cut to the window" {
  start = each(-300, 0, 1, 63, 64, 200, 255, 256)
  end = each(-1, 0, 64, 65, 128, 255, 256, 1 << 40)
  range = between(start, end)
  expect every i in 0..width { has(range, i) == (start <= i < end) }
}

test "a window can be cut from anywhere in a longer set" (words: [u64; 8], first: u8) {
  cut = cut_from(words, first / 64, first % 64)
  for i in 0..width {
    at = i + first
    expect has(cut, i) == ((words[at / 64] >> (at % 64)) & 1 == 1)
  }
}

test "sets are combined second by second" (one: Window, other: Window) {
  expect is_empty(one) == (one == empty)
  for i in 0..width {
    expect has(either(one, other), i) == (has(one, i) or has(other, i))
    expect has(both(one, other), i) == (has(one, i) and has(other, i))
    expect has(without(one, other), i) == (has(one, i) and not has(other, i))
  }
}
