test "a range is cut to the word" {
  expect between(1, 4) == 0b1110
  expect between(-100, 2) == 0b11
  expect between(63, 1000) == 1 << 63
  expect between(0, 64) == all
  expect between(4, 4) == 0 and between(5, 2) == 0 and between(64, 70) == 0
}

test "a seed spreads until a closed moment" {
  expect spread(0b0000_0010, 0b1110_1111) == 0b0000_1110
  expect spread(0b0001_0000, 0b1110_1111) == 0
  expect spread(1, all) == all
}
