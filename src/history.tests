import random

test "rounds that were filled in count as reached, and join those on either side" {
  var history = History.new()
  history.restart(1)
  _ = history.add(0, 0, window.between(100, width))
  history.fill(0, 1, 50)
  _ = history.add(0, 51, window.between(0, 10))
  expect history.last_up_to(0, 30 * width) == 30 * width
  expect history.run_start(0, 51 * width + 9) == 100
}

// With so few shapes, rounds are often equal, and get joined.
test "it agrees with a set of moments" (seed: u32) {
  var rng = random.new(seed), history = History.new(), model = Set<Int>()
  history.restart(1)
  for round in i32(0)..40 {
    if rng.chance(0.1) { continue }
    (start, end) = if rng.chance(0.6) {
      (0, width)
    } else if rng.chance(0.7) {
      (100, width)
    } else {
      (0, 70)
    }

    expect history.add(0, round, window.between(start, end)) == window.between(start, end)
    expect history.add(0, round, window.between(start, start + 1)) == window.empty
    expect history.first_in(0, round) == Int(round) * width + start
    for i in start..end { model.add(Int(round) * width + i) }
  }

  var moment = 41 * width
  while moment >= 0 {
    var last = moment, start = moment + 1
    while last >= 0 and not model.has(last) { last -= 1 }
    while model.has(start - 1) { start -= 1 }
    history.forget_after(0, moment)
    expect (history.last_up_to(0, moment) else -1) == last
    expect history.run_start(0, moment) == start
    moment -= rng.below(500)
  }
}

test "a long wait takes no more memory than a short one" {
  var history = History.new()
  history.restart(1)
  for round in i32(0)..1000 { _ = history.add(0, round, window.full) }
  expect history.records.size < 2 * short_search
  expect history.run_start(0, 999 * width) == 0
}
