import ./journey { Journey, Stay }
import ./layout { Layout }

// Two routes lead from 0 to 3, through 1 or 2, and each section takes 10 seconds. Returns the
// sections behind the blockage and when it ends, if they're closed from time 0 until the given
// times.
fn blockage_of(closed_until: [u32]) -> (List<u32>, Int)? {
  var track = Layout.new(), trains = Timetable.new(1)
  for i, end in closed_until {
    track.add_section("{i}", 10, may_wait: true)
    if end > 0 {
      trains.add("works {i}", Journey.of([Stay { section: u32(i), enters: 0, leaves: end - 1 }]))
    }
  }

  for (from, to) in [(u32(0), u32(1)), (0, 2), (1, 3), (2, 3)] { track.add_link(from, to, :down) }
  way = Approach.new(track, 3)
  sources = way.steps_at([0]).map(step => Reach { step, moment: 0 })
  found = try find(way, trains, sources, now: 0, last_moment: 1_000_000, undelayed: 30, least: 1000)
  (
    found.behind.map(reach => routes.section_of(way.steps[reach.step].passage)).sorted(),
    found.until,
  )
}

test "a blockage covers every route, and ends when the first of them opens" {
  expect blockage_of([0, 0, 0, 0]) is none
  expect blockage_of([0, 90_000, 0, 0]) is none
  expect blockage_of([0, 90_000, 900, 0]) is none
  expect blockage_of([0, 90_000, 5010, 0]) is some(([0], until)) and 4000 < until <= 5000
}

test "of two blockages, the one that ends last is taken" {
  expect blockage_of([0, 90_000, 5010, 40_020]) is some(([0, 2], until))
    and 39_000 < until <= 40_000
  expect blockage_of([40_000, 0, 0, 5020]) is some(([], until)) and 39_000 < until <= 40_000
}
