import ./plain
import ./request { Request, Visit }

test "a path is printed as the plain version prints it" (start: Time, waits: List<u16>) {
  var track = Layout.new(), stays = List<Stay>()
  for size in [1, short_name, short_name + 1, 300] { track.add_section("n".repeat(size), 7, true) }

  var enters = each(start / 2, start % 4000, 99 * 3600 + 3590)
  for i, wait in [u32(each(0, 9_999_999, 10_000_000))] + waits.first_items(50).map(n => u32(n)) {
    stays.push(Stay { section: u32(i % 4), enters, leaves: enters + 7 + wait })
    enters += 7 + wait
  }

  // A stop is all of a stay's standing, or part of it, or too long to be made there.
  visits = [Visit { sections: [0] }]
    + waits.first_items(5).map(n => Visit { sections: [1, 3], stop: u32(n) / u32(1 + n % 2) })
  wanted = Request { visits: visits.first_items(each(1, 6)).list(), ready: 0, deadline: 0 }
  var out = Printout {}
  out.add_path(track, "t", stays, wanted.stops_in(track, stays))
  expect out.bytes().utf8_lossy() == plain.path_text(track, "t", stays, wanted.visits)
}
