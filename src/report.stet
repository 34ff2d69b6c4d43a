// How paths are printed.
import ./clock
import ./layout { Layout }
import ./request
import ./timetable { Stay }

// Returns a summary, and then a line for each section.
pub fn path(track: Layout, train: Str, stays: [Stay]) -> Text {
  require stays.size > 0

  (start, arrival) = (stays[0].enters, stays[stays.size - 1].leaves)
  total_wait = stays.sum(stay => request.wait_in(track, stay))
  waits = if total_wait == 0 { "no waits" } else { "waits {total_wait} s" }
  var text = "{train}: starts {clock.format(start)}, arrives {clock.format(arrival)}, {waits}"
  for stay in stays {
    text.add("\n  {times_of(stay)}  {track.sections[stay.section].name}")
    wait = request.wait_in(track, stay)
    if wait > 0 { text.add("  waits {wait} s") }
  }

  text
}

pub fn times_of(stay: Stay) -> Text { "{clock.format(stay.enters)}-{clock.format(stay.leaves)}" }
