// Turns a booking's calls into a journey.
import ./clock { Time }
import ./journey { Journey, Stay, Stays }
import ./layout { Layout, SectionId }
import ./statement
import ./timetable

// Returns the journey of a train that starts at time 0. If the calls have any mistake it returns
// none, and leaves the planner to explain it.
pub fn journey_of(track: Layout, text: [u8]) -> Journey? {
  claim if result is some(pattern) {
    timetable.is_pattern(pattern) and journey.respects_current_running_times(track, pattern.path)
  }

  var stays = Stays(), rest = text.cut('#').0.trim_start(), enters: Time = 0
  stays.reserve(rest.size / 8)
  while not rest.is_empty() {
    invariant if stays.last() is some(last) {
      enters == last.leaves and stays[0].enters == 0
    } else {
      enters == 0
    }

    invariant journey.respects_current_running_times(track, stays)
    invariant every i in 1..stays.size { stays[i - 1].leaves == stays[i].enters }

    section = if stays.last() is some(last) {
      try next_section(track, last.section, rest)
    } else {
      track.find(try statement.cut_word(rest).0.cut('+').0.utf8()) catch _ { return none }
    }

    rest = rest[track.sections[section].name.size..]
    var dwell: u32 = 0
    if rest.starts_with("+") {
      (word, after) = statement.cut_word(rest)
      dwell = try u32.of(try word[1..].parse_digits(10))
      rest = after
    }

    leaves = try Time.of(Int(enters) + track.sections[section].running_time + dwell)
    stays.push(Stay { section, enters, leaves })
    (enters, rest) = (leaves, rest.trim_start())
  }

  if stays.is_empty() { none } else { Journey.of(stays) }
}

// Only a section that the track leads to can come next, so there's no need to look the name up.
inline fn next_section(track: Layout, from: SectionId, text: [u8]) -> SectionId? {
  for link in track.sections[from].exits {
    after = text.strip_prefix(track.sections[link.section].name) else continue
    if after.is_empty() or after[0] == '+' or statement.whitespace.has(after[0]) {
      return link.section
    }
  }

  none
}
