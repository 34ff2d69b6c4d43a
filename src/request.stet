// A request for an extra train, and the rules that its path has to follow. This shares no code with
// the search, whose answers it checks.
import ./clock { Time }
import ./journey { Stay }
import ./layout { Heading, Layout, SectionId }

// The train may enter `from` at `ready` or later, and has to be through `to` by the deadline.
pub data Request { from: SectionId, to: SectionId, ready: Time, deadline: Time }

// Whether the path is one that the train could run if there were no other trains.
pub fn Request.allows(self, track: Layout, stays: [Stay]) -> Bool {
  // The train never stands where it may not, runs too fast, or is off the line between two stays.
  claim if result {
    every stay in stays {
      track.sections[stay.section].may_wait
        or stay.leaves == stay.enters + track.sections[stay.section].running_time
    }
  }

  claim if result {
    every stay in stays {
      stay.leaves >= stay.enters + track.sections[stay.section].running_time
    }
  }

  claim if result {
    every i in 1..stays.size { stays[i].enters == stays[i - 1].leaves }
  }

  first = stays.first() else return false
  last = stays[stays.size - 1]
  first.section == @from
    and first.enters >= @ready
    and last.section == @to
    and last.leaves <= @deadline
    and stays.all(stay => has_allowed_length(track, stay))
    and every i in 1..stays.size { stays[i].enters == stays[i - 1].leaves }
    and follows_track(track, stays)
}

// How long the train stands in the section. It's negative if the train runs too fast.
pub fn wait_in(track: Layout, stay: Stay) -> Int {
  Int(stay.leaves) - stay.enters - track.sections[stay.section].running_time
}

fn has_allowed_length(track: Layout, stay: Stay) -> Bool {
  wait = wait_in(track, stay)
  wait == 0 or (wait > 0 and track.sections[stay.section].may_wait)
}

// Tracks which headings the train may have. It can change between them only where it may wait.
fn follows_track(track: Layout, stays: [Stay]) -> Bool {
  var may_be_up = true, may_be_down = true
  for i in 1..stays.size {
    (from, to) = (stays[i - 1].section, stays[i].section)
    may_turn = track.sections[from].may_wait
    may_be_up = (may_be_up or may_turn) and track.has_link(from, to, Heading.up)
    may_be_down = (may_be_down or may_turn) and track.has_link(from, to, Heading.down)
    if not may_be_up and not may_be_down { return false }
  }

  true
}
