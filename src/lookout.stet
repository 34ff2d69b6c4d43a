// Finds the moments at which a stay of any length has no room.
//
// A search asks about the same stay in every round, a little later each time, and the stay may last
// for years. So this remembers how far ahead it has seen that the section is free.
import ./layout { SectionId }
import ./occupancy { Occupancy, Second, Span }
import ./window { Window, width }

// A stay up to this long is quicker to look over again.
const short_stay = 4 * width

// The section has nothing reserved from `start` up to `end`.
data Clearing { section: SectionId, start: Int, end: Int }

// It's only good until the table changes. Each clearing is kept under the search's step.
pub type Lookout { clearings: Map<Int, Clearing> = Map() }

pub spec fn Lookout.suits(self, occupancy: Occupancy) -> Bool {
  every _, seen in @clearings { not occupancy.holds_any(seen.section, seen.start, seen.end) }
}

pub fn Lookout.new() -> Lookout { Lookout {} }

// Moment i of the result is set if the section is reserved in any of the `length` seconds from
// `first + i` on.
pub simd fn Lookout.reserved_within(
  edit self,
  occupancy: Occupancy,
  step: Int,
  section: SectionId,
  first: Int,
  length: Second,
) -> Window {
  require length > 0, first.abs() <= 1 << 60
  proved require @suits(occupancy)
  claim @suits(occupancy)
  claim every i in 0..width {
    window.has(result, i) == occupancy.holds_any(section, first + i, first + i + length)
  }

  if length <= short_stay { return occupancy.reserved_within(section, first, length) }

  // All of the window's stays cover the same middle, and differ only in their ends.
  (start, end) = (first + width, first + length)
  if not @is_free(occupancy, step, section, Span { start, end }) { return window.full }
  window.either(
    occupancy.reserved_within(section, first, width),
    occupancy.reserved_within(section, end - width, width),
  )
}

inline fn Lookout.is_free(
  edit self,
  occupancy: Occupancy,
  step: Int,
  section: SectionId,
  span: Span,
) -> Bool {
  proved require @suits(occupancy)
  claim @suits(occupancy)
  claim result == not occupancy.holds_any(section, span.start, span.end)

  var free_until: Int = span.start
  if @clearings.get(step) is some(seen) and seen.section == section and seen.start <= span.start {
    free_until = max(free_until, seen.end)
  }

  while free_until < span.end {
    invariant not occupancy.holds_any(section, span.start, free_until)

    next = Span { start: free_until, end: min(free_until + width, span.end) }
    if not occupancy.is_free(section, next) { break }
    free_until = next.end
  }

  @clearings[step] = Clearing { section, start: span.start, end: free_until }
  free_until >= span.end
}
