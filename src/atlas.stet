// Keeps the routes to and from the sections that requests have named, since later ones name them
// again. It's only good until the layout changes.
import parallel
import ./approach { Approach, has_running_times }
import ./layout { Layout, SectionId }
import ./request { Ends }
import ./routes

// When its tables cover this many passages in all, it starts afresh. That's about 25 MB.
const max_passages = 1 << 20

pub type Atlas { approaches: Map<SectionId, Approach>, from_origins: Map<SectionId, List<Int>> }

pub spec fn Atlas.suits(self, track: Layout) -> Bool {
  every _, way in @approaches { has_running_times(way.steps, track) }
}

pub fn Atlas.new() -> Atlas { Atlas { approaches: Map(), from_origins: Map() } }

// How many requests it can be prepared for at once, if they all name different sections.
pub fn capacity(track: Layout) -> Size {
  max(max_passages / max(2 * routes.passage_count(track), 1), 1)
}

pub fn Atlas.prepare(edit self, track: Layout, requests: [Ends]) {
  proved require @suits(track)
  claim @suits(track)

  if @approaches.size + @from_origins.size > 2 * capacity(track) { self = Atlas.new() }

  var destinations = List<SectionId>(), origins = List<SectionId>()
  for request in requests {
    if not @approaches.has(request.to) { destinations.push_unique(request.to) }
    if not @from_origins.has(request.from) { origins.push_unique(request.from) }
  }

  for i, approach in take parallel.map(destinations, to => Approach.new(track, to)) {
    @approaches[destinations[i]] = approach
  }

  for i, times in take parallel.map(origins, from => routes.times_from(track, from)) {
    @from_origins[origins[i]] = times
  }
}

pub fn Atlas.approach(self, request: Ends) -> read Approach {
  @approaches.get(request.to) else panic("the atlas was prepared for this request")
}

// For each passage, the least time from entering the request's origin to leaving that passage.
pub fn Atlas.from_origin(self, request: Ends) -> [Int] {
  @from_origins.get(request.from) else panic("the atlas was prepared for this request")
}
