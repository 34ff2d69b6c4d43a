// Where an extra train can go on an empty line, and how long that takes.
//
// A train has to stop to turn back, so it can only change its heading where it may wait. A section
// where it may not is two places, one for each heading. One where it may is a single place.
import ./clock { Stop }
import ./layout { Heading, Layout, Link, SectionId }

// Twice the section's id, plus 1 for the second of its places.
pub type Place = u32

pub const unreachable = Int.max_value()

pub fn place_count(track: Layout) -> Size { 2 * track.sections.size }

pub inline fn section_of(place: Place) -> SectionId { place / 2 }

pub fn places_of(track: Layout, section: SectionId) -> List<Place> {
  if track.sections[section].may_wait { [2 * section] } else { [2 * section, 2 * section + 1] }
}

pub inline fn running_time(track: Layout, place: Place) -> Int {
  track.sections[section_of(place)].running_time
}

pub inline fn each_next(track: Layout, place: Place, visit: fn(Place)) {
  each_neighbor(track, place, track.sections[section_of(place)].exits, visit)
}

pub inline fn each_previous(track: Layout, place: Place, visit: fn(Place)) {
  each_neighbor(track, place, track.sections[section_of(place)].entries, visit)
}

// How many links into the second place's section were laid before the one from the first place.
pub fn entry_number(track: Layout, from: Place, to: Place) -> Int {
  track.sections[section_of(to)].entries.find_where(link => {
    place_at(track, link.section, link.heading) == from
      and place_at(track, section_of(to), link.heading) == to
  }) else panic("track leads from one place to the other")
}

inline fn each_neighbor(track: Layout, place: Place, links: [Link], visit: fn(Place)) {
  for link in links {
    if place_at(track, section_of(place), link.heading) == place {
      visit(place_at(track, link.section, link.heading))
    }
  }
}

inline fn place_at(track: Layout, section: SectionId, heading: Heading) -> Place {
  2 * section + if heading == :down and not track.sections[section].may_wait { 1 } else { 0 }
}

// A position in a Network.
pub type Node = u32

// The ways that a train may go. Each node is a stay in some place, and may include a stop.
pub trait Network {
  node_count(self) -> Size
  place_of(self, node: Node) -> Place
  stop_in(self, node: Node) -> Stop
  each_after(self, node: Node, visit: fn(Node))
  each_before(self, node: Node, visit: fn(Node))
}

// The whole track, with a node for each place.
pub Layout is Network {
  inline fn node_count(self) -> Size { place_count(self) }
  inline fn place_of(self, node: Node) -> Place { node }
  inline fn stop_in(self, _node: Node) -> Stop { 0 }
  inline fn each_after(self, node: Node, visit: fn(Node)) { each_next(self, node, visit) }
  inline fn each_before(self, node: Node, visit: fn(Node)) { each_previous(self, node, visit) }
}

// For each place, the least time from entering it to leaving the destination.
pub fn times_to(track: Layout, destination: SectionId) -> List<Int> {
  least_times(track, track, places_of(track, destination), is_backward: true)
}

// For each place, the least time from entering the origin to leaving that place.
pub fn times_from(track: Layout, origin: SectionId) -> List<Int> {
  least_times(track, track, places_of(track, origin), is_backward: false)
}

// The least time between each node and any of the sources, including the time in both. This is
// Dijkstra's algorithm. The cost of a step depends only on the node that it reaches, so the first
// time that's found for a node is its least.
pub fn least_times(
  track: Layout,
  network: any Network,
  sources: [Node],
  is_backward: Bool,
) -> List<Int> {
  var times = List.filled(network.node_count(), unreachable), queue = Heap<(Int, Node)>()
  for node in sources { reach(track, network, node, 0, edit times, edit queue) }
  while queue.pop(is_sooner) is some((time, node)) {
    if is_backward {
      network.each_before(node, next => reach(track, network, next, time, edit times, edit queue))
    } else {
      network.each_after(node, next => reach(track, network, next, time, edit times, edit queue))
    }
  }

  times
}

inline fn reach(
  track: Layout,
  network: any Network,
  node: Node,
  time: Int,
  edit times: List<Int>,
  edit queue: Heap<(Int, Node)>,
) {
  if times[node] != unreachable { return }
  times[node] = time + running_time(track, network.place_of(node)) + network.stop_in(node)
  queue.push((times[node], node), is_sooner)
}

fn is_sooner(one: (Int, Node), other: (Int, Node)) -> Bool { one.0 < other.0 }
