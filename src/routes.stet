// Where an extra train can go on an empty line, and how long that takes.
//
// A train has to stop to turn back, so it can only change its heading where it may wait. A route
// is therefore made of passages. A section without `wait` has a passage for each heading, and a
// section with it has just one.
import ./clock { Stop }
import ./layout { Heading, Layout, Link, SectionId }

// Twice the section's id, plus 1 for the second of its passages.
pub type Passage = u32

pub const unreachable = Int.max_value()

pub fn passage_count(track: Layout) -> Size { 2 * track.sections.size }

pub inline fn section_of(passage: Passage) -> SectionId { passage / 2 }

pub fn passages_of(track: Layout, section: SectionId) -> List<Passage> {
  if track.sections[section].may_wait { [2 * section] } else { [2 * section, 2 * section + 1] }
}

// Visits both of the numbers that are kept for the section, whether or not it has a second passage.
pub inline fn each_possible_passage(section: SectionId, visit: fn(Passage)) {
  for second in SectionId(0)..2 { visit(2 * section + second) }
}

pub inline fn running_time(track: Layout, passage: Passage) -> Int {
  track.sections[section_of(passage)].running_time
}

pub inline fn each_next(track: Layout, passage: Passage, visit: fn(Passage)) {
  each_neighbor(track, passage, track.sections[section_of(passage)].exits, visit)
}

pub inline fn each_previous(track: Layout, passage: Passage, visit: fn(Passage)) {
  each_neighbor(track, passage, track.sections[section_of(passage)].entries, visit)
}

// How many links into the second passage's section were laid before the one from the first passage.
pub fn entry_number(track: Layout, from: Passage, to: Passage) -> Int {
  track.sections[section_of(to)].entries.find_where(link => {
    passage_at(track, link.section, link.heading) == from
      and passage_at(track, section_of(to), link.heading) == to
  }) else panic("track leads from one passage to the other")
}

inline fn each_neighbor(track: Layout, passage: Passage, links: [Link], visit: fn(Passage)) {
  for link in links {
    if passage_at(track, section_of(passage), link.heading) == passage {
      visit(passage_at(track, link.section, link.heading))
    }
  }
}

inline fn passage_at(track: Layout, section: SectionId, heading: Heading) -> Passage {
  2 * section + if heading == :down and not track.sections[section].may_wait { 1 } else { 0 }
}

// A position in a Network.
pub type Node = u32

// The ways that a train may go. Each node is a stay in some passage, and may include a stop.
pub trait Network {
  node_count(self) -> Size
  passage_of(self, node: Node) -> Passage
  stop_in(self, node: Node) -> Stop
  each_after(self, node: Node, visit: fn(Node))
  each_before(self, node: Node, visit: fn(Node))
}

// The whole track, with a node for each passage.
pub Layout is Network {
  inline fn node_count(self) -> Size { passage_count(self) }
  inline fn passage_of(self, node: Node) -> Passage { node }
  inline fn stop_in(self, _node: Node) -> Stop { 0 }
  inline fn each_after(self, node: Node, visit: fn(Node)) { each_next(self, node, visit) }
  inline fn each_before(self, node: Node, visit: fn(Node)) { each_previous(self, node, visit) }
}

// For each passage, the least time from entering the origin to leaving that passage.
pub fn times_from(track: Layout, origin: SectionId) -> List<Int> {
  least_times(track, track, passages_of(track, origin), is_backward: false)
}

// The least time between each node and any of the sources, including the time in both. This is
// Dijkstra's algorithm. The cost of a step depends only on the node that it reaches, so the first
// time that's found for a node is its least.
pub fn least_times(
  track: Layout,
  network: any Network,
  sources: [Node],
  is_backward: Bool,
) -> List<Int> {
  var times = List.filled(network.node_count(), unreachable), queue = Heap<(Int, Node)>()
  for node in sources { reach(track, network, node, 0, edit times, edit queue) }
  while queue.pop(is_sooner) is some((time, node)) {
    if is_backward {
      network.each_before(node, next => reach(track, network, next, time, edit times, edit queue))
    } else {
      network.each_after(node, next => reach(track, network, next, time, edit times, edit queue))
    }
  }

  times
}

inline fn reach(
  track: Layout,
  network: any Network,
  node: Node,
  time: Int,
  edit times: List<Int>,
  edit queue: Heap<(Int, Node)>,
) {
  if times[node] != unreachable { return }
  times[node] = time + running_time(track, network.passage_of(node)) + network.stop_in(node)
  queue.push((times[node], node), is_sooner)
}

fn is_sooner(one: (Int, Node), other: (Int, Node)) -> Bool { one.0 < other.0 }
