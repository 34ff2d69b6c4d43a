// The ways that a train may go to make a request's visits in order.
//
// The track is laid out once for each stage of the journey. Stage 2k is visit k, and stage 2k + 1
// is the run from there to the next visit. So a search needn't count visits, and a place that the
// train passes out of turn is just part of a run. A stage only has the passages that are on the
// way.
import ./clock { Stop }
import ./layout { Layout }
import ./request { Visit }
import ./routes { Network, Node, Passage }

data Spot { stage: Int, passage: Passage }

pub type Course {
  track: read Layout,
  visits: [Visit],
  spots: List<Spot> = [],  // by node
  nodes: Map<Spot, Node> = Map(),
  pub readonly first_nodes: List<Node> = [],
  pub readonly last_nodes: List<Node> = [],  // in the order that their platforms were listed
}

// Even on an empty line, no route leads to this visit by way of all those before it.
pub data Unreachable { visit: Size }

pub fn Course.new(track: Layout, visits: [Visit]) -> Course {
  var course = Course { track, visits }, platforms = passages_of(track, visits[0])
  course.first_nodes = platforms.map(passage => course.add(Spot { stage: 0, passage }))
  course.last_nodes = course.first_nodes
  for k in 1..visits.size {
    is_onward = onward_from(track, platforms)
    platforms = passages_of(track, visits[k]).filter(passage => is_onward[passage])
    if platforms.is_empty() { fail Unreachable { visit: k } }
    course.last_nodes = platforms.map(passage => course.add(Spot { stage: 2 * k, passage }))
    course.add_run(2 * k - 1, is_onward, platforms)
  }

  course
}

fn passages_of(track: Layout, visit: Visit) -> List<Passage> {
  visit.sections.flat_map(section => routes.passages_of(track, section))
}

// For each passage, whether a train can come to it after leaving one of the platforms.
fn onward_from(track: Layout, platforms: [Passage]) -> List<Bool> {
  var is_onward = List.filled(routes.passage_count(track), false), stack = copy platforms
  while stack.pop() is some(passage) {
    routes.each_next(track, passage, next => {
      if not replace(edit is_onward[next], true) { stack.push(next) }
    })
  }

  is_onward
}

// Adds those of the onward passages that lead to one of the platforms.
fn Course.add_run(edit self, stage: Int, take is_onward: List<Bool>, platforms: [Passage]) {
  var stack = copy platforms
  while stack.pop() is some(passage) {
    routes.each_previous(@track, passage, previous => {
      if replace(edit is_onward[previous], false) {
        _ = @add(Spot { stage, passage: previous })
        stack.push(previous)
      }
    })
  }
}

fn Course.add(edit self, spot: Spot) -> Node {
  node = Node(@spots.size)
  @spots.push(spot)
  @nodes[spot] = node
  node
}

// A train goes on from a visit or a run into that run or the next visit. A passage's visit is
// listed before its run, so that a search favors the visit.
pub Course is Network {
  fn node_count(self) -> Size { @spots.size }
  fn passage_of(self, node: Node) -> Passage { @spots[node].passage }

  fn stop_in(self, node: Node) -> Stop {
    stage = @spots[node].stage
    if stage % 2 == 0 { @visits[stage / 2].stop } else { 0 }
  }

  fn each_after(self, node: Node, visit: fn(Node)) {
    run = @spots[node].stage | 1
    routes.each_next(@track, @spots[node].passage, passage => @each_node_at(passage, run, visit))
  }

  fn each_before(self, node: Node, visit: fn(Node)) {
    run = (@spots[node].stage - 1) | 1
    routes.each_previous(
      @track,
      @spots[node].passage,
      passage => @each_node_at(passage, run - 1, visit),
    )
  }
}

// Visits the passage's nodes in the given stage and the one after it.
inline fn Course.each_node_at(self, passage: Passage, first_stage: Int, visit: fn(Node)) {
  for stage in first_stage..first_stage + 2 {
    if @nodes.get(Spot { stage, passage }) is some(node) { visit(node) }
  }
}
