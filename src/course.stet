// The ways that a train may go to make a request's visits in order.
//
// The track is laid out once for each stage of the journey. Stage 2k is visit k, and stage 2k + 1
// is the run from there to the next visit. So a search needn't count visits, and a place that the
// train passes out of turn is just part of a run. A stage only has the places that are on the way.
import ./clock { Stop }
import ./layout { Layout }
import ./request { Visit }
import ./routes { Network, Node, Place }

data Spot { stage: Int, place: Place }

pub type Course {
  track: read Layout,
  visits: [Visit],
  spots: List<Spot> = [],  // by node
  nodes: Map<Spot, Node> = Map(),
  pub readonly first_nodes: List<Node> = [],
  pub readonly last_nodes: List<Node> = [],  // in the order that their platforms were listed
}

// Even on an empty line, no route leads to this visit by way of all those before it.
pub data Unreachable { visit: Size }

pub fn Course.new(track: Layout, visits: [Visit]) -> Course {
  var course = Course { track, visits }, platforms = places_of(track, visits[0])
  course.first_nodes = platforms.map(place => course.add(Spot { stage: 0, place }))
  course.last_nodes = course.first_nodes
  for k in 1..visits.size {
    is_onward = onward_from(track, platforms)
    platforms = places_of(track, visits[k]).filter(place => is_onward[place])
    if platforms.is_empty() { fail Unreachable { visit: k } }
    course.last_nodes = platforms.map(place => course.add(Spot { stage: 2 * k, place }))
    course.add_run(2 * k - 1, is_onward, platforms)
  }

  course
}

fn places_of(track: Layout, visit: Visit) -> List<Place> {
  visit.sections.flat_map(section => routes.places_of(track, section))
}

// For each place, whether a train can come to it after leaving one of the platforms.
fn onward_from(track: Layout, platforms: [Place]) -> List<Bool> {
  var is_onward = List.filled(routes.place_count(track), false), stack = copy platforms
  while stack.pop() is some(place) {
    routes.each_next(track, place, next => {
      if not replace(edit is_onward[next], true) { stack.push(next) }
    })
  }

  is_onward
}

// Adds those of the onward places that lead to one of the platforms.
fn Course.add_run(edit self, stage: Int, take is_onward: List<Bool>, platforms: [Place]) {
  var stack = copy platforms
  while stack.pop() is some(place) {
    routes.each_previous(@track, place, previous => {
      if replace(edit is_onward[previous], false) {
        _ = @add(Spot { stage, place: previous })
        stack.push(previous)
      }
    })
  }
}

fn Course.add(edit self, spot: Spot) -> Node {
  node = Node(@spots.size)
  @spots.push(spot)
  @nodes[spot] = node
  node
}

// A train goes on from a visit or a run into that run or the next visit. A place's visit is listed
// before its run, so that a search favors the visit.
pub Course is Network {
  fn node_count(self) -> Size { @spots.size }
  fn place_of(self, node: Node) -> Place { @spots[node].place }

  fn stop_in(self, node: Node) -> Stop {
    stage = @spots[node].stage
    if stage % 2 == 0 { @visits[stage / 2].stop } else { 0 }
  }

  fn each_after(self, node: Node, visit: fn(Node)) {
    run = @spots[node].stage | 1
    routes.each_next(@track, @spots[node].place, place => @each_node_at(place, run, visit))
  }

  fn each_before(self, node: Node, visit: fn(Node)) {
    run = (@spots[node].stage - 1) | 1
    routes.each_previous(@track, @spots[node].place, place => @each_node_at(place, run - 1, visit))
  }
}

// Visits the place's nodes in the given stage and the one after it.
inline fn Course.each_node_at(self, place: Place, first_stage: Int, visit: fn(Node)) {
  for stage in first_stage..first_stage + 2 {
    if @nodes.get(Spot { stage, place }) is some(node) { visit(node) }
  }
}
