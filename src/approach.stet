// The track that leads to one destination, laid out in the order that a search goes over it.
import ./clock { Seconds, Stop }
import ./layout { Layout, SectionId }
import ./routes { Network, Node, Passage, unreachable }

// A position in Approach.steps.
pub type StepId = u32

const no_step: StepId = u32.max_value()

// A node from which the destination can be reached.
pub data Step {
  passage: Passage,
  running_time: Seconds,
  stop: Stop,
  to_go: Size,  // the least time from entering it to leaving the destination
  may_wait: Bool,
  is_slowed: Bool,
  leads_on: Bool,  // whether a quickest route goes from here to the very next step

  // It isn't slowed, it has one way in and one way out, and the time that a train leaves it follows
  // from the next step's. So a search needn't keep any record of it.
  is_passed_through: Bool = false,

  // Its links end where the next step's begin.
  first_exit: u32,
  first_entry: u32,
}

pub inline fn Step.least_stay(self) -> Int { Int(@running_time) + @stop }

// A step comes after all those that lead to it, unless they're on a loop. The last step is only
// there to end the links of the one before it.
pub type Approach {
  pub readonly steps: List<Step>,
  pub readonly nodes: List<Node>,   // by step
  pub readonly ends: List<StepId>,  // the destination's steps, in order of preference
  exits: List<StepId>,
  entries: List<StepId>,
  step_ids: List<StepId>,  // by node
}

pub spec fn has_running_times(steps: [Step], track: Layout) -> Bool {
  every step in steps {
    track.sections.get(routes.section_of(step.passage)) is some(section)
      and step.running_time == section.running_time
      and step.is_slowed == section.is_slowed()
      and not (step.is_slowed and step.is_passed_through)
  }
}

pub fn Approach.new(track: Layout, destination: SectionId) -> Approach {
  claim has_running_times(result.steps, track)

  Approach.over(track, track, routes.passages_of(track, destination))
}

// The train arrives when it leaves any of the last nodes.
pub fn Approach.over(track: Layout, network: any Network, last_nodes: [Node]) -> Approach {
  claim has_running_times(result.steps, track)

  to_go = routes.least_times(track, network, last_nodes, is_backward: true)
  nodes = in_running_order(network, last_nodes)
  var step_ids = List.filled(network.node_count(), no_step)
  for id, node in nodes { step_ids[node] = StepId(id) }

  var steps = List<Step>(), exits = List<StepId>(), entries = List<StepId>()
  steps.reserve_exact(nodes.size + 1)
  for id, node in nodes {
    invariant has_running_times(steps, track)

    passage = network.passage_of(node)
    section = track.sections[routes.section_of(passage)]
    var step = Step {
      passage,
      running_time: section.running_time,
      stop: network.stop_in(node),
      to_go: to_go[node],
      may_wait: section.may_wait,
      is_slowed: section.is_slowed(),
      leads_on: false,
      first_exit: u32(exits.size),
      first_entry: u32(entries.size),
    }

    network.each_before(node, previous => entries.push(step_ids[previous]))
    network.each_after(node, next => {
      if to_go[next] == unreachable { return }
      if step_ids[next] == id + 1 and to_go[next] == to_go[node] - step.least_stay() {
        step.leads_on = true
      } else {
        exits.push(step_ids[next])
      }
    })

    steps.push(step)
  }

  steps.push(Step { ..steps[0], first_exit: u32(exits.size), first_entry: u32(entries.size) })
  for id in 1..nodes.size - 1 {
    (before, step, after) = (steps[id - 1], steps[id], steps[id + 1])
    steps[id].is_passed_through = before.leads_on
      and step.leads_on
      and not step.may_wait
      and not step.is_slowed
      and not after.may_wait
      and after.first_exit == step.first_exit
      and after.first_entry == step.first_entry + 1
      and steps[id + 2].first_entry == after.first_entry + 1
  }

  Approach { steps, nodes, ends: last_nodes.map(node => step_ids[node]), exits, entries, step_ids }
}

// A depth-first search back from the destination, which lists a node once it has finished with it.
fn in_running_order(network: any Network, last_nodes: [Node]) -> List<Node> {
  var order = List<Node>(), is_seen = List.filled(network.node_count(), false)
  var stack = last_nodes.map(node => (node, false))
  while stack.pop() is some((node, is_finished)) {
    if is_finished {
      order.push(node)
    } else if not is_seen[node] {
      is_seen[node] = true
      stack.push((node, true))
      network.each_before(node, previous => stack.push((previous, false)))
    }
  }

  order
}

// Leaves out any node that doesn't lead to the destination.
pub fn Approach.steps_at(self, nodes: [Node]) -> List<StepId> {
  nodes.filter_map(node => if @step_ids[node] == no_step { none } else { @step_ids[node] })
}

// Visits the steps of the section's passages, in an approach that's over the whole track.
pub inline fn Approach.each_step_of(self, section: SectionId, visit: fn(StepId)) {
  routes.each_possible_passage(section, passage => {
    if @step_ids[passage] != no_step { visit(@step_ids[passage]) }
  })
}

// Leaves out the next step, if this one leads on to it.
pub inline fn Approach.other_exits(self, id: Int) -> [StepId] {
  @exits[@steps[id].first_exit..@steps[id + 1].first_exit]
}

// In the order that the track was laid.
pub inline fn Approach.entries_of(self, id: Int) -> [StepId] {
  @entries[@steps[id].first_entry..@steps[id + 1].first_entry]
}

// How much later a train arrives for taking this link, than if it took a quickest route.
pub inline fn Approach.detour(self, from: Int, to: Int) -> Int {
  @steps[to].to_go - (@steps[from].to_go - @steps[from].least_stay())
}

pub inline fn Approach.each_exit(self, id: StepId, visit: fn(StepId)) {
  if @steps[id].leads_on { visit(id + 1) }
  for next in @other_exits(id) { visit(next) }
}

// Whether there's a section that every route from the starts comes to twice.
pub fn Approach.has_to_come_back(self, starts: [StepId]) -> Bool {
  // Any such section is on a quickest route twice.
  var id = starts.min_by(start => @steps[start].to_go) else return false
  var seen = Set<SectionId>()
  loop {
    section = routes.section_of(@steps[id].passage)
    if seen.has(section) and not @has_route_through_once(starts, section) { return true }
    if @ends.has(id) { return false }
    seen.add(section)
    from = id
    @each_exit(from, next => if @detour(from, next) == 0 { id = next })
  }
}

// Whether any route has at most one stay in the section.
fn Approach.has_route_through_once(self, starts: [StepId], section: SectionId) -> Bool {
  var is_seen = List.filled(@steps.size, [false; 2]), stack = starts.map(id => (id, 0))
  while stack.pop() is some((id, stays_before)) {
    stays = stays_before + Int(routes.section_of(@steps[id].passage) == section)
    if stays > 1 or replace(edit is_seen[id][stays], true) { continue }
    if @ends.has(id) { return true }
    @each_exit(id, next => stack.push((next, stays)))
  }

  false
}
