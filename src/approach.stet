// The track that leads to one destination, laid out in the order that a search goes over it.
import ./layout { Layout, SectionId }
import ./routes { Place, unreachable }

// A position in Approach.steps.
pub type StepId = u32

const no_step: StepId = u32.max_value()

// A place from which the destination can be reached.
pub data Step {
  place: Place,
  running_time: u32,
  to_go: Size,  // the least time from entering it to leaving the destination
  may_wait: Bool,
  leads_on: Bool,  // whether a quickest route goes from here to the very next step

  // It has one way in and one way out, and the time that a train leaves it follows from the next
  // step's. So a search needn't keep any record of it.
  is_passed_through: Bool = false,

  // Its links end where the next step's begin.
  first_exit: u32,
  first_entry: u32,
}

// A step comes after all those that lead to it, unless they're on a loop. The last step is only
// there to end the links of the one before it.
pub type Approach {
  pub readonly steps: List<Step>,
  exits: List<StepId>,
  entries: List<StepId>,
  step_ids: List<StepId>,  // by place
}

pub spec fn has_running_times(steps: [Step], track: Layout) -> Bool {
  every step in steps {
    track.sections.get(routes.section_of(step.place))?.running_time == step.running_time
  }
}

pub fn Approach.new(track: Layout, destination: SectionId) -> Approach {
  claim has_running_times(result.steps, track)

  to_go = routes.times_to(track, destination)
  places = in_running_order(track, destination)
  var step_ids = List.filled(routes.place_count(track), no_step)
  for id, place in places { step_ids[place] = StepId(id) }

  var steps = List<Step>(), exits = List<StepId>(), entries = List<StepId>()
  steps.reserve_exact(places.size + 1)
  for id, place in places {
    invariant has_running_times(steps, track)

    section = track.sections[routes.section_of(place)]
    var step = Step {
      place,
      running_time: section.running_time,
      to_go: to_go[place],
      may_wait: section.may_wait,
      leads_on: false,
      first_exit: u32(exits.size),
      first_entry: u32(entries.size),
    }

    routes.each_previous(track, place, previous => entries.push(step_ids[previous]))
    routes.each_next(track, place, next => {
      if to_go[next] == unreachable { return }
      if step_ids[next] == id + 1 and to_go[next] == to_go[place] - section.running_time {
        step.leads_on = true
      } else {
        exits.push(step_ids[next])
      }
    })

    steps.push(step)
  }

  steps.push(Step { ..steps[0], first_exit: u32(exits.size), first_entry: u32(entries.size) })
  for id in 1..places.size - 1 {
    (before, step, after) = (steps[id - 1], steps[id], steps[id + 1])
    steps[id].is_passed_through = routes.section_of(step.place) != destination
      and before.leads_on
      and step.leads_on
      and not step.may_wait
      and not after.may_wait
      and after.first_exit == step.first_exit
      and after.first_entry == step.first_entry + 1
      and steps[id + 2].first_entry == after.first_entry + 1
  }

  Approach { steps, exits, entries, step_ids }
}

// A depth-first search back from the destination, which lists a place once it has finished with it.
fn in_running_order(track: Layout, destination: SectionId) -> List<Place> {
  var order = List<Place>(), is_seen = List.filled(routes.place_count(track), false)
  var stack = routes.places_of(track, destination).map(place => (place, false))
  while stack.pop() is some((place, is_finished)) {
    if is_finished {
      order.push(place)
    } else if not is_seen[place] {
      is_seen[place] = true
      stack.push((place, true))
      routes.each_previous(track, place, previous => stack.push((previous, false)))
    }
  }

  order
}

// Visits the steps of the section's places, up before down.
pub inline fn Approach.each_step_of(self, section: SectionId, visit: fn(StepId)) {
  for place in 2 * Int(section)..2 * Int(section) + 2 {
    if @step_ids[place] != no_step { visit(@step_ids[place]) }
  }
}

// Leaves out the next step, if this one leads on to it.
pub inline fn Approach.other_exits(self, id: Int) -> [StepId] {
  @exits[@steps[id].first_exit..@steps[id + 1].first_exit]
}

// In the order that the track was laid.
pub inline fn Approach.entries_of(self, id: Int) -> [StepId] {
  @entries[@steps[id].first_entry..@steps[id + 1].first_entry]
}

// How much later a train arrives for taking this link, than if it took a quickest route.
pub inline fn Approach.detour(self, from: Int, to: Int) -> Int {
  @steps[to].to_go - (@steps[from].to_go - @steps[from].running_time)
}
