import ./approach { Approach }

// Single track through five sections of 10 seconds, where trains may wait in 0 and 3. One-way track
// leads on from 3 to 5.
fn branch() -> Layout {
  var track = Layout.new()
  for i in 0..6 { track.add_section("{i}", 10, may_wait: i == 0 or i == 3) }
  for i in u32(1)..5 {
    track.add_link(i - 1, i, :down)
    track.add_link(i, i - 1, :up)
  }

  track.add_link(3, 5, :down)
  track
}

fn visits_to(sections: [u32]) -> List<Visit> {
  sections.map(section => Visit { sections: [section] })
}

fn least_time(visits: [Visit]) -> Int? {
  track = branch()
  course = Course.new(track, visits)
  times = routes.least_times(track, course, course.first_nodes, is_backward: false)
  course.last_nodes.map(node => times[node]).min()
}

test "a course makes the visits in order, and turns back only where a train may wait" {
  expect least_time(visits_to([0, 3, 1])) == 60
  expect least_time(visits_to([0, 2, 1])) == 60
  expect least_time(visits_to([1, 0, 1])) == 30
}

test "a stop takes its time just once, however often the train passes" {
  var visits = visits_to([0, 3, 0, 5])
  visits[1].stop = 1000
  expect least_time(visits) == 1110
}

test "the first visit that can't be reached by way of those before it is named" {
  expect least_time(visits_to([5, 3, 0])) fails Unreachable { visit: 1 }
  expect least_time(visits_to([0, 5, 3, 0])) fails Unreachable { visit: 2 }

  // A train that starts in 4 may head up, but one that has come from 3 can't turn back there.
  expect least_time(visits_to([4, 3])) == 20
  expect least_time(visits_to([3, 4, 3])) fails Unreachable { visit: 2 }
}

test "a run leaves out the track that's not on the way" {
  (track, visits) = (branch(), visits_to([0, 3]))
  course = Course.new(track, visits)
  expect course.spots.all(spot => routes.section_of(spot.passage) <= 3)
}

fn has_to_come_back(track: Layout, sections: [u32]) -> Bool {
  visits = visits_to(sections)
  course = Course.new(track, visits)
  way = Approach.over(track, course, course.last_nodes)
  way.has_to_come_back(way.steps_at(course.first_nodes))
}

test "a train has to come back only if no route avoids it, however slow" {
  var track = branch()
  expect not has_to_come_back(track, [0, 3, 5])
  expect has_to_come_back(track, [1, 3, 0])

  track.add_section("long way", 1000, may_wait: false)
  track.add_link(3, 6, :up)
  track.add_link(6, 0, :up)
  expect not has_to_come_back(track, [1, 3, 0])
  expect has_to_come_back(track, [0, 3, 0])
}
