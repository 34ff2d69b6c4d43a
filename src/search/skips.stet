// Passes over the rounds of a search for which the line ahead is blocked.
//
// While the line ahead is blocked, the search skips rounds, and takes it that the train could have
// been anywhere behind the blockage. That only adds choices, so the best path among them is the
// true best if the train can really run it. If it can't, the search starts again and skips less.
part of search

// A skip ends this many rounds before its blockage does, which is time for other trains to rule out
// most of what it took for granted. The margin grows each time that the search starts again.
const first_margin = 2
const margin_growth = 4

// Fewer rounds than this aren't worth skipping, or stopping after to look for a blockage.
const few_rounds = 4

// A blockage that's worth skipping, from the start of the round on.
fn Search.blockage_ahead(
  self,
  trip: Trip,
  trains: Timetable,
  ready: Time,
  deadline: Time,
  round: Int,
  margin: Int,
) -> Blockage? {
  (now, undelayed) = (round * width, ready + trip.least_time())
  var sources = trip.starts.map(step => {
    Reach { step, moment: max(now, trip.way.steps[step].to_go + ready - undelayed) }
  })

  for entries in @calendar {
    for entry in entries {
      sources.push(Reach { step: entry.step, moment: entry.round * width })
    }
  }

  for entry in @distant.unordered() {
    sources.push(Reach { step: entry.step, moment: entry.round * width })
  }

  least = (margin + few_rounds) * width
  blockage.find(trip.way, trains, sources, now, deadline - undelayed, undelayed, least)
}

// Goes on from the round, as if the train could have been anywhere behind the blockage until then.
simd fn Search.skip_to(edit self, way: Approach, found: Blockage, round: i32) {
  for edit entries in @calendar { entries.retain(entry => entry.round >= round) }
  @distant.retain(entry => entry.round >= round, is_due_sooner)

  now = Int(round) * width
  for reach in found.behind {
    id = reach.step
    if way.steps[id].is_passed_through { continue }
    @history.fill(id, i32(reach.moment / width), round - 1)
    if way.steps[id].may_wait { @defer(round, id, window.between(0, 1)) }
    for next in way.other_exits(id) {
      (first, end) = (reach.moment + way.detour(id, next), now + way.detour(id, next))
      for due in max(first / width, round)..end.ceil_div(width) {
        @defer(due, next, window.between(first - due * width, end - due * width))
      }
    }
  }
}
