// Passes over the rounds of a search for which the line ahead is blocked.
//
// A skip takes it that the train could have been anywhere behind the blockage. That only adds
// choices, so the best path among them is the true best if the train can really run it. If it
// can't, the search starts again and skips less.
part of search

// A skip ends this many rounds before its blockage does, which is time for other trains to rule out
// most of what it took for granted. The margin grows each time that the search starts again.
const first_margin = 2
const margin_growth = 4

// Fewer rounds than this aren't worth skipping, or stopping after to look for a blockage.
const few_rounds = 4

// A look for a blockage goes over all of the search's steps and distant offers, while a round may
// touch only a few. To keep the looks cheap beside the rounds, the first is put off by a round for
// every so many steps, and each later one by a round for every so many offers. These are rough
// ratios, and no answer rests on them.
const steps_per_round = 16
const offers_per_round = 64

// A search may have to start again because its train must get under way before track closes behind
// it, which only a round that isn't skipped can show. So the first look is also put off by a round
// for this much margin. That adds nothing to a first try, and grows with each new one.
const margin_per_round = 8

// One search's skips. `patience` is the least number of rounds from one look to the next.
type Skips { margin: Int, patience: Int, next_look: Int, has_skipped: Bool = false }

inline fn Skips.new(step_count: Size, margin: Int) -> Skips {
  patience = few_rounds + step_count / steps_per_round
  Skips { margin, patience, next_look: patience + margin / margin_per_round }
}

// Looks are made less and less often, until one saves as many rounds as the search waited for it.
inline fn Skips.plan_next_look(edit self, round: Int, rounds_saved: Int, distant_offers: Size) {
  @patience = if rounds_saved >= @patience { few_rounds } else { 2 * @patience }
  @next_look = round + @patience + distant_offers / offers_per_round
}

// Looks for a blockage from the start of the round on, and returns the round to go on from. Returns
// none if the line is blocked until after the deadline.
inline fn Search.skip_any_blockage(
  edit self,
  trip: Trip,
  trains: Timetable,
  ready: Time,
  deadline: Time,
  round: i32,
  edit skips: Skips,
) -> i32? {
  var resumed = round
  if @blockage_ahead(trip, trains, ready, deadline, round, skips.margin) is some(found) {
    if found.until > deadline - (ready + trip.least_time()) { return none }
    (resumed, skips.has_skipped) = (i32(found.until / width - skips.margin), true)
    @skip_to(trip.way, found, resumed)
  }

  skips.plan_next_look(resumed, resumed - round, @distant.size)
  resumed
}

// A blockage that's worth skipping, from the start of the round on.
fn Search.blockage_ahead(
  self,
  trip: Trip,
  trains: Timetable,
  ready: Time,
  deadline: Time,
  round: Int,
  margin: Int,
) -> Blockage? {
  (now, undelayed) = (round * width, ready + trip.least_time())
  var sources = trip.starts.map(step => {
    Reach { step, moment: max(now, trip.way.steps[step].to_go + ready - undelayed) }
  })

  for entries in @calendar {
    for entry in entries {
      sources.push(Reach { step: entry.step, moment: entry.round * width })
    }
  }

  for entry in @distant.unordered() {
    sources.push(Reach { step: entry.step, moment: entry.round * width })
  }

  least = (margin + few_rounds) * width
  blockage.find(trip.way, trains, sources, now, deadline - undelayed, undelayed, least)
}

// Goes on from the round, as if the train could have been anywhere behind the blockage until then.
simd fn Search.skip_to(edit self, way: Approach, found: Blockage, round: i32) {
  for edit entries in @calendar { entries.retain(entry => entry.round >= round) }
  @distant.retain(entry => entry.round >= round, is_due_sooner)

  now = Int(round) * width
  for reach in found.behind {
    id = reach.step
    if way.steps[id].is_passed_through { continue }
    @history.fill(id, i32(reach.moment / width), round - 1)
    if way.steps[id].may_wait { @defer(round, id, window.between(0, 1)) }
    for next in way.other_exits(id) {
      (first, end) = (reach.moment + way.detour(id, next), now + way.detour(id, next))
      for due in max(first / width, round)..end.ceil_div(width) {
        @defer(due, next, window.between(first - due * width, end - due * width))
      }
    }
  }
}

// The path that's being traced rests on something that a skip took for granted, and that the train
// may not be able to do.
data ImpossiblePath {}

// Each stay is tested as it's traced, even if a loop is then cut with it. The rules for ties might
// have led elsewhere without that stay.
inline fn Trace.check_stay(self, trains: Timetable, section: SectionId, enters: Int) {
  if enters < @ready { fail ImpossiblePath {} }
  if not @arrival.has_skipped { return }
  untested = Stay { section, enters: Time(enters), leaves: @untested_until }
  if not trains.has_room(untested) { fail ImpossiblePath {} }
}

// Cutting a loop at the step takes the history's word that its visits could have been made before.
// A train that stands here could be at any earlier stage, unless that needs a stop.
inline fn Trace.check_cut(self) {
  if @arrival.has_skipped and @trip.way.steps[@step].stop > 0 { fail ImpossiblePath {} }
}
