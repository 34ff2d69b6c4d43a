// When a search has found that the train can be at each step. A moment is counted from the start of
// the first round, so it's the delay with which the train would arrive.
import ./window { Window, width }

// A search that goes on for longer than this has its equal rounds joined, to save memory.
const short_search = 16

// What a step reached in each of a series of rounds. `earlier` leads to the step's previous record.
type Record { reached: Window, first_round: i32, last_round: i32, step: u32, earlier: u32 }

// Record 0 ends every step's chain.
pub type History { records: List<Record>, latest: List<u32> }

pub fn History.new() -> History {
  end = Record { reached: window.empty, first_round: -1, last_round: -1, step: 0, earlier: 0 }
  History { records: [end], latest: [] }
}

pub fn History.restart(edit self, step_count: Size) {
  for record in @records[1..] { @latest[record.step] = 0 }
  @records.truncate(1)
  @latest.grow_to(step_count, 0)
}

// Returns the moments that are new. Rounds have to come in order.
pub inline fn History.add(edit self, step: Int, round: i32, reached: Window) -> Window {
  latest = @latest[step]
  if @records[latest].last_round == round {
    fresh = window.without(reached, @records[latest].reached)
    @records[latest].reached = window.either(@records[latest].reached, reached)
    return fresh
  }

  if round > short_search and @join_to_earlier(latest) {
    @records[latest] = Record { ..@records[latest], reached, first_round: round, last_round: round }
  } else {
    @latest[step] = u32(@records.size)
    @records.push(Record {
      reached,
      first_round: round,
      last_round: round,
      step: u32(step),
      earlier: latest,
    })
  }

  reached
}

// Takes the step to have been reached at every moment of those rounds, which come after its others.
pub inline fn History.fill(edit self, step: u32, first_round: i32, last_round: i32) {
  earlier = replace(edit @latest[step], u32(@records.size))
  @records.push(Record { reached: window.full, first_round, last_round, step, earlier })
}

// Returns whether the record before this one has taken over its round.
fn History.join_to_earlier(edit self, at: u32) -> Bool {
  record = @records[at]
  edit earlier = @records[record.earlier]
  if earlier.last_round + 1 != record.first_round or earlier.reached != record.reached {
    return false
  }

  earlier.last_round = record.last_round
  true
}

// The first moment that the step reached in the latest round, which is given.
pub inline fn History.first_in(self, step: Int, round: i32) -> Int? {
  record = @records[@latest[step]]
  if record.last_round != round { return none }
  Int(round) * width + try window.first(record.reached)
}

// Saves later calls from passing over the step's rounds that come after the moment.
pub inline fn History.forget_after(edit self, step: Int, moment: Int) {
  edit latest = @latest[step]
  while Int(@records[latest].first_round) * width > moment { latest = @records[latest].earlier }
}

// The last moment that the step reached, up to the limit.
pub inline fn History.last_up_to(self, step: Int, limit: Int) -> Int? {
  var at = @latest[step], moment = limit
  while at != 0 {
    record = @records[at]
    moment = min(moment, Int(record.last_round) * width + width - 1)
    if moment < Int(record.first_round) * width {
      at = record.earlier
      continue
    }

    start = moment & -width
    if window.last_up_to(record.reached, moment & (width - 1)) is some(found) {
      return start + found
    }

    moment = start - 1
  }

  none
}

// Where the unbroken run of moments began that the step reached up to the given one.
pub inline fn History.run_start(self, step: Int, last: Int) -> Int {
  var at = @latest[step], moment = last
  while at != 0 {
    record = @records[at]
    if moment < Int(record.first_round) * width {
      at = record.earlier
      continue
    }

    if moment >= (Int(record.last_round) + 1) * width { break }
    start = moment & -width
    missed = window.without(window.full, record.reached)
    if window.last_up_to(missed, moment & (width - 1)) is some(found) { return start + found + 1 }
    moment = if window.is_empty(missed) { Int(record.first_round) * width - 1 } else { start - 1 }
  }

  moment + 1
}
