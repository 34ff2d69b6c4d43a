// Carries out a batch of requests and cancellations on all cores, with the result of doing so in
// order.
//
// Every request is first searched for against the table as it stood before the batch. Trains in
// other hours have no effect on each other, so that guess is usually right. One pass in order then
// keeps each guess unless an earlier line has changed track that its search could have used, and
// searches again if so. Last, the table is brought up to date and the answers are printed.
import parallel
import ./atlas { Atlas }
import ./clock { Time }
import ./journey { Journey }
import ./layout { Layout }
import ./padding { Padding, blank_padding }
import ./report { Printout, Printouts }
import ./request { Request, is_on_track, is_well_timed }
import ./routes
import ./search { Reliance, Search }
import ./statement { Extra, Waypoint }
import ./timetable { Timetable }

// A larger batch has more wrong guesses, and a smaller one keeps cores waiting for each other.
const max_batch = 256

const searches_per_job = 8
const answers_per_printout = 64

// How many batches go without guesses after most were wrong, as when requests come in time order.
const pause_after_bad_guesses = 15

// The table that a guess sees may have a long closure that's since been canceled. So a guess gives
// up this many seconds after the request's time, and the request is searched for in its turn.
const longest_guess: Int = 24 * 3600

// How much later than its wrong guess a train is first assumed to arrive.
const second_try = 3600

pub type Order = extra(Extra, Request) | cancel(train: Str)

type Answer = found(Journey, Reliance) | no_route(visit: Size) | too_late | canceled

// If the answer has a path, it's one that the request allows.
spec fn Answer.is_allowed(self, wanted: Request, track: Layout) -> Bool {
  :found(journey, _) = self else return true
  wanted.is_served_by(track, journey.path)
    and is_well_timed(track, journey.path)
    and is_on_track(track, journey.path)
}

spec fn Order.allows(self, answer: Answer?, track: Layout) -> Bool {
  (:extra(_, wanted), some(given)) = (self, answer) else return true
  given.is_allowed(wanted, track)
}

// One core's share of the guesses.
type Job { search: Search, guesses: List<Answer?> = [], padding: Padding = blank_padding }

// Each guess of job k is for the order that it stands beside.
spec fn Job.is_in_step(self, k: Int, orders: [Order], track: Layout) -> Bool {
  every i, guess in @guesses {
    orders.get(k * searches_per_job + i) is some(order) and order.allows(guess, track)
  }
}

spec fn are_in_step(jobs: [Job], orders: [Order], track: Layout) -> Bool {
  every k, job in jobs {
    k * searches_per_job >= orders.size or job.is_in_step(k, orders, track)
  }
}

// It has to be replaced when the layout changes.
pub type Desk { maps: Atlas, jobs: List<Job> = [], batches_to_pause: Int = 0 }

pub spec fn Desk.suits(self, track: Layout) -> Bool { @maps.suits(track) }

pub fn Desk.new() -> Desk { Desk { maps: Atlas.new() } }

pub fn batch_size(track: Layout) -> Size { min(max_batch, atlas.capacity(track)) }

// `done` counts the orders that were carried out. It stops before one that names the wrong train.
pub data Progress { done: Size, has_refusal: Bool }

// Each train still has its path, unless one of the orders cancels it.
spec fn keeps_trains(now: Timetable, before: Timetable, orders: [Order]) -> Bool {
  now.gap == before.gap and every name, journey in before.trains {
    now.trains.get(name) == journey
      or any order in orders { order is :cancel(train) and train == name }
  }
}

pub fn Desk.carry_out(
  edit self,
  track: Layout,
  edit trains: Timetable,
  orders: [Order],
  edit out: Printouts,
) -> Progress {
  proved require trains.runs_on(track) and @suits(track) and trains.is_settled()
  claim trains.runs_on(track) and @suits(track) and trains.is_settled()
  claim keeps_trains(trains, old trains, orders)

  @maps.prepare(track, orders.filter_map(order => if order is :extra(_, wanted) {
    wanted.direct_ends()
  } else {
    none
  }))

  @guess(track, trains, orders)
  answers = @confirm(track, edit trains, orders)

  // Settling checks that each path is free, and the printouts aren't written until it's done.
  if answers.size <= answers_per_printout {
    trains.settle()
    print_all(edit out, track, orders, answers)
  } else {
    _ = parallel.both_complete(
      () => trains.settle(),
      () => print_all(edit out, track, orders, answers),
    )
  }

  Progress {
    done: answers.size,
    has_refusal: answers.any(answer => answer is :no_route(_) | :too_late),
  }
}

fn Desk.guess(edit self, track: Layout, trains: Timetable, orders: [Order]) {
  proved require trains.runs_on(track) and @suits(track) and trains.is_settled()
  claim @suits(track) and are_in_step(@jobs, orders, track)

  job_count = orders.size.ceil_div(searches_per_job)
  while @jobs.size < job_count { @jobs.push(Job { search: Search.new() }) }
  is_paused = @batches_to_pause > 0
  if is_paused { @batches_to_pause -= 1 }

  maps = @maps
  @jobs[..job_count].parallel_each((k, edit job) => {
    invariant every done in 0..k { @jobs[done].is_in_step(done, orders, track) }

    job.guess(k, track, maps, trains, orders, is_paused)
  })
}

inline fn Job.guess(
  edit self,
  k: Int,
  track: Layout,
  maps: Atlas,
  trains: Timetable,
  orders: [Order],
  is_paused: Bool,
) {
  proved require trains.runs_on(track) and maps.suits(track) and trains.is_settled()
  claim @is_in_step(k, orders, track)

  @guesses.clear()
  for i, order in orders.chunk_up_to(k, searches_per_job) {
    invariant @guesses.size == i and @is_in_step(k, orders, track)

    @guesses.push(match order {
      :extra(_, wanted) if not is_paused =>
        answer_by(edit @search, track, maps, trains, wanted, Int(wanted.ready) + longest_guess)
      else => none
    })
  }
}

spec fn Order.names(self, name: Str) -> Bool {
  match self {
    :extra(extra, _) => extra.train == name
    :cancel(train) => train == name
  }
}

// Each path is in the timetable, and each canceled train is out of it, unless a later order has
// named that train again.
spec fn are_recorded(answers: [Answer], orders: [Order], trains: Timetable) -> Bool {
  answers.size <= orders.size and every i, answer in answers {
    match (orders[i], answer) {
      (:extra(extra, _), :found(journey, _)) => trains.trains.get(extra.train) == journey
        or any later in i + 1..answers.size { orders[later].names(extra.train) }
      (:cancel(train), _) => not trains.trains.has(train)
        or any later in i + 1..answers.size { orders[later].names(train) }
      else => true
    }
  }
}

// Returns the answers, as far as the first order that names the wrong train.
fn Desk.confirm(edit self, track: Layout, edit trains: Timetable, orders: [Order]) -> List<Answer> {
  proved require trains.runs_on(track) and @suits(track) and are_in_step(@jobs, orders, track)
  claim trains.runs_on(track) and @suits(track)
  claim keeps_trains(trains, old trains, orders)
  claim are_recorded(result, orders, trains)
  claim result.size <= orders.size and every i, answer in result { orders[i].allows(answer, track) }

  var answers = List<Answer>(), wrong_guesses = 0
  answers.reserve(orders.size)
  for i, order in orders {
    invariant trains.runs_on(track) and @suits(track) and are_in_step(@jobs, orders, track)
    invariant keeps_trains(trains, old trains, orders)
    invariant are_recorded(answers, orders, trains)
    invariant answers.size == i and every k, answer in answers { orders[k].allows(answer, track) }

    match order {
      :cancel(train) => {
        trains.cancel(train) catch _ { break }
        answers.push(:canceled)
      }
      :extra(extra, wanted) => {
        trains.check_unused(extra.train) catch _ { break }
        answer = match take @jobs[i / searches_per_job].guesses[i % searches_per_job].take() {
          some(guess) if @still_holds(trains, wanted, guess) => guess
          some(guess) => {
            wrong_guesses += 1
            @search_again(track, edit trains, wanted, last_arrival(wanted, guess) + second_try)
          }
          none => @search_again(track, edit trains, wanted, wanted.deadline)
        }

        if answer is :found(journey, _) { trains.add_unchecked(extra.train, journey) }
        answers.push(answer)
      }
    }
  }

  if 2 * wrong_guesses > orders.size { @batches_to_pause = pause_after_bad_guesses }
  answers
}

inline fn Desk.still_holds(self, trains: Timetable, wanted: Request, guess: Answer) -> Bool {
  if guess is :no_route(_) { return true }
  arrival = last_arrival(wanted, guess)
  not trains.any_change(wanted.ready, arrival + trains.gap, (changed, is_cancellation) => {
    if not is_within_reach(@maps, wanted, arrival, changed, trains.gap) { return false }
    if is_cancellation { return true }

    match guess {
      :found(journey, :own_track) => journey.comes_within(trains.gap, changed)
      :found(_, :other_track) => true
      else => false  // A new train can't make room for one that was refused.
    }
  })
}

// Whether the journey holds any track at a time when the request's train could be there, on its way
// to arriving by the given time. If not, adding or canceling it can't change the search's answer.
// The atlas only has the routes of direct requests, so any journey counts as in reach of the rest.
fn is_within_reach(maps: Atlas, request: Request, arrival: Int, other: Journey, gap: Int) -> Bool {
  ends = request.direct_ends() else return true
  (way, from_origin) = (maps.approach(ends), maps.from_origin(ends))
  var is_in_reach = false
  for stay in other.unpack() {
    if stay.leaves + gap <= request.ready or stay.enters >= arrival + gap { continue }
    way.each_step_of(stay.section, id => {
      step = way.steps[id]
      if from_origin[step.passage] == routes.unreachable { return }
      first_entry = from_origin[step.passage] - step.running_time + request.ready
      last_exit = arrival - step.to_go + step.running_time
      if first_entry < stay.leaves + gap and stay.enters < last_exit + gap { is_in_reach = true }
    })
  }

  is_in_reach
}

// A search only reads the table from the request's time until the gap after its last arrival. So
// just the changes in that time are made first, as long as the train arrives by the limit.
fn Desk.search_again(
  edit self,
  track: Layout,
  edit trains: Timetable,
  wanted: Request,
  limit: Int,
) -> Answer {
  proved require trains.runs_on(track) and @suits(track)
  claim result.is_allowed(wanted, track) and @suits(track)
  claim identical(trains.trains, old trains.trains) and trains.gap == old trains.gap
  claim @jobs.size == old @jobs.size
    and every k, job in @jobs { job.guesses == (old @jobs)[k].guesses }

  trains.settle_between(wanted.ready, limit + trains.gap)
  answer_by(edit @jobs[0].search, track, @maps, trains, wanted, limit)
    else @search_again(track, edit trains, wanted, wanted.deadline)
}

// The latest arrival that the search had to consider.
fn last_arrival(wanted: Request, answer: Answer) -> Int {
  if answer is :found(journey, _) { journey.end } else { wanted.deadline }
}

// Returns none if the answer depends on arrivals after the limit.
fn answer_by(
  edit searcher: Search,
  track: Layout,
  maps: Atlas,
  trains: Timetable,
  wanted: Request,
  limit: Int,
) -> Answer? {
  proved require trains.runs_on(track) and maps.suits(track)
  proved require trains.is_settled_between(wanted.ready, limit + trains.gap)
  claim if result is some(answer) { answer.is_allowed(wanted, track) }

  limited = Request { ..wanted, deadline: Time(min(limit, wanted.deadline)) }
  match searcher.earliest_path(track, maps, trains, limited) {
    :found(stays, reliance) => :found(Journey.of(stays), reliance)
    :no_route(visit) => :no_route(visit)
    :too_late => if limit < wanted.deadline { none } else { :too_late }
  }
}

fn print_all(edit out: Printouts, track: Layout, orders: [Order], answers: [Answer]) {
  page_count = answers.size.ceil_div(answers_per_printout)
  out.add_pages(page_count)
  out.last_pages(page_count).parallel_each((k, edit page) => {
    for i in k * answers_per_printout..min((k + 1) * answers_per_printout, answers.size) {
      print(edit page, track, orders[i], answers[i])
    }
  })
}

fn print(edit page: Printout, track: Layout, order: Order, answer: Answer) {
  match order {
    :cancel(train) => page.add("{train}: canceled\n")
    :extra(extra, wanted) => match answer {
      :found(journey, _) => {
        stays = journey.stays()
        page.add_path(track, extra.train, stays, wanted.stops_in(track, stays))
      }
      :no_route(visit) => page.add("{extra.train}: no route leads {way_to(extra.places, visit)}\n")
      :too_late => page.add("{extra.train}: no path arrives by {clock.format(extra.deadline)}\n")
      :canceled => panic("only a cancellation has this answer")
    }
  }
}

// Names the places as they were requested, as far as the given one.
fn way_to(places: [Waypoint], last: Size) -> Text {
  ends = "from {places[0].name} to {places[last].name}"
  if last == 1 { return ends }
  "{ends} by way of {places[1..last].map(place => place.name).join(", ")}"
}
