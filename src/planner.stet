// Carries out the input's lines, with the result of doing so one at a time.
//
// This file acts on the lines. Where it can't make a journey of a booking, or a batch stops at an
// order, planner/mistakes explains why.
part planner/mistakes

import parallel
import ./calls
import ./clock { Gap, Time }
import ./journey { Journey, Stay, Stays, respects_current_running_times }
import ./layout { Heading, Layout, SectionId }
import ./orders { Desk, Order }
import ./report { Printouts }
import ./request { Request, Visit }
import ./script { Booking, Extent, Line, Script }
import ./statement { Call, Extra, Waypoint }
import ./timetable { Clash, Repeat, Timetable, TrainError }

// A shorter run of bookings isn't worth sharing among cores.
const few_bookings = 8

pub type PlanError =
  | no_gap
  | second_gap
  | not_linked(from: Text, to: Text)
  | no_stopping(section: Text)
  | shared_section(place: Text, next_place: Text, section: Text)
  | clock_runs_out
  | clash(section: Text, Clash)

PlanError is Shown {
  fn text(self) -> Text {
    match self {
      :no_gap => "a gap line has to come before the first train"
      :second_gap => "the gap has been given already"
      :not_linked(from, to) => "no track leads from {from} to {to}"
      :no_stopping(section) => "an extra train can't stop in {section}, as it isn't a wait section"
      :shared_section(place, next_place, section) =>
        "{next_place} can't come straight after {place}, as they share the section {section}"
      :clock_runs_out => "the train would run past {clock.format(clock.last_time)}"
      :clash(section, Clash { wanted, holder, held }) => "{section} at {report.times_of(wanted)} is too close to {holder}, which is there at {report.times_of(held)}"
    }
  }
}

// There's no timetable until the gap is known.
pub type Planner {
  layout: Layout,
  timetable: Timetable?,
  desk: Desk,
  pub readonly has_refused_extra: Bool = false,
}
  claim if @timetable is some(trains) { trains.is_settled() and trains.runs_on(@layout) }
  claim @desk.suits(@layout)

  // Once it's given, the gap stays the same.
  claim every method {
    if old @timetable is some(before) { @timetable?.gap == before.gap }
  }

  // No line moves or drops a train, apart from the cancellations in a batch of orders.
  claim every method except [run_some, serve_batch] { @keeps_trains_of(old self) }

spec fn Planner.keeps_trains_of(self, earlier: Planner) -> Bool {
  before = earlier.timetable else return true
  @timetable is some(now)
    and every name, journey in before.trains { now.trains.get(name) == journey }
}

// The timetable has the train that's named, starting at the booked time.
spec fn Planner.has_booking(self, script: Script, booking: Booking) -> Bool {
  @timetable is some(now) and now.trains.get(script.train_of(booking))?.start == booking.start
}

spec fn Planner.has_bookings(self, script: Script, start: Int, end: Int) -> Bool {
  every i in start..end {
    if script.lines.get(i) is some(:booking(booking)) { @has_booking(script, booking) }
  }
}

pub fn Planner.new() -> Planner {
  Planner { layout: Layout.new(), timetable: none, desk: Desk.new() }
}

// Carries out one or more lines, from line `at` on, and moves `at` past them. If one has a mistake,
// `at` stops there.
pub fn Planner.run_some(edit self, script: Script, edit at: Int, edit out: Printouts) {
  claim script.lines[old at] is :order(_) or @keeps_trains_of(old self)

  // No booking is passed over.
  claim if succeeds { @has_bookings(script, old at, at) }

  // Its answers can only be written once it has returned, and by then their track has been checked.
  claim never uses Stdout
  claim if @timetable is some(trains) { trains.is_settled() }

  // Whatever the lines say, and even if one has a mistake.
  claim if @timetable is some(trains) { trains.keeps_the_gap() and trains.has_exact_table() } by {
    if @timetable is some(settled) { timetable.a_settled_timetable_is_safe(settled) }
  }

  match script.lines[at] {
    :blank => {}
    :booking(_) => return @book_run(script, edit at)
    :order(_) => return @serve_batch(script, edit at, edit out)
    :other(line) => @set_up(script.bytes(line))
  }

  at += 1
}

// Books the trains up to the next line that's something else.
fn Planner.book_run(edit self, script: Script, edit at: Int) {
  claim if succeeds { @has_bookings(script, old at, at) }

  var end = at
  while script.lines.get(end) is some(:blank | :booking(_)) { end += 1 }

  // Booking in bulk also takes some time for each section.
  is_long = end - at >= max(few_bookings, @layout.sections.size / 64)
  if is_long and @book_in_bulk(script, script.lines[at..end]) { at = end }
  while at < end {
    if script.lines[at] is :booking(booking) { @book_one(script, booking) }
    at += 1
  }
}

// Returns false, and books nothing, if any of the lines has a mistake.
fn Planner.book_in_bulk(edit self, script: Script, lines: [Line]) -> Bool {
  claim if result {
    every line in lines {
      if line is :booking(booking) { @has_booking(script, booking) }
    }
  }

  edit trains = @timetable else return false
  var pattern_ids = Map<Size, Size>(), texts = List<Extent>(), repeats = List<Repeat>()
  for done, line in lines {
    invariant every earlier in lines[..done] {
      if earlier is :booking(listed) {
        any repeat in repeats {
          repeat.name == script.train_of(listed) and repeat.start == listed.start
        }
      }
    }

    :booking(booking) = line else continue
    pattern = pattern_ids.get_or_insert(booking.calls.start, texts.size)
    if pattern == texts.size { texts.push(booking.calls) }
    repeats.push(Repeat { name: script.train_of(booking), pattern, start: booking.start })
  }

  track = @layout
  patterns = parallel
    .map(texts, text => calls.journey_of(track, script.bytes(text)))
    .filter_map(found => found)
  patterns.size == texts.size and trains.add_all(patterns, repeats, track.sections.size)
}

fn Planner.book_one(edit self, script: Script, booking: Booking) {
  claim if succeeds { @has_booking(script, booking) }

  text = script.bytes(booking.calls)
  journey = calls.journey_of(@layout, text)?.starting_at(booking.start) else {
    @explain_booking(booking.start, text)
    panic("a booking's calls are only refused for a mistake")
  }

  @book(script.train_of(booking), journey)
}

// Carries out a line that gives the gap or changes the layout. It fails for one that can't be read.
fn Planner.set_up(edit self, line: [u8]) {
  match statement.parse(line) {
    :blank => {}
    :gap(gap) => @set_gap(gap)
    :section(name, running_time, may_wait) => {
      @layout.add_section(name, running_time, may_wait)
      @desk = Desk.new()
    }
    :retime(name, running_time) => {
      @layout.retime(name, running_time)
      @desk = Desk.new()
    }
    :station(name, platforms) => @layout.add_station(name, platforms)
    :one_way(heading, sections) => @lay_track(sections, heading)
    :both_ways(sections) => {
      @lay_track(sections, :down)
      @lay_track(sections.reversed(), :up)
    }
    :book(_, _, _) | :extra(_) | :cancel(_) => panic("a script sets the lines about trains apart")
  }
}

fn Planner.set_gap(edit self, gap: Gap) {
  if @timetable is not none { fail PlanError.second_gap }
  @timetable = Timetable.new(gap)
}

fn Planner.lay_track(edit self, names: [Str], heading: Heading) {
  sections = names.map(name => @layout.find(name))
  for i in 1..sections.size { @layout.add_link(sections[i - 1], sections[i], heading) }
  @desk = Desk.new()
}

fn Planner.book(edit self, train: Str, take journey: Journey) {
  proved require respects_current_running_times(@layout, journey.path)

  edit trains = @timetable else fail PlanError.no_gap
  trains.add(train, journey) catch Clash(clash) {
    fail PlanError.clash(@layout.sections[clash.wanted.section].name, clash)
  }
}

// Carries out orders, up to the next line that's something else or the end of a batch.
fn Planner.serve_batch(edit self, script: Script, edit at: Int, edit out: Printouts) {
  claim if succeeds {
    every i in old at..at { script.lines.get(i) is some(:blank | :order(_)) }
  }

  var texts = List<Extent>(), positions = List<Int>()
  for i in at..script.lines.size {
    invariant every passed in at..i { script.lines.get(passed) is some(:blank | :order(_)) }

    if texts.size == orders.batch_size(@layout) { break }
    if script.lines[i] is :blank { continue }
    :order(text) = script.lines[i] else break
    texts.push(text)
    positions.push(i)
  }

  track = @layout
  var batch = List<Order>()
  for order in parallel.map(texts, text => order_of(track, script.bytes(text))) {
    batch.push(order else break)
  }

  var done = 0
  if edit @timetable is some(trains) {
    progress = @desk.carry_out(track, edit trains, batch, edit out)
    done = progress.done
    if progress.has_refusal { @has_refused_extra = true }
  }

  if done < texts.size {
    at = positions[done]
    @explain_order(script.bytes(texts[done]))
    panic("a batch only stops at a mistake")
  }

  at = positions[done - 1] + 1
}

// Returns none if the line has a mistake.
fn order_of(track: Layout, line: [u8]) -> Order? {
  parsed = statement.parse(line) catch _ { return none }
  match parsed {
    :extra(extra) => :extra(extra, request_of(track, extra) catch _ { return none })
    :cancel(train) => :cancel(train)
    else => none
  }
}

fn request_of(track: Layout, extra: Extra) -> Request {
  var visits = extra.places.map(place => visit_to(track, place))

  // A request for just one section twice is for a single run through it.
  if extra.places is [one, other]
      and one == other
      and one.stop is none
      and track.has_section(one.name) {
    visits.truncate(1)
  }

  for i in 1..visits.size {
    if visits[i].sections.first_where(id => visits[i - 1].sections.has(id)) is some(id) {
      fail PlanError.shared_section(
        extra.places[i - 1].name,
        extra.places[i].name,
        track.sections[id].name,
      )
    }
  }

  Request { visits, ready: extra.ready, deadline: extra.deadline }
}

fn visit_to(track: Layout, place: Waypoint) -> Visit {
  sections = track.find_place(place.name)
  stop = place.stop else return Visit { sections }
  if not sections.all(id => track.sections[id].may_wait) { fail PlanError.no_stopping(place.name) }
  Visit { sections, stop }
}
