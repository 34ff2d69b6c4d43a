// Carries out the input's lines, with the result of doing so one at a time.
import parallel
import ./atlas { Atlas }
import ./calls
import ./clock { Seconds, Time }
import ./journey { Journey, Stay, Stays }
import ./layout { Heading, Layout, SectionId }
import ./report { Printout }
import ./request { Request }
import ./script { Booking, Extent, Line, Script }
import ./search { Search }
import ./statement { Call, Extra }
import ./timetable { Clash, Repeat, Timetable }

// A shorter run of bookings isn't worth sharing among cores.
const few_bookings = 8

pub type PlanError =
  | no_gap
  | second_gap
  | not_linked(from: Text, to: Text)
  | clock_runs_out
  | clash(section: Text, Clash)

PlanError is Shown {
  fn text(self) -> Text {
    match self {
      :no_gap => "a gap line has to come before the first train"
      :second_gap => "the gap has been given already"
      :not_linked(from, to) => "no track leads from {from} to {to}"
      :clock_runs_out => "the train would run past {clock.format(clock.last_time)}"
      :clash(section, Clash { wanted, holder, held }) => "{section} at {report.times_of(wanted)} is too close to {holder}, which is there at {report.times_of(held)}"
    }
  }
}

// There's no timetable until the gap is known.
pub type Planner {
  layout: Layout,
  timetable: Timetable?,
  maps: Atlas,
  search: Search,
  pub readonly has_refused_extra: Bool = false,
}

pub fn Planner.new() -> Planner {
  Planner { layout: Layout.new(), timetable: none, maps: Atlas.new(), search: Search.new() }
}

// Carries out one or more lines, from line `at` on, and moves `at` past them. If one has a mistake,
// `at` stops there.
pub fn Planner.run_some(edit self, script: Script, edit at: Int, edit out: Printout) {
  match script.lines[at] {
    :blank => {}
    :booking(_) => return @book_run(script, edit at, edit out)
    :order(line) | :other(line) => @run(script.bytes(line), edit out)
  }

  at += 1
}

// Books the trains up to the next line that's something else.
fn Planner.book_run(edit self, script: Script, edit at: Int, edit out: Printout) {
  var end = at
  while script.lines.get(end) is some(:blank | :booking(_)) { end += 1 }

  // Booking in bulk also takes some time for each section.
  is_long = end - at >= max(few_bookings, @layout.sections.size / 64)
  if is_long and @book_in_bulk(script, script.lines[at..end]) { at = end }
  while at < end {
    if script.lines[at] is :booking(booking) { @book_one(script, booking, edit out) }
    at += 1
  }
}

// Returns false, and books nothing, if any of the lines has a mistake.
fn Planner.book_in_bulk(edit self, script: Script, lines: [Line]) -> Bool {
  edit trains = @timetable else return false
  var pattern_ids = Map<Size, Size>(), texts = List<Extent>(), repeats = List<Repeat>()
  for line in lines {
    :booking(booking) = line else continue
    pattern = pattern_ids.get_or_insert(booking.calls.start, texts.size)
    if pattern == texts.size { texts.push(booking.calls) }
    repeats.push(Repeat { name: script.train_of(booking), pattern, start: booking.start })
  }

  track = @layout
  patterns = parallel
    .map(texts, text => calls.journey_of(track, script.bytes(text)))
    .filter_map(found => found)
  patterns.size == texts.size and trains.add_all(patterns, repeats, track.sections.size)
}

fn Planner.book_one(edit self, script: Script, booking: Booking, edit out: Printout) {
  pattern = calls.journey_of(@layout, script.bytes(booking.calls))
  if pattern?.starting_at(booking.start) is some(journey) {
    @book(script.train_of(booking), journey)
  } else {
    @run(script.line_of(booking), edit out)
  }
}

fn Planner.run(edit self, line: [u8], edit out: Printout) {
  match statement.parse(line) {
    :blank => {}
    :gap(gap) => @set_gap(gap)
    :section(name, running_time, may_wait) => {
      @layout.add_section(name, running_time, may_wait)
      @maps = Atlas.new()
    }
    :one_way(heading, sections) => @lay_track(sections, heading)
    :both_ways(sections) => {
      @lay_track(sections, :down)
      @lay_track(sections.reversed(), :up)
    }
    :book(train, start, stops) => {
      if @timetable is none { fail PlanError.no_gap }
      @book(train, Journey.of(booked_stays(@layout, start, stops)))
    }
    :extra(extra) => @place(extra, edit out)
    :cancel(train) => @cancel(train, edit out)
  }
}

fn Planner.set_gap(edit self, gap: Seconds) {
  if @timetable is not none { fail PlanError.second_gap }
  @timetable = Timetable.new(gap)
}

fn Planner.lay_track(edit self, names: [Str], heading: Heading) {
  sections = names.map(name => @layout.find(name))
  for i in 1..sections.size { @layout.add_link(sections[i - 1], sections[i], heading) }
  @maps = Atlas.new()
}

fn Planner.book(edit self, train: Str, take journey: Journey) {
  edit trains = @timetable else fail PlanError.no_gap
  trains.add(train, journey) catch Clash(clash) {
    fail PlanError.clash(@layout.sections[clash.wanted.section].name, clash)
  }
}

fn Planner.place(edit self, extra: Extra, edit out: Printout) {
  edit trains = @timetable else fail PlanError.no_gap
  trains.check_unused(extra.train)
  wanted = Request {
    from: @layout.find(extra.from),
    to: @layout.find(extra.to),
    ready: extra.ready,
    deadline: extra.deadline,
  }

  @maps.prepare(@layout, [wanted])
  refusal = match @search.earliest_path(@layout, @maps, trains, wanted) {
    :found(stays) => {
      out.add_path(@layout, extra.train, stays)
      trains.add(extra.train, Journey.of(stays)) catch Clash(_) {
        panic("the search only uses free track")
      }

      return
    }
    :no_route => "no route leads from {extra.from} to {extra.to}"
    :too_late => "no path arrives by {clock.format(extra.deadline)}"
  }

  @has_refused_extra = true
  out.add("{extra.train}: {refusal}\n")
}

fn Planner.cancel(edit self, train: Str, edit out: Printout) {
  edit trains = @timetable else fail PlanError.no_gap
  trains.cancel(train)
  out.add("{train}: canceled\n")
}

// A booked train has to follow the track, but it may stand or turn back anywhere.
fn booked_stays(track: Layout, start: Time, stops: [Call]) -> Stays {
  var stays = Stays(), enters = start
  stays.reserve(stops.size)
  for call in stops {
    section = track.find(call.section)
    if stays.last() is some(last) and not is_linked(track, last.section, section) {
      fail PlanError.not_linked(track.sections[last.section].name, call.section)
    }

    leaves = Time.of(Int(enters) + track.sections[section].running_time + call.dwell)
      else fail PlanError.clock_runs_out
    stays.push(Stay { section, enters, leaves })
    enters = leaves
  }

  stays
}

fn is_linked(track: Layout, from: SectionId, to: SectionId) -> Bool {
  track.has_link(from, to, :down) or track.has_link(from, to, :up)
}
