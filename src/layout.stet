// The track: its sections, the links by which a train passes from one to the next, and the stations
// that name its platforms.
import ./clock { Seconds }

// A section's position in Layout.sections.
pub type SectionId = u32

pub type Heading = up | down

// A train takes this link with the given heading. `section` is the one at the link's other end.
pub data Link { section: SectionId, heading: Heading }

// A name of up to this many bytes can be printed with one copy of a fixed size.
pub const short_name = 32

pub data Section {
  name: Text,
  padded_name: [u8; short_name],
  running_time: Seconds,
  shortest_time: Seconds,  // the least running time that it has ever had
  may_wait: Bool,
  exits: List<Link> = [],
  entries: List<Link> = [],
} where shortest_time <= running_time

// Whether an earlier train may run through it in less time than a new one can.
pub inline fn Section.is_slowed(self) -> Bool { @shortest_time < @running_time }

pub type LayoutError =
  | duplicate(Text)
  | duplicate_station(Text)
  | unknown(Text)
  | unknown_place(Text)
  | not_a_section(Text)
  | links_to_itself(Text)
  | not_a_platform(Text)
  | repeated_platform(Text)

LayoutError is Shown {
  fn text(self) -> Text {
    match self {
      :duplicate(name) => "there's already a section named {name}"
      :duplicate_station(name) => "there's already a station named {name}"
      :unknown(name) => "there's no section named {name}"
      :unknown_place(name) => "there's no section or station named {name}"
      :not_a_section(name) => "{name} is a station, and this line takes only sections"
      :links_to_itself(name) => "{name} can't lead to itself"
      :not_a_platform(name) => "{name} can't be a platform, as it isn't a wait section"
      :repeated_platform(name) => "{name} is listed twice"
    }
  }
}

pub type Layout {
  pub readonly sections: List<Section>,
  ids: Map<Text, SectionId>,
  stations: Map<Text, List<SectionId>>,
}

pub fn Layout.new() -> Layout { Layout { sections: [], ids: Map(), stations: Map() } }

spec fn Layout.keeps_times_of(self, earlier: Layout) -> Bool {
  @sections.size >= earlier.sections.size and every i, section in earlier.sections {
    @sections[i].running_time == section.running_time
      and @sections[i].shortest_time == section.shortest_time
  }
}

pub fn Layout.add_section(edit self, name: Str, running_time: Seconds, may_wait: Bool) {
  claim @keeps_times_of(old self)

  @check_unused(name)
  @ids[name] = SectionId(@sections.size)
  var padded_name = [u8(0); short_name]
  if name.size <= short_name { padded_name[..name.size].copy_from(name) }
  @sections.push(Section { name, padded_name, running_time, shortest_time: running_time, may_wait })
}

pub fn Layout.retime(edit self, name: Str, running_time: Seconds) {
  claim fails == not (old self).has_section(name)
  claim identical(self, Layout { ..old self, sections: @sections })

  // The section that's named has the new time, and nothing else about any section changes.
  claim @sections.size == old @sections.size and every id, before in old @sections {
    @sections[id]
      == if @ids.get(name) is some(named) and named == id {
        Section { ..before, running_time, shortest_time: min(before.shortest_time, running_time) }
      } else {
        before
      }
  }

  edit section = @sections[@find(name)]
  section.shortest_time = min(section.shortest_time, running_time)
  section.running_time = running_time
}

pub fn Layout.add_station(edit self, name: Str, platform_names: [Str]) {
  claim identical(@sections, old @sections)

  @check_unused(name)
  var platforms = Set<SectionId>()
  for platform_name in platform_names {
    platform = @find(platform_name)
    if not @sections[platform].may_wait { fail LayoutError.not_a_platform(platform_name) }
    if platforms.has(platform) { fail LayoutError.repeated_platform(platform_name) }
    platforms.add(platform)
  }

  @stations[name] = platforms.keys()
}

fn Layout.check_unused(self, name: Str) {
  if @ids.has(name) { fail LayoutError.duplicate(name) }
  if @stations.has(name) { fail LayoutError.duplicate_station(name) }
}

pub fn Layout.add_link(edit self, from: SectionId, to: SectionId, heading: Heading) {
  claim @keeps_times_of(old self)

  if from == to { fail LayoutError.links_to_itself(@sections[from].name) }
  @sections[from].exits.push(Link { section: to, heading })
  @sections[to].entries.push(Link { section: from, heading })
}

pub fn Layout.find(self, name: Str) -> SectionId {
  if @ids.get(name) is some(id) { return id }
  if @stations.has(name) { fail LayoutError.not_a_section(name) }
  fail LayoutError.unknown(name)
}

pub fn Layout.has_section(self, name: Str) -> Bool { @ids.has(name) }

// The section with that name, or the station's platforms in the order that they were listed.
pub fn Layout.find_place(self, name: Str) -> List<SectionId> {
  if @ids.get(name) is some(id) { return [id] }
  @stations.get(name) else fail LayoutError.unknown_place(name)
}

pub fn Layout.has_link(self, from: SectionId, to: SectionId, heading: Heading) -> Bool {
  @sections[from].exits.has(Link { section: to, heading })
}
