// The track: its sections, and the links by which a train passes from one to the next.
import ./clock { Seconds }

// A section's position in Layout.sections.
pub type SectionId = u32

pub type Heading = up | down

// A train takes this link with the given heading. `section` is the one at the link's other end.
pub data Link { section: SectionId, heading: Heading }

// A name of up to this many bytes can be printed with one copy of a fixed size.
pub const short_name = 32

pub data Section {
  name: Text,
  padded_name: [u8; short_name],
  running_time: Seconds,
  may_wait: Bool,
  exits: List<Link> = [],
  entries: List<Link> = [],
}

pub type LayoutError = duplicate(Text) | unknown(Text) | links_to_itself(Text)

LayoutError is Shown {
  fn text(self) -> Text {
    match self {
      :duplicate(name) => "there's already a section named {name}"
      :unknown(name) => "there's no section named {name}"
      :links_to_itself(name) => "{name} can't lead to itself"
    }
  }
}

pub type Layout { pub readonly sections: List<Section>, ids: Map<Text, SectionId> }

pub fn Layout.new() -> Layout { Layout { sections: [], ids: Map() } }

spec fn Layout.keeps_times_of(self, earlier: Layout) -> Bool {
  @sections.size >= earlier.sections.size
    and every i, section in earlier.sections { @sections[i].running_time == section.running_time }
}

pub fn Layout.add_section(edit self, name: Str, running_time: Seconds, may_wait: Bool) {
  claim @keeps_times_of(old self)

  if @ids.has(name) { fail LayoutError.duplicate(name) }
  @ids[name] = SectionId(@sections.size)
  var padded_name = [u8(0); short_name]
  if name.size <= short_name { padded_name[..name.size].copy_from(name) }
  @sections.push(Section { name, padded_name, running_time, may_wait })
}

pub fn Layout.add_link(edit self, from: SectionId, to: SectionId, heading: Heading) {
  claim @keeps_times_of(old self)

  if from == to { fail LayoutError.links_to_itself(@sections[from].name) }
  @sections[from].exits.push(Link { section: to, heading })
  @sections[to].entries.push(Link { section: from, heading })
}

pub fn Layout.find(self, name: Str) -> SectionId {
  @ids.get(name) else fail LayoutError.unknown(name)
}

pub fn Layout.has_link(self, from: SectionId, to: SectionId, heading: Heading) -> Bool {
  @sections[from].exits.has(Link { section: to, heading })
}
