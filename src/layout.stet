// The track: its sections, and the links by which a train passes from one to the next.
import ./clock { Seconds }

// A section's position in Layout.sections.
pub type SectionId = u32

pub type Heading = up | down

// A train takes this link with the given heading. `section` is the one at the link's other end.
pub data Link { section: SectionId, heading: Heading }

pub data Section {
  name: Text,
  running_time: Seconds,
  may_wait: Bool,
  exits: List<Link> = [],
  entries: List<Link> = [],
}

pub type LayoutError = duplicate(Text) | unknown(Text) | links_to_itself(Text)

LayoutError is Shown {
  fn text(self) -> Text {
    match self {
      :duplicate(name) => "there's already a section named {name}"
      :unknown(name) => "there's no section named {name}"
      :links_to_itself(name) => "{name} can't lead to itself"
    }
  }
}

pub type Layout { pub readonly sections: List<Section>, ids: Map<Text, SectionId> }

pub fn Layout.new() -> Layout { Layout { sections: [], ids: Map() } }

pub fn Layout.add_section(edit self, name: Str, running_time: Seconds, may_wait: Bool) {
  if @ids.has(name) { fail LayoutError.duplicate(name) }
  @ids[name] = SectionId(@sections.size)
  @sections.push(Section { name, running_time, may_wait })
}

pub fn Layout.add_link(edit self, from: SectionId, to: SectionId, heading: Heading) {
  if from == to { fail LayoutError.links_to_itself(@sections[from].name) }
  @sections[from].exits.push(Link { section: to, heading })
  @sections[to].entries.push(Link { section: from, heading })
}

pub fn Layout.find(self, name: Str) -> SectionId {
  @ids.get(name) else fail LayoutError.unknown(name)
}

pub fn Layout.has_link(self, from: SectionId, to: SectionId, heading: Heading) -> Bool {
  @sections[from].exits.has(Link { section: to, heading })
}
