// An order: the rolls on hand and the sails to cut from them.
import json { Json }
import ./cloth { Area, Extent, Position }

// Names are printed in the report and the log, so they can't hold control characters.
pub type Name = Text where is_name(it), "must be printable, and not blank"

fn is_name(text: Str) -> Bool {
  not text.is_blank() and not text.chars.any(c => c.is_unsafe_to_print() or c is '\n' | '\t')
}

// The side of a panel that the thread has to run along.
pub type Thread = length | width

pub data Roll { name: Name, length: Extent, width: Extent, flaws: List<Area> = [] }

// `sail` is an index into the order's sails, and `mate` is the index of the other panel of a
// matched pair.
pub data Panel {
  name: Name,
  sail: Size,
  length: Extent,
  width: Extent,
  thread: Thread,
  mate: Size? = none,
}

// `panels` has indexes into the order's panels.
pub data Sail { name: Name, panels: List<Size> }

pub data Order { rolls: List<Roll>, sails: List<Sail>, panels: List<Panel> }

// The room that the panel takes along a roll.
pub fn Panel.roll_length(self) -> Extent {
  if @thread is :length { @length } else { @width }
}

// The room that the panel takes across a roll.
pub fn Panel.roll_width(self) -> Extent {
  if @thread is :length { @width } else { @length }
}

pub fn Panel.area_at(self, along: Position, across: Position) -> Area {
  Area { along, across, length: @roll_length(), width: @roll_width() }
}

// Whether any of the area is on the roll. A flaw may be measured generously, past the edge.
pub fn Roll.meets(self, area: Area) -> Bool { area.along < @length and area.across < @width }

pub fn Order.label(self, panel: Size) -> Text {
  "{@sails[@panels[panel].sail].name}/{@panels[panel].name}"
}

data OrderFile is Json { rolls: List<Roll>, sails: List<SailEntry> }
data SailEntry { name: Name, panels: List<PanelEntry>, pairs: List<(Name, Name)> = [] }
data PanelEntry { name: Name, length: Extent, width: Extent, thread: Thread }

pub data InvalidOrder { message: Text }

pub fn parse(text: [u8]) -> Order {
  file = json.decode_strict<OrderFile>(text) catch e { fail InvalidOrder { message: "{e}" } }
  check_unique(file.rolls.map(roll => roll.name), "two rolls")
  check_unique(file.sails.map(sail => sail.name), "two sails")
  for roll in file.rolls {
    if roll.flaws.first_where(flaw => not roll.meets(flaw)) is some(flaw) {
      fail InvalidOrder { message: "the flaw at {flaw.describe()} is off roll {roll.name}" }
    }
  }

  var order = Order { rolls: file.rolls, sails: [], panels: [] }
  for sail in file.sails { order.add_sail(sail) }
  order
}

fn check_unique(names: [Name], subject: Str) {
  var seen = Set<Text>()
  for name in names {
    if not seen.add(name) { fail InvalidOrder { message: "{subject} are named {name}" } }
  }
}

fn Order.add_sail(edit self, sail: SailEntry) {
  if sail.panels.is_empty() {
    fail InvalidOrder { message: "sail {sail.name} has no panels" }
  }

  check_unique(sail.panels.map(panel => panel.name), "two panels of {sail.name}")

  var indexes = Map<Text, Size>()
  for entry in sail.panels {
    PanelEntry { name, length, width, thread } = entry
    indexes[name] = @panels.size
    @panels.push(Panel { name, sail: @sails.size, length, width, thread })
  }

  for (first, second) in sail.pairs {
    for (name, mate) in [(first, second), (second, first)] {
      index = indexes.get(name)
        else fail InvalidOrder { message: "sail {sail.name} has no panel {name} to pair" }
      if @panels[index].mate is not none {
        fail InvalidOrder { message: "{sail.name}/{name} is paired twice" }
      }

      @panels[index].mate = indexes.get(mate)
    }
  }

  @sails.push(Sail { name: sail.name, panels: indexes.values() })
}
