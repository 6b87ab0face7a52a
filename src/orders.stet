// An order: the rolls on hand and the sails to cut from them.
must not panic

import json { Json }
import ./cloth { Area, Extent, Position }

// Names are printed in the report and the log, so they can't hold control characters.
pub type Name = Text where is_name(it), "must be printable, and not blank"

fn is_name(text: Str) -> Bool {
  not text.is_blank() and not text.chars.any(c => c.is_unsafe_to_print() or c is '\n' | '\t')
}

// The side of a panel that the thread has to run along.
pub type Thread = length | width

// `cloth` is none for plain cloth, here and in a panel. `used` is what was taken from the roll
// before this run.
pub data Roll {
  name: Name,
  cloth: Name? = none,
  length: Extent,
  width: Extent,
  used: Position = 0,
  flaws: List<Area> = [],
}

// `sail` is an index into the order's sails, and `mate` is the index of the other panel of a
// matched pair.
pub data Panel {
  name: Name,
  sail: Size,
  cloth: Name? = none,
  length: Extent,
  width: Extent,
  thread: Thread,
  mate: Size? = none,
}

// `panels` has indexes into the order's panels.
pub data Sail { name: Name, panels: List<Size> }

// How far the count of sections may be ahead of the pieces, so that it can't overflow. Each new
// section adds a piece, so a run never takes an order past this.
pub const max_extra_sections = 1_000_000_000_000_000_000

pub type SectionCount = Int where it >= 0

// `given` is the order as it was written.
pub type Order {
  pub readonly given: OrderFile,
  pub readonly rolls: List<Roll>,
  pub readonly sails: List<Sail> = [],
  pub readonly panels: List<Panel> = [],
}
  claim @given.sections <= @given.pieces.size + max_extra_sections
  claim every roll in @rolls { roll.used <= roll.length }

  // A table names the roll that has a flaw.
  claim every j, roll in @rolls {
    every i in 0..j { @rolls[i].name != roll.name }
  }

  // A piece names its sail and its panel.
  claim every j, sail in @sails {
    every i in 0..j { @sails[i].name != sail.name }
  }
  claim every j, panel in @panels {
    every i in 0..j {
      @panels[i].sail != panel.sail or @panels[i].name != panel.name
    }
  }

  // A sail lists each of its own panels once, and no others.
  claim every index, sail in @sails {
    not sail.panels.is_empty()
      and every panel in sail.panels { panel < @panels.size and @panels[panel].sail == index }
  }
  claim every index, panel in @panels {
    panel.sail < @sails.size and @sails[panel.sail].panels.has(index)
  }
  claim every sail in @sails {
    every i, a in sail.panels {
      every j, b in sail.panels {
        if i != j { a != b }
      }
    }
  }

  // Mates are two panels of one sail and one cloth, and each names the other.
  claim every index, panel in @panels {
    if panel.mate is some(mate) {
      mate < @panels.size
        and mate != index
        and @panels[mate].mate == index
        and @panels[mate].sail == panel.sail
        and @panels[mate].cloth == panel.cloth
    }
  }

// The room that the panel takes along a roll.
pub fn Panel.roll_length(self) -> Extent {
  if @thread is :length { @length } else { @width }
}

// The room that the panel takes across a roll.
pub fn Panel.roll_width(self) -> Extent {
  if @thread is :length { @width } else { @length }
}

pub fn Panel.area_at(self, along: Position, across: Position) -> Area {
  Area { along, across, length: @roll_length(), width: @roll_width() }
}

// Whether any of the area is on the roll. A flaw may be measured generously, past the edge.
pub fn Roll.meets(self, area: Area) -> Bool { area.along < @length and area.across < @width }

pub fn Order.label(self, panel: Size) -> Text {
  require panel < @panels.size

  "{@sails[@panels[panel].sail].name}/{@panels[panel].name}"
}

pub data OrderFile {
  rolls: List<Roll>,
  sails: List<SailEntry>,
  sections: SectionCount = 0,
  pieces: List<PieceEntry> = [],
}

pub OrderFile is Json { is_saved = true }

// A null isn't a name, and taking it for plain cloth could put a panel on the wrong roll.
pub Roll is Json { null_is_none = false }
pub PanelEntry is Json { null_is_none = false }

pub data SailEntry { name: Name, panels: List<PanelEntry>, pairs: List<(Name, Name)> = [] }

pub data PanelEntry {
  name: Name,
  cloth: Name? = none,
  length: Extent,
  width: Extent,
  thread: Thread,
}

// The ledger checks these. Their numbers and names can be anything, so that it can say which piece
// is the first at fault.
pub data PieceEntry {
  piece: Int,
  sail: Text,
  panel: Text,
  roll: Text,
  area: Bounds,
  state: PieceState,
}

pub data Bounds { along: Int, across: Int, length: Int, width: Int }

// `inspect` is cut and marked, and `out` hasn't been reported yet.
pub type PieceState = cut | inspect | out | scrap

pub data InvalidOrder { message: Text }

spec fn are_distinct(names: [Name]) -> Bool {
  every j, name in names {
    every i in 0..j { names[i] != name }
  }
}

spec fn names_panel(pair: (Name, Name), name: Name) -> Bool { pair.0 == name or pair.1 == name }

// Whether the sail lists these two as a pair, either way round.
spec fn are_paired(pairs: [(Name, Name)], a: Name, b: Name) -> Bool {
  any pair in pairs {
    (pair.0 == a and pair.1 == b) or (pair.0 == b and pair.1 == a)
  }
}

// Each pair names two of the sail's panels, and no other pair names either.
spec fn has_valid_pairs(panels: [PanelEntry], pairs: [(Name, Name)]) -> Bool {
  every j, pair in pairs {
    pair.0 != pair.1
      and panels.any(panel => panel.name == pair.0)
      and panels.any(panel => panel.name == pair.1)
      and every i in 0..j {
        not names_panel(pairs[i], pair.0) and not names_panel(pairs[i], pair.1)
      }
  }
}

// No roll could take a pair whose halves are of different cloths.
spec fn has_pairs_of_one_cloth(sail: SailEntry) -> Bool {
  every a in sail.panels {
    every b in sail.panels {
      if are_paired(sail.pairs, a.name, b.name) { a.cloth == b.cloth }
    }
  }
}

spec fn is_valid_sail(sail: SailEntry) -> Bool {
  not sail.panels.is_empty()
    and are_distinct(sail.panels.map(panel => panel.name))
    and has_valid_pairs(sail.panels, sail.pairs)
    and has_pairs_of_one_cloth(sail)
}

spec fn is_valid(file: OrderFile) -> Bool {
  are_distinct(file.rolls.map(roll => roll.name))
    and are_distinct(file.sails.map(sail => sail.name))
    and (every roll in file.rolls {
      roll.used <= roll.length
        and every flaw in roll.flaws { flaw.along < roll.length and flaw.across < roll.width }
    })
    and file.sections <= file.pieces.size + max_extra_sections
    and every sail in file.sails { is_valid_sail(sail) }
}

// Whether the sail has the entry's panels in the same order, and just its pairs are mates.
spec fn is_sail_of(entry: SailEntry, sail: Sail, panels: [Panel]) -> Bool {
  sail.name == entry.name
    and sail.panels.size == entry.panels.size
    and every i, given in entry.panels {
      panels.get(sail.panels[i]) is some(panel)
        and panel.name == given.name
        and panel.cloth == given.cloth
        and panel.length == given.length
        and panel.width == given.width
        and panel.thread == given.thread
        and every j, other in entry.panels {
          (panel.mate == sail.panels[j]) == are_paired(entry.pairs, given.name, other.name)
        }
    }
}

spec fn is_order_of(file: OrderFile, order: Order) -> Bool {
  order.given == file
    and order.rolls == file.rolls
    and order.sails.size == file.sails.size
    and every i, entry in file.sails { is_sail_of(entry, order.sails[i], order.panels) }
}

pub fn parse(text: [u8]) -> Order {
  claim succeeds == (json.decode_strict<OrderFile>(text) returns file and is_valid(file))
  claim if succeeds { is_order_of(json.decode_strict<OrderFile>(text), result) }

  file = json.decode_strict<OrderFile>(text) catch e { fail InvalidOrder { message: "{e}" } }
  Order.of(file)
}

pub fn Order.of(file: OrderFile) -> Order {
  claim succeeds == is_valid(file)
  claim if succeeds { is_order_of(file, result) }

  check_unique(file.rolls.map(roll => roll.name), "two rolls")
  check_unique(file.sails.map(sail => sail.name), "two sails")
  for roll in file.rolls {
    if roll.flaws.first_where(flaw => not roll.meets(flaw)) is some(flaw) {
      fail InvalidOrder { message: "the flaw at {flaw.describe()} is off roll {roll.name}" }
    }

    if roll.used > roll.length {
      fail InvalidOrder { message: "roll {roll.name} has {roll.used} mm used of {roll.length} mm" }
    }
  }

  if file.sections > file.pieces.size + max_extra_sections {
    fail InvalidOrder { message: "there are too many sections to number another" }
  }

  var order = Order { given: file, rolls: file.rolls }
  for done, sail in file.sails {
    invariant order.given == file and order.rolls == file.rolls and order.sails.size == done

    // The next sail's name is new, since it's new in the file.
    invariant every i in 0..done { order.sails[i].name == file.sails[i].name }

    order.add_sail(sail)
  }

  order
}

fn check_unique(names: [Name], subject: Str) {
  claim succeeds == are_distinct(names)

  var seen = Set<Text>()
  for name in names {
    if not seen.add(name) { fail InvalidOrder { message: "{subject} are named {name}" } }
  }
}

fn Order.add_sail(edit self, sail: SailEntry) {
  proved require every other in @sails { other.name != sail.name }
  claim succeeds == is_valid_sail(sail)
  claim @given == old @given and @rolls == old @rolls and (old @panels).is_prefix_of(@panels)
  claim if succeeds {
    @sails.last() is some(added)
      and @sails == old @sails + [added]
      and is_sail_of(sail, added, @panels)
  }

  if sail.panels.is_empty() {
    fail InvalidOrder { message: "sail {sail.name} has no panels" }
  }

  check_unique(sail.panels.map(panel => panel.name), "two panels of {sail.name}")
  mates = find_mates(sail)
  check_cloth_of_pairs(sail, mates)
  first = @panels.size
  panels = List.filled_by(mates.size, index => {
    PanelEntry { name, cloth, length, width, thread } = sail.panels[index]
    mate = mates[index].map(other => Size(first + other))
    Panel { name, sail: @sails.size, cloth, length, width, thread, mate }
  })

  indexes = List.filled_by(panels.size, index => Size(first + index))
  @panels.append(panels)
  @sails.push(Sail { name: sail.name, panels: indexes })
}

spec fn are_mates_of(panels: [PanelEntry], pairs: [(Name, Name)], mates: [Size?]) -> Bool {
  mates.size == panels.size and every i, mate in mates {
    (if mate is some(other) { other < mates.size and other != i and mates[other] == i })
      and every j, panel in panels { (mate == j) == are_paired(pairs, panels[i].name, panel.name) }
  }
}

// Returns each panel's mate, as an index into the sail's own panels.
fn find_mates(sail: SailEntry) -> List<Size?> {
  proved require are_distinct(sail.panels.map(panel => panel.name))
  claim succeeds == has_valid_pairs(sail.panels, sail.pairs)
  claim if succeeds { are_mates_of(sail.panels, sail.pairs, result) }

  indexes = indexes_by_name(sail.panels)
  var mates = List<Size?>.filled(sail.panels.size, none)
  for done, (first, second) in sail.pairs {
    invariant are_mates_of(sail.panels, sail.pairs[..done], mates)
    invariant every i, panel in sail.panels {
      (mates[i] is none) == every k in 0..done { not names_panel(sail.pairs[k], panel.name) }
    }

    a = indexes.get(first) else fail sail.unknown_panel(first)
    b = indexes.get(second) else fail sail.unknown_panel(second)
    if mates[a] is not none or mates[b] is not none or a == b {
      name = if mates[a] is not none { first } else { second }
      fail InvalidOrder { message: "{sail.name}/{name} is paired twice" }
    }

    mates[a] = b
    mates[b] = a
  }

  mates
}

fn check_cloth_of_pairs(sail: SailEntry, mates: [Size?]) {
  proved require are_mates_of(sail.panels, sail.pairs, mates)
  claim succeeds == has_pairs_of_one_cloth(sail)

  for index, panel in sail.panels {
    mate = sail.panels[mates[index] else continue]
    if mate.cloth != panel.cloth {
      halves = "{panel.name} and {mate.name}"
      fail InvalidOrder {
        message: "sail {sail.name} pairs {halves}, which are of different cloths",
      }
    }
  }
}

fn indexes_by_name(panels: [PanelEntry]) -> Map<Text, Size> {
  claim every name, index in result { index < panels.size and panels[index].name == name }
  claim every panel in panels { result.has(panel.name) }

  var indexes = Map<Text, Size>()
  for index, panel in panels { indexes[panel.name] = index }
  indexes
}

fn SailEntry.unknown_panel(self, name: Name) -> InvalidOrder {
  InvalidOrder { message: "sail {@name} has no panel {name} to pair" }
}
