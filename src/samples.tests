// Small orders for the tests of several modules.
import random
import ./cloth { Area, Extent }
import ./ledger { Ledger }
import ./orders { Name, Order, OrderFile, PanelEntry, Roll, SailEntry }

pub type Sizes = (Extent, Extent)

// Writes an order from lengths and widths. The rolls are named A, B and so on, the sails s0, s1,
// and the panels p0, p1 through the whole order.
pub fn file_of(rolls: [Sizes], sails: [List<Sizes>], pairs: [(Size, Size)] = []) -> OrderFile {
  var file = OrderFile { rolls: [], sails: [] }, sail_of = List<Size>()
  for i, (length, width) in rolls {
    file.rolls.push(Roll { name: "{Char(u8('A' + i))}", length, width })
  }

  for sail, sizes in sails {
    file.sails.push(SailEntry { name: "s{sail}", panels: [] })
    for (length, width) in sizes {
      file.sails[sail].panels.push(PanelEntry {
        name: "p{sail_of.size}",
        length,
        width,
        thread: :length,
      })

      sail_of.push(sail)
    }
  }

  for (first, second) in pairs {
    file.sails[sail_of[first]].pairs.push(("p{first}", "p{second}"))
  }

  file
}

pub fn read_order(file: OrderFile) -> Order {
  Order.of(file) catch e { panic("{e.message}") }
}

pub fn order_of(rolls: [Sizes], sails: [List<Sizes>], pairs: [(Size, Size)] = []) -> Order {
  read_order(file_of(rolls, sails, pairs))
}

pub fn ledger_of(rolls: [Sizes], sails: [List<Sizes>], pairs: [(Size, Size)] = []) -> Ledger {
  Ledger.new(order_of(rolls, sails, pairs))
}

pub fn area(along: Int, across: Int, length: Int, width: Int) -> Area {
  Area { along, across, length, width }
}

// Generated orders use small numbers, so that panels, flaws and the ends of rolls often meet.
pub type Side = Int where 1 <= it <= 6
pub type Along = Int where 0 <= it < 40
pub data SampleFlaw { along: Along, across: Side, length: Side, width: Side }
pub data SampleRoll { length: Along, width: Side, flaws: List<SampleFlaw> }
pub data SamplePanel { length: Side, width: Side, thread: orders.Thread, role: Role }
pub type Role = begins_sail | plain | pairs_with_last
pub data Sample { rolls: List<SampleRoll>, panels: List<SamplePanel> }

pub fn SampleFlaw.area(self) -> Area { area(@along, @across - 1, @length, @width) }

pub fn Sample.order(self) -> Order {
  var sails = List<List<Sizes>>(), pairs = List<(Size, Size)>()
  for index, panel in @panels {
    if index == 0 or panel.role is :begins_sail {
      sails.push([])
    } else if panel.role is :pairs_with_last and pairs.last()?.1 != index - 1 {
      pairs.push((index - 1, index))
    }

    sails[sails.size - 1].push((panel.length, panel.width))
  }

  rolls = @rolls.first_items(4)
  var file = file_of(rolls.map(roll => Sizes((roll.length + 10, roll.width + 4))), sails, pairs)
  var threads = @panels.map(panel => panel.thread)
  for edit sail in file.sails {
    for edit panel in sail.panels { panel.thread = threads.remove(0) }
  }

  // An order that has a flaw wholly off its roll is refused.
  for index, edit roll in file.rolls {
    roll.flaws = rolls[index].flaws.map(flaw => flaw.area()).filter(flaw => roll.meets(flaw))
    roll.flaws.truncate(4)
  }

  read_order(file)
}

// Generated lists are mostly short, so larger orders are drawn from a seed.
pub fn random_sails(edit rng: random.Rng, sails: Size, panels_each: Size) -> List<List<Sizes>> {
  List.filled_by(sails, _ => {
    List.filled_by(panels_each, _ => Sizes((1 + rng.below(6), 1 + rng.below(6))))
  })
}

// Gives the rolls these cloths in turn, and each panel one at random. All the paired panels of a
// sail get the same one.
pub fn deal_cloths(edit file: OrderFile, edit rng: random.Rng, cloths: [Name?]) {
  for index, edit roll in file.rolls { roll.cloth = cloths[index % cloths.size] }
  for edit sail in file.sails {
    of_pair = rng.below(cloths.size)
    for edit panel in sail.panels {
      is_paired = sail.pairs.any(pair => pair.0 == panel.name or pair.1 == panel.name)
      panel.cloth = cloths[if is_paired { of_pair } else { rng.below(cloths.size) }]
    }
  }
}
