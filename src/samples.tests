// Small orders for the tests of several modules.
import ./cloth { Area, Extent }
import ./orders { Order, Panel, Roll, Sail }

pub type Sizes = (Extent, Extent)

// Builds an order from lengths and widths. The rolls are named A, B and so on, the sails s0, s1,
// and the panels p0, p1 through the whole order.
pub fn order_of(rolls: [Sizes], sails: [List<Sizes>], pairs: [(Size, Size)] = []) -> Order {
  var order = Order { rolls: [], sails: [], panels: [] }
  for i, (length, width) in rolls {
    order.rolls.push(Roll { name: "{Char(u8('A' + i))}", length, width })
  }

  for sail, sizes in sails {
    order.sails.push(Sail { name: "s{sail}", panels: [] })
    for (length, width) in sizes {
      order.sails[sail].panels.push(order.panels.size)
      name = "p{order.panels.size}"
      order.panels.push(Panel { name, sail, length, width, thread: :length })
    }
  }

  for (first, second) in pairs {
    order.panels[first].mate = second
    order.panels[second].mate = first
  }

  order
}

pub fn area(along: Int, across: Int, length: Int, width: Int) -> Area {
  Area { along, across, length, width }
}
