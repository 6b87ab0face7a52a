// What the command prints for people to read.
import ./layout { Layout }
import ./ledger { Ledger }

// Lists the rows that a run would cut if nothing went wrong.
pub fn plan(book: Ledger, proposed: Layout) -> Text {
  order = book.order
  var text = ""
  for index, roll in order.rolls {
    strip = proposed.strips[index]
    text.add("Roll {roll.name}: {strip.end()} of {roll.length} mm\n")
    for row in strip.rows {
      text.add("  row at {row.start}-{row.end} mm\n")
      for (panel, area) in row.panels { text.add("    {order.label(panel)}: {area.describe()}\n") }
    }
  }

  for sail, panel in proposed.left_out {
    text.add("Left out: {order.sails[sail].name}, with no room for {order.panels[panel].name}\n")
  }

  text
}
