// Flaws are written here as text, as people and tables write them, so that their numbers aren't
// limited to what an Area can hold.
import ./foreman { Foreman }
import ./ledger { Ledger }
import ./orders
import ./protocol { Report }

type Corner = Int where -6 <= it <= 6
type Side = Int where 1 <= it <= 12

const roll_side = 4

// The square millimeters of the roll that lie in this rectangle.
fn cloth_under(along: Int, across: Int, length: Int, width: Int) -> List<(Int, Int)> {
  var cells = List<(Int, Int)>()
  for y in 0..roll_side {
    for x in 0..roll_side {
      if along <= y < along + length and across <= x < across + width { cells.push((y, x)) }
    }
  }

  cells
}

fn order_with(flaws: Str) -> orders.Order {
  roll = `"name": "A", "length": ` + "{roll_side}, \"width\": {roll_side}, \"flaws\": [{flaws}]"
  orders.parse("\{\"rolls\": [\{{roll}}], \"sails\": []}")
}

// Returns the flaws that are known once this area has been given, which are none if it's refused.
fn flaws_from_order(area: Str) -> List<Area> {
  order = order_with(area) catch _ { return [] }
  order.rolls[0].flaws
}

fn flaws_from_table(area: Str) -> List<Area> {
  var boss = Foreman(Ledger.new(order_with("")), 1)
  report = Report.parse(`{"type": "flaw", "roll": "A", "area": ` + area + "}") catch _ { return [] }
  boss.hear(0, report, 0s)
  boss.book.flaws[0]
}

test "a flaw marks just the cloth that's under it, whichever edges it hangs over" (
  along: Corner,
  across: Corner,
  length: Side,
  width: Side,
) {
  area = "\{\"along\": {along}, \"across\": {across}, \"length\": {length}, \"width\": {width}}"
  spoiled = cloth_under(along, across, length, width)
  flaws = each(flaws_from_order(area), flaws_from_table(area))
  expect flaws.map(flaw => cloth_under(flaw.along, flaw.across, flaw.length, flaw.width))
    == if spoiled.is_empty() { [] } else { [spoiled] }
}
