import sim
import tasks
import ./samples { area, order_of }

// Panels 0 and 1 are a pair, and have been laid side by side on roll 0.
fn with_pair_laid() -> Ledger {
  sails: [List<samples.Sizes>] = [[(100, 40), (100, 40), (50, 50)]]
  var ledger = Ledger.new(order_of([(1000, 100), (500, 100)], sails, [(0, 1)]))
  ledger.take_row(0, [
    Spot { panel: 0, along: 0, across: 0 },
    Spot { panel: 1, along: 0, across: 40 },
  ])
  ledger
}

fn Ledger.states(self) -> List<State> { @pieces.map(piece => piece.state) }

test "a row uses the cloth up to its end, including what it skips" {
  var ledger = with_pair_laid()
  expect ledger.used == [100, 0]
  ledger.take_row(0, [Spot { panel: 2, along: 130, across: 0 }])
  expect ledger.used == [180, 0] and ledger.remaining(0) == 820 and ledger.remaining(1) == 500
}

test "a flaw scraps a piece that's already cut, but not one that it only touches" {
  var ledger = with_pair_laid()
  for piece in 0..2 { ledger.mark_cut(piece) }
  ledger.add_flaw(0, area(99, 39, 5, 1))
  expect ledger.states() == [:scrapped(:flawed), :cut]
  expect ledger.cut_piece(0) is none and ledger.cut_piece(1) == 1
}

test "cutting a scrapped piece doesn't make it good" {
  var ledger = with_pair_laid()
  ledger.scrap(0, :jammed)
  ledger.mark_cut(0)
  expect ledger.states() == [:scrapped(:jammed), :uncut]
}

test "a recut on the same roll keeps the mate" {
  var ledger = with_pair_laid()
  ledger.scrap(0, :jammed)
  ledger.take_row(0, [Spot { panel: 0, along: 100, across: 0 }])
  expect ledger.states() == [:scrapped(:jammed), :uncut, :uncut]
}

test "a recut on another roll scraps the mate, whichever of them is laid first" {
  var ledger = with_pair_laid()
  ledger.scrap(0, :jammed)
  ledger.mark_cut(1)
  ledger.take_row(1, [Spot { panel: each(0, 1), along: 0, across: 0 }])
  expect ledger.states() == [:scrapped(:jammed), :scrapped(:unmatched), :uncut]
}

test "a row that overlaps, crosses a flaw, overhangs or reuses cloth is stopped" {
  sim.allow_panics(1)
  (along, across) = each((100, 39), (200, 0), (100, 51), (951, 0), (99, 50))
  expect tasks.isolated(() => {
    var ledger = with_pair_laid()
    ledger.add_flaw(0, area(210, 10, 1, 1))
    ledger.take_row(0, [Spot { panel: 0, along: 100, across: 0 }, Spot { panel: 2, along, across }])
  }) fails tasks.StopReport { .. }
}

test "a row with a panel of another cloth is stopped" {
  sim.allow_panics(1)
  var file = samples.file_of([(100, 100)], [[(100, 100)]])
  (of_roll, of_panel): (orders.Name?, orders.Name?) =
    each(("heavy", none), (none, "heavy"), ("heavy", "Heavy"))
  file.rolls[0].cloth = of_roll
  file.sails[0].panels[0].cloth = of_panel
  expect tasks.isolated(() => {
    var ledger = Ledger.new(samples.read_order(file))
    ledger.take_row(0, [Spot { panel: 0, along: 0, across: 0 }])
  }) fails tasks.StopReport { .. }
}
