import random
import ./foreman { Foreman }
import ./orders { Name, OrderFile, Panel }
import ./progress
import ./protocol { Flaw, PieceNumber, Report }
import ./samples { Sizes, area, ledger_of, order_of }

// Runs two sails on one table, which makes these reports after it gets the first section.
fn report_after(reports: [Report]) -> Text {
  var boss = Foreman(ledger_of([(350, 100)], [[(100, 100)], [(100, 50), (100, 50)]]), 1)
  for report in [Report.ready] + reports {
    boss.hear(0, report, 0s)
    boss.dispatch(0s)
  }

  outcome(boss.finish())
}

fn cut(piece: Int) -> Report { :cut(PieceNumber { piece }) }

test "the report has bundles, incomplete sails, scrap, and the cloth left with its flaws" {
  flaw = Report.flaw(Flaw { roll: "A", area: area(190, 70, 100, 5) })
  across_roll = Report.flaw(Flaw { roll: "A", area: area(260, 0, 1, 100) })
  expect report_after([cut(1), :ready, cut(2), cut(3), flaw, across_roll, :ready]) == """
    Ready for sewing:
      s0
        p0: piece 1, roll A, 0-100 mm along, 0-100 mm across
    Incomplete:
      s1 (no room for p2)
        p1: piece 2, roll A, 100-200 mm along, 0-50 mm across
        p2: missing
    Scrap, not to be sewn:
      piece 3 (s1/p2): it crosses a flaw
    Cloth:
      A: 200 mm used + 150 mm left = 350 mm
        flaw at 0-90 mm along, 70-75 mm across, from the new end
        flaw at 60-61 mm along, 0-100 mm across, from the new end

    """
}

test "a piece that's still on a table when the run stops isn't bundled" {
  expect report_after([]) == """
    Ready for sewing: none
    Incomplete:
      s0 (the run stopped early)
        p0: missing
      s1 (the run stopped early)
        p1: missing
        p2: missing
    Scrap, not to be sewn:
      piece 1 (s0/p0): its table never reported it cut
    Cloth:
      A: 100 mm used + 250 mm left = 350 mm

    """
}

test "a stopped run knows that a late flaw left no room for a sail" {
  flaw = Report.flaw(Flaw { roll: "A", area: area(100, 0, 200, 100) })
  expect report_after([cut(1), flaw]).contains("s1 (no room for p1)")
}

test "a roll that's used up has no flaws left, even one that overhung its end" {
  var book = Ledger.new(order_of([(100, 100)], [[(100, 50)]]))
  book.take_row(0, [ledger.Spot { panel: 0, along: 0, across: 0 }])
  book.add_flaw(0, area(90, 60, 20, 5))
  expect cloth_left(book) == "  A: 100 mm used + 0 mm left = 100 mm\n"
}

// The rolls could take every sail, but for one panel that's too wide for them.
test "the panel that doesn't fit is named, along with any mate" (
  sample: samples.Sample,
  pick: Size,
) {
  shape = sample.order()
  if shape.panels.is_empty() { return }

  culprit = Size(pick % shape.panels.size)
  Panel { sail, mate, .. } = shape.panels[culprit]
  sails = shape.sails.map(each => each.panels.map(index => {
    Sizes(
      (shape.panels[index].length, if index == culprit { 11 } else { shape.panels[index].width })
    )
  }))

  pairs: List<(Size, Size)> = if mate is some(other) { [(culprit, other)] } else { [] }
  order = order_of([(1_000_000, 10)], sails, pairs)

  named = order.sails[sail].panels.filter(index => index == culprit or index == mate)
  blame =
    (if named.size == 2 { "the pair " } else { "" }) + named.map(index => "p{index}").join(" and ")
  book = Ledger.new(order)
  expect plan(book, Layout.search(book)).ends_with("Left out: s{sail}, with no room for {blame}\n")
  expect outcome(Foreman(book, 1).finish()).contains("  s{sail} (no room for {blame})\n")
}

// The sails that `plan` leaves out of an order for just some of the panels, with their pieces.
fn left_out_of_part(file: OrderFile, is_wanted: fn(Panel) -> Bool) -> List<Text> {
  names = samples.read_order(file).panels.filter(is_wanted).map(panel => "{panel.name}")
  var smaller = copy file
  for edit sail in smaller.sails {
    sail.panels.retain(panel => names.has(panel.name))
    sail.pairs.retain(pair => names.has(pair.0))
  }

  smaller.sails.retain(sail => not sail.panels.is_empty())
  smaller.pieces.retain(piece => names.has(piece.panel))
  for index, edit piece in smaller.pieces { piece.piece = index + 1 }

  book = Ledger.new(samples.read_order(smaller))
  Layout.search(book).stuck_on.keys().map(sail => "{book.order.sails[sail].name}")
}

// Why a panel may be named as having no room.
type Grounds = fits_no_roll | short_cloth | stuck

// The panels that may be named for a sail, found by planning smaller orders as the owner could.
fn culprits(book: Ledger, sail: Size, stuck: Size) -> (Grounds, List<Size>) {
  order = book.order
  file = progress.order_file(book, 0, [])
  for index in order.sails[sail].panels {
    names = [index, order.panels[index].mate else index].map(half => copy order.panels[half].name)
    if not left_out_of_part(file, panel => names.has(panel.name)).is_empty() {
      return (:fits_no_roll, [index])
    }
  }

  of_short_cloth = order.sails[sail].panels.filter(index => {
    book.cut_piece(index) is none
      and left_out_of_part(file, panel => panel.cloth == order.panels[index].cloth)
        .has(order.sails[sail].name)
  })

  if of_short_cloth.is_empty() or of_short_cloth.has(stuck) { return (:stuck, [stuck]) }
  (:short_cloth, of_short_cloth)
}

// An order in three cloths that are all rather short, of which some rows may have been cut or lost.
fn tight_ledger(seed: Int) -> Ledger {
  var rng = random.new(seed)
  cloths: [Name?] = [none, "heavy", "red"]
  rolls = List.filled_by(6, _ => Sizes((4 + rng.below(10), 5 + rng.below(4))))
  sails = samples.random_sails(edit rng, sails: 4, panels_each: 4)
  var file = samples.file_of(rolls, sails, [(0, 2), (7, 4), (9, 10)])
  count = 1 + rng.below(3)
  samples.deal_cloths(edit file, edit rng, cloths[..count])

  var book = Ledger.new(samples.read_order(file)), proposed = Layout.search(book)
  for _ in 0..rng.below(2) * rng.below(10) {
    if proposed.take_next_row() is some((roll, row)) { book.take_row(roll, row.spots()) }
  }

  for piece in 0..book.pieces.size {
    if rng.below(3) == 0 { book.scrap(piece, :jammed) } else { book.mark_cut(piece) }
  }

  book.add_flaw(rng.below(6), area(rng.below(4), rng.below(5), 1, 1))
  book
}

// Returns the grounds for each sail that's left out.
fn check_blame(seed: Int) -> List<Grounds> {
  book = tight_ledger(seed)
  proposed = Layout.search(book)
  (planned, reported) = (plan(book, proposed), outcome(Foreman(book, 1).finish()))
  proposed.stuck_on.map((sail, stuck) => {
    (grounds, panels) = culprits(book, sail, stuck)
    reasons = panels.map(panel => no_room_for(book.order, panel))
    expect reasons.any(reason => planned.contains("Left out: s{sail}, with {reason}\n"))
    expect reasons.any(reason => reported.contains("  s{sail} ({reason})\n"))
    grounds
  })
}

test "the plan and the report name a panel that fits no roll, or else one of a cloth that's short" {
  seen = List.filled_by(1000, seed => check_blame(seed)).flat_map(all => copy all)
  expect Grounds.all.all(grounds => seen.has(grounds))
}

test "from any seed, the panel that's named fits no roll, or else its cloth is short" (seed: Int) {
  _ = check_blame(seed)
}
