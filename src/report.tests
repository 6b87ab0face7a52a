import ./foreman { Foreman }
import ./orders { Panel }
import ./protocol { Flaw, PieceNumber, Report }
import ./samples { Sizes, area, ledger_of, order_of }

// Runs two sails on one table, which makes these reports after it gets the first section.
fn report_after(reports: [Report]) -> Text {
  var boss = Foreman(ledger_of([(350, 100)], [[(100, 100)], [(100, 50), (100, 50)]]), 1)
  for report in [Report.ready] + reports {
    boss.hear(0, report, 0s)
    boss.dispatch(0s)
  }

  outcome(boss.finish())
}

fn cut(piece: Int) -> Report { :cut(PieceNumber { piece }) }

test "the report has bundles, incomplete sails, scrap, and the cloth left with its flaws" {
  flaw = Report.flaw(Flaw { roll: "A", area: area(190, 70, 100, 5) })
  across_roll = Report.flaw(Flaw { roll: "A", area: area(260, 0, 1, 100) })
  expect report_after([cut(1), :ready, cut(2), cut(3), flaw, across_roll, :ready]) == """
    Ready for sewing:
      s0
        p0: piece 1, roll A, 0-100 mm along, 0-100 mm across
    Incomplete:
      s1 (no room for p2)
        p1: piece 2, roll A, 100-200 mm along, 0-50 mm across
        p2: missing
    Scrap, not to be sewn:
      piece 3 (s1/p2): it crosses a flaw
    Cloth:
      A: 200 mm used + 150 mm left = 350 mm
        flaw at 0-90 mm along, 70-75 mm across, from the new end
        flaw at 60-61 mm along, 0-100 mm across, from the new end

    """
}

test "a piece that's still on a table when the run stops isn't bundled" {
  expect report_after([]) == """
    Ready for sewing: none
    Incomplete:
      s0 (the run stopped early)
        p0: missing
      s1 (the run stopped early)
        p1: missing
        p2: missing
    Scrap, not to be sewn:
      piece 1 (s0/p0): its table never reported it cut
    Cloth:
      A: 100 mm used + 250 mm left = 350 mm

    """
}

test "a stopped run knows that a late flaw left no room for a sail" {
  flaw = Report.flaw(Flaw { roll: "A", area: area(100, 0, 200, 100) })
  expect report_after([cut(1), flaw]).contains("s1 (no room for p1)")
}

test "a roll that's used up has no flaws left, even one that overhung its end" {
  var book = Ledger.new(order_of([(100, 100)], [[(100, 50)]]))
  book.take_row(0, [ledger.Spot { panel: 0, along: 0, across: 0 }])
  book.add_flaw(0, area(90, 60, 20, 5))
  expect cloth_left(book) == "  A: 100 mm used + 0 mm left = 100 mm\n"
}

// The rolls could take every sail, but for one panel that's too wide for them.
test "the panel that doesn't fit is named, along with any mate" (
  sample: samples.Sample,
  pick: Size,
) {
  shape = sample.order()
  if shape.panels.is_empty() { return }

  culprit = Size(pick % shape.panels.size)
  Panel { sail, mate, .. } = shape.panels[culprit]
  sails = shape.sails.map(each => each.panels.map(index => {
    Sizes(
      (shape.panels[index].length, if index == culprit { 11 } else { shape.panels[index].width })
    )
  }))

  pairs: List<(Size, Size)> = if mate is some(other) { [(culprit, other)] } else { [] }
  order = order_of([(1_000_000, 10)], sails, pairs)

  named = order.sails[sail].panels.filter(index => index == culprit or index == mate)
  blame =
    (if named.size == 2 { "the pair " } else { "" }) + named.map(index => "p{index}").join(" and ")
  book = Ledger.new(order)
  expect plan(book, Layout.new(book)).ends_with("Left out: s{sail}, with no room for {blame}\n")
  expect outcome(Foreman(book, 1).finish()).contains("  s{sail} (no room for {blame})\n")
}
