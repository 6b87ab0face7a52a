import random
import ./samples { Sizes, area, ledger_of }

// The panels that are planned on each roll.
fn planned(book: Ledger) -> List<List<Size>> {
  Layout.search(book).strips.map(each => {
    each.rows.flat_map(row => row.panels.map(((panel, _)) => panel)).sorted()
  })
}

fn cut_all(edit book: Ledger) {
  var layout = Layout.search(book)
  while layout.take_next_row() is some((roll, row)) { book.take_row(roll, row.spots()) }
  for piece in 0..book.pieces.size { book.mark_cut(piece) }
}

test "a narrow panel leaves the wide roll alone, unless it can share a row there" {
  rolls: [Sizes] = [(1000, 150), (1000, 60)]
  expect planned(ledger_of(rolls, [[(100, 60)]])) == [[], [0]]
  expect planned(ledger_of(rolls, [[(100, 60), (200, 90)]])) == [[0, 1], []]
}

test "a sail still fits if its longer panels would take the widest one's only place" {
  book = ledger_of([(100, 90), (100, 50)], [[(100, 20), (99, 20), (98, 30), (50, 70)]])
  expect planned(book) == [[1, 3], [0, 2]]
}

test "a sail that doesn't fit takes no cloth from those after it" {
  book = ledger_of([(250, 100)], [[(100, 100)], [(100, 100), (60, 100)], [(150, 100)]])
  expect planned(book) == [[0, 3]]
  expect Layout.search(book).stuck_on == Map.of_pairs([(Size(1), Size(2))])
}

test "a pair isn't split, even if each half would fit on a roll of its own" {
  sails: [List<Sizes>] = [[(100, 100), (100, 100)]]
  expect planned(ledger_of([(199, 100), (199, 100)], sails)) == [[0], [1]]
  expect planned(ledger_of([(199, 100), (199, 100)], sails, [(0, 1)])) == [[], []]
  expect planned(ledger_of([(199, 100), (200, 100)], sails, [(0, 1)])) == [[], [0, 1]]
}

test "half of a pair is recut alone if its roll has room, and otherwise with its mate" {
  (length, expected) = each((300, [List<Size>.filled(1, 0), []]), (299, [[], [0, 1]]))
  var book = ledger_of([(length, 100), (500, 100)], [[(100, 100), (100, 100)]], [(0, 1)])
  cut_all(edit book)
  book.add_flaw(0, area(5, 5, 1, 1))
  expect planned(book) == expected
}

test "a good mate is kept if the pair has nowhere to move to" {
  var book = ledger_of([(200, 100), (199, 100)], [[(100, 100), (100, 100)]], [(0, 1)])
  cut_all(edit book)
  book.add_flaw(0, area(5, 5, 1, 1))
  cut_all(edit book)
  expect book.cut_piece(0) is none and book.cut_piece(1) == 1 and book.used == [200, 0]
}

test "the earliest sail's row is cut first" {
  var layout = Layout.search(ledger_of([(100, 100), (100, 50)], [[(100, 50)], [(100, 100)]]))
  expect layout.take_next_row()?.0 == 1 and layout.take_next_row()?.0 == 0
  expect layout.is_empty() and layout.take_next_row() is none
}

test "the ledger accepts every row, and each sail is cut whole or not at all" (
  sample: samples.Sample,
) {
  var book = Ledger.new(sample.order())
  left_out = Layout.search(book).stuck_on
  cut_all(edit book)
  expect book.pieces.all(piece => piece.is_good())
  for index, panel in book.order.panels {
    expect (book.cut_piece(index) is none) == left_out.has(panel.sail)
  }
}

test "an early sail's recut takes a later sail's room" {
  var book = ledger_of([(200, 100)], [[(100, 100)], [(100, 100)]])
  var layout = Layout.search(book)
  (roll, row) = layout.take_next_row() else panic("there are two rows")
  book.take_row(roll, row.spots())
  book.scrap(0, :jammed)
  layout.revise(book)
  expect layout.stuck_on.keys() == [1] and layout.take_next_row()?.1.spots()[0].panel == 0
}

// A sail is planned whole or not at all, with each pair on one roll and no panel that's not needed.
fn Layout.check_is_whole(self, book: Ledger) {
  var rolls = book.order.panels.map(_ => List<Size>())
  for roll, each in @strips {
    for (panel, _) in each.rows.flat_map(row => copy row.panels) { rolls[panel].push(roll) }
  }

  good = List.filled_by(rolls.size, panel => {
    book.pieces.first_where(piece => piece.panel == panel and piece.is_good())?.roll
  })

  for index, panel in book.order.panels {
    if @stuck_on.has(panel.sail) {
      expect rolls[index].is_empty()
    } else if good[index] is some(roll)
        and panel.mate is some(mate)
        and rolls[mate].any(to => to != roll) {
      expect rolls[index] == rolls[mate]  // The pair is moving.
    } else if good[index] is not none {
      expect rolls[index].is_empty()
    } else {
      expect rolls[index].size == 1
      if panel.mate is some(mate) {
        expect rolls[index].first() == (rolls[mate].first() else good[mate])
      }
    }
  }
}

// Cuts some rows from short rolls, with flaws and lost pieces between them.
fn check_revisions(seed: Int) {
  var rng = random.new(seed)
  sails = samples.random_sails(edit rng, sails: 4, panels_each: 4)
  var book = ledger_of([(14, 6), (14, 8), (14, 7)], sails, [(0, 1), (4, 6), (8, 9), (10, 11)])
  var layout = Layout.search(book)
  for _ in 0..12 {
    if layout.take_next_row() is some((roll, row)) { book.take_row(roll, row.spots()) }
    if rng.below(4) == 0 and not book.pieces.is_empty() {
      book.scrap(rng.below(book.pieces.size), :jammed)
    } else {
      book.add_flaw(rng.below(3), area(rng.below(14), rng.below(6), 1, 1))
    }

    // `revise` seldom prefers the mended layout, so that's checked by itself too.
    var mended = copy layout
    mended.mend(book)
    mended.check_is_whole(book)
    layout.revise(book)
    layout.check_is_whole(book)
  }
}

test "a revised or mended layout still plans each sail whole, once, with its pairs together" {
  for seed in 0..200 { check_revisions(seed) }
}

test "from any seed, a revised or mended layout plans each sail whole and once" (seed: Int) {
  check_revisions(seed)
}

// The panels that are planned although they have a good piece, which will then be scrapped.
fn Layout.cut_twice(self, book: Ledger) -> List<Size> {
  @strips
    .flat_map(each => each.rows.flat_map(row => row.spots()))
    .map(spot => spot.panel)
    .filter(panel => roll_of(book, panel) is not none)
}

fn roll_of(book: Ledger, panel: Size) -> Size? {
  book.pieces.first_where(piece => piece.panel == panel and piece.is_good())?.roll
}

// The cloth that a roll needs to finish each of its pairs, with a row for each missing half.
fn length_owed(book: Ledger, roll: Size) -> Int {
  var length = 0
  for index, panel in book.order.panels {
    if roll_of(book, index) is none and roll_of(book, panel.mate else continue) == roll {
      length += panel.roll_length()
    }
  }

  length
}

// Cuts an order of pairs while jams ruin some pieces. The last roll could take every sail, so
// there's never a need to give up one's piece for another's sake.
fn check_halves_are_kept(seed: Int) {
  var rng = random.new(seed)
  sails = samples.random_sails(edit rng, sails: 4, panels_each: 3)
  var book = ledger_of([(16, 6), (16, 7), (500, 30)], sails, [(0, 1), (3, 4), (6, 7), (9, 10)])
  var layout = Layout.search(book)
  while layout.take_next_row() is some((roll, row)) {
    book.take_row(roll, row.spots())

    // If nothing has gone wrong, nothing more is lost.
    doomed = layout.cut_twice(book).size
    layout.revise(book)
    expect layout.cut_twice(book).size <= doomed

    if book.pieces.size < 20 and rng.below(3) == 0 {
      book.scrap(rng.below(book.pieces.size), :jammed)
      layout.revise(book)
    }

    for panel in layout.cut_twice(book) {
      home = roll_of(book, panel) else panic("it has a good piece")
      expect length_owed(book, home) > book.remaining(home)
    }
  }
}

test "a good half is scrapped only if its roll is too short to finish its pairs" {
  for seed in 0..500 { check_halves_are_kept(seed) }
}

test "from any seed, a good half is scrapped only if its roll is too short" (seed: Int) {
  check_halves_are_kept(seed)
}

test "a wide sail isn't left out while the sail that took its roll could use a narrow one" {
  sails: [List<Sizes>] = [[(2000, 700), (2000, 700)], [(2000, 1300)]]
  expect planned(ledger_of([(3000, 1400), (100_000, 910)], sails, [(0, 1)])) == [[2], [0, 1]]
}

test "a long sail isn't left out while the sail that took its roll could use a remnant" {
  sails: [List<Sizes>] = [[(2500, 900)], [(8000, 900)]]
  expect planned(ledger_of([(10_000, 910), (7000, 910)], sails)) == [[1], [0]]
}

// These orders are built from a known answer, in which each panel has a row of its own.
fn sails_of_any_size(edit rng: random.Rng) -> List<List<Sizes>> {
  List.filled_by(1 + rng.below(5), _ => {
    List.filled_by(2 + rng.below(3), _ => Sizes((1 + rng.below(12), 1 + rng.below(12))))
  })
}

// Each roll is just long enough for the panels that are too wide for the next narrower one.
fn rolls_by_width(panels: [Sizes]) -> List<Sizes> {
  [4, 8, 12].map(width => {
    own = panels.filter(panel => width - 4 < panel.1 <= width)
    Sizes((max(own.sum(panel => Int(panel.0)), 1), width))
  })
}

// One roll is just long enough for the long panels, and each short one has a remnant.
fn rolls_by_length(panels: [Sizes]) -> List<Sizes> {
  long = panels.filter(panel => panel.0 > 6).sum(panel => Int(panel.0))
  [Sizes((max(long, 1), 12))] + List.filled(panels.count(panel => panel.0 <= 6), Sizes((6, 12)))
}

test "every sail gets cloth if each panel has a row on the smallest roll that fits it" (seed: Int) {
  var rng = random.new(seed)
  sails = sails_of_any_size(edit rng)
  panels = sails.flat_map(sail => copy sail)
  var rolls = each(rolls_by_width(panels), rolls_by_length(panels))
  rng.shuffle(edit rolls)
  expect Layout.search(ledger_of(rolls, sails)).stuck_on.is_empty()
}

test "once a flaw spoils a whole roll, every sail still gets a row on the others" (seed: Int) {
  var rng = random.new(seed)
  sails = sails_of_any_size(edit rng)
  panels = sails.flat_map(sail => copy sail)
  rolls = each(rolls_by_width(panels), rolls_by_length(panels))
  var book = ledger_of([Sizes((1000, 12))] + rolls, sails)
  var layout = Layout.search(book)
  book.add_flaw(0, area(0, 0, 1000, 12))
  layout.revise(book)
  expect layout.stuck_on.is_empty()
}
