// What the command prints for people to read.
must not panic

import ./cloth { Area }
import ./foreman { Outcome }
import ./layout { Layout }
import ./ledger { Ledger }
import ./orders { Order, Roll }

// Lists the rows that a run would cut if nothing went wrong.
pub fn plan(book: Ledger, proposed: Layout) -> Text {
  proved require proposed.is_rest_of(book)

  order = book.order
  var text = ""
  if not book.pieces.is_empty() {
    good = book.pieces.count(piece => piece.is_good())
    text.add("Already cut: {good} of {order.panels.size} panels\n")
  }

  for index, roll in order.rolls {
    strip = proposed.strips[index]
    text.add("Roll {title_of(roll)}: {strip.end()} of {roll.length} mm\n")
    for row in strip.rows {
      text.add("  row at {row.start}-{row.end} mm\n")
      for (panel, area) in row.panels { text.add("    {order.label(panel)}: {area.describe()}\n") }
    }
  }

  for sail, panel in proposed.panels_to_name(book) {
    text.add("Left out: {order.sails[sail].name}, with {no_room_for(order, panel)}\n")
  }

  text
}

fn title_of(roll: Roll) -> Text {
  if roll.cloth is some(name) { "{roll.name} ({name})" } else { roll.name }
}

// The layout places a pair as one, so either half may be to blame.
fn no_room_for(order: Order, panel: Size) -> Text {
  require panel < order.panels.size

  mate = order.panels[panel].mate else return "no room for {order.panels[panel].name}"
  (first, second) = (min(panel, mate), max(panel, mate))
  "no room for the pair {order.panels[first].name} and {order.panels[second].name}"
}

// Lists the bundles, the incomplete sails, the scrap, the cloth that's left and any dropped tables.
pub fn outcome(ending: Outcome) -> Text {
  book = ending.book
  var bundles = "", incomplete = ""
  for index, sail in book.order.sails {
    if book.bundle(sail.panels) is some(pieces) {
      bundles.add("  {sail.name}\n")
      for piece in pieces { bundles.add(piece_line(ending, piece)) }
    } else {
      incomplete.add(incomplete_sail(ending, index))
    }
  }

  part("Ready for sewing", bundles)
    + part("Incomplete", incomplete)
    + part("Scrap, not to be sewn", scrap(book))
    + part("Cloth", cloth_left(book))
    + dropped_tables(ending)
}

fn part(title: Str, lines: Str) -> Text {
  if lines.is_empty() { "{title}: none\n" } else { "{title}:\n{lines}" }
}

fn piece_line(ending: Outcome, index: Size) -> Text {
  require index < ending.book.pieces.size
  claim if ending.to_inspect.has(index) { result.ends_with(", inspect before sewing\n") }

  book = ending.book
  piece = book.pieces[index]
  panel = book.order.panels[piece.panel].name
  roll = book.order.rolls[piece.roll].name
  mark = if ending.to_inspect.has(index) { ", inspect before sewing" } else { "" }
  "    {panel}: piece {index + 1}, roll {roll}, {piece.area.describe()}{mark}\n"
}

fn incomplete_sail(ending: Outcome, index: Size) -> Text {
  require index < ending.book.order.sails.size

  book = ending.book
  sail = book.order.sails[index]
  why = match ending.no_room_for.get(index) {
    some(panel) => no_room_for(book.order, panel)
    none => "the run stopped early"
  }

  var text = "  {sail.name} ({why})\n"
  for panel in sail.panels {
    text.add(match book.cut_piece(panel) {
      some(piece) => piece_line(ending, piece)
      none => "    {book.order.panels[panel].name}: missing\n"
    })
  }

  text
}

fn scrap(book: Ledger) -> Text {
  var text = ""
  for index, piece in book.pieces {
    :scrapped(reason) = piece.state else continue
    text.add("  {book.describe(index)}: {reason.description}\n")
  }

  text
}

// The flaws that remain are measured from the roll's new end, as the next order will need them.
fn cloth_left(book: Ledger) -> Text {
  var text = ""
  for index, roll in book.order.rolls {
    used = book.used[index]
    left = book.remaining(index)
    text.add("  {title_of(roll)}: {used} mm used + {left} mm left = {roll.length} mm\n")
    for flaw in book.flaws[index] {
      if flaw.end() <= used or used == roll.length { continue }
      along = max(flaw.along - used, 0)
      rest = Area { ..flaw, along, length: flaw.end() - used - along }
      text.add("    flaw at {rest.describe()}, from the new end\n")
    }
  }

  text
}

fn dropped_tables(ending: Outcome) -> Text {
  var lines = ""
  for station, drop in ending.drops {
    if drop is some(reason) { lines.add("  table {station + 1}: {reason.description()}\n") }
  }

  if lines.is_empty() { "" } else { part("Dropped tables", lines) }
}
