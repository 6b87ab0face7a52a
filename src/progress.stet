// Writes what a run has done into its order, and reads the pieces back. People edit these by hand,
// so each is held to the ledger's rules.
must not panic

import ./cloth { Area }
import ./ledger { Ledger, Piece, State }
import ./orders { InvalidOrder, Order, OrderFile, PieceEntry, PieceState, Roll, SectionCount }

table Fault     | description: Str {
  misnumbered   | "is misnumbered"
  unknown_sail  | "names an unknown sail"
  unknown_panel | "names an unknown panel"
  unknown_roll  | "names an unknown roll"
  wrong_size    | "isn't its panel's size, lying with the thread"
  off_the_side  | "goes outside its roll's width"
  on_new_cloth  | "goes outside its roll's used part"
  overlapping   | "overlaps an earlier piece"
  cut_twice     | "is a second good piece for its panel"
  split_pair    | "is on a different roll from its mate"
}

pub fn read_pieces(order: Order) -> List<Piece> {
  var pieces = List<Piece>()
  for index, entry in order.given.pieces {
    piece = next_piece(order, pieces, entry) catch fault {
      fail InvalidOrder { message: "piece {index + 1} {fault.description}" }
    }

    pieces.push(piece)
  }

  pieces
}

fn next_piece(order: Order, earlier: [Piece], entry: PieceEntry) -> Piece {
  if entry.piece != earlier.size + 1 { fail Fault.misnumbered }

  piece = piece_of(order, entry)
  if earlier.any(other => other.roll == piece.roll and other.area.overlaps(piece.area)) {
    fail Fault.overlapping
  }

  if not piece.is_good() { return piece }

  mate = order.panels[piece.panel].mate
  for other in earlier {
    if not other.is_good() { continue }
    if other.panel == piece.panel { fail Fault.cut_twice }
    if other.panel == mate and other.roll != piece.roll { fail Fault.split_pair }
  }

  piece
}

fn piece_of(order: Order, entry: PieceEntry) -> Piece {
  sail = order.sails.first_where(sail => sail.name == entry.sail) else fail Fault.unknown_sail
  panel = sail.panels.first_where(panel => order.panels[panel].name == entry.panel)
    else fail Fault.unknown_panel
  roll = order.rolls.find_where(roll => roll.name == entry.roll) else fail Fault.unknown_roll

  orders.Bounds { along, across, length, width } = entry.area
  shape = order.panels[panel]
  if length != shape.roll_length() or width != shape.roll_width() { fail Fault.wrong_size }
  if across < 0 or across > order.rolls[roll].width - width { fail Fault.off_the_side }
  if along < 0 or along > order.rolls[roll].used - length { fail Fault.on_new_cloth }

  area = shape.area_at(along, across)
  Piece { panel, roll, area, state: state_of(entry.state, order.rolls[roll], area) }
}

fn state_of(given: PieceState, roll: Roll, area: Area) -> State {
  match given {
    :scrap => :scrapped(:earlier)
    :out => :scrapped(:unreported)
    :cut | :inspect if roll.flaws.any(flaw => area.overlaps(flaw)) => :scrapped(:flawed)
    :cut | :inspect => :cut
  }
}

// The order that a later run can go on from. `marked` has the pieces that are to be inspected.
pub fn order_file(book: Ledger, sections: SectionCount, marked: [Size]) -> OrderFile {
  order = book.order
  rolls = List.filled_by(order.rolls.size, index => {
    Roll { ..order.rolls[index], used: book.used[index], flaws: book.flaws[index] }
  })

  pieces = List.filled_by(book.pieces.size, index => entry_for(book, index, marked.has(index)))
  OrderFile { ..order.given, rolls, sections, pieces }
}

fn entry_for(book: Ledger, index: Size, is_marked: Bool) -> PieceEntry {
  require index < book.pieces.size

  piece = book.pieces[index]
  panel = book.order.panels[piece.panel]
  Area { along, across, length, width } = piece.area
  PieceEntry {
    piece: index + 1,
    sail: book.order.sails[panel.sail].name,
    panel: panel.name,
    roll: book.order.rolls[piece.roll].name,
    area: orders.Bounds { along, across, length, width },
    state: match piece.state {
      :uncut => :out
      :cut => if is_marked { :inspect } else { :cut }
      :scrapped(_) => :scrap
    },
  }
}
