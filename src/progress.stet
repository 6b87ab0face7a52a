// Writes what a run has done into its order, and reads the pieces back. People edit these by hand,
// so each is held to the ledger's rules.
must not panic

import ./cloth { Area }
import ./ledger { Ledger, Piece, State, follows_thread }
import ./orders { InvalidOrder, Order, OrderFile, PieceEntry, PieceState, Roll, SectionCount }

table Fault     | description: Str {
  misnumbered   | "is misnumbered"
  unknown_sail  | "names an unknown sail"
  unknown_panel | "names an unknown panel"
  unknown_roll  | "names an unknown roll"
  wrong_size    | "isn't its panel's size, lying with the thread"
  off_the_side  | "goes outside its roll's width"
  on_new_cloth  | "goes outside its roll's used part"
  wrong_cloth   | "is on a roll of the wrong cloth"
  overlapping   | "overlaps an earlier piece"
  cut_twice     | "is a second good piece for its panel"
  split_pair    | "is on a different roll from its mate"
}

// Whether the entry names this piece's sail, panel and roll, and gives its area.
spec fn describes(entry: PieceEntry, piece: Piece, order: Order) -> Bool {
  order.panels.get(piece.panel) is some(panel)
    and order.rolls.get(piece.roll) is some(roll)
    and entry.sail == order.sails[panel.sail].name
    and entry.panel == panel.name
    and entry.roll == roll.name
    and entry.area.along == piece.area.along
    and entry.area.across == piece.area.across
    and entry.area.length == piece.area.length
    and entry.area.width == piece.area.width
}

// Whether the entry stands for this piece, which is the right way round and on used cloth. Only
// scrap may be of the wrong cloth.
spec fn is_read_as(entry: PieceEntry, piece: Piece, order: Order) -> Bool {
  if not describes(entry, piece, order) { return false }

  roll = order.rolls[piece.roll]
  is_flawed = any flaw in roll.flaws { piece.area.overlaps(flaw) }
  is_own_cloth = roll.cloth == order.panels[piece.panel].cloth
  follows_thread(piece.area, order.panels[piece.panel])
    and piece.area.end() <= roll.used
    and piece.area.right() <= roll.width
    and match piece.state {
      :cut => entry.state is :cut | :inspect and not is_flawed and is_own_cloth
      :scrapped(:flawed) => entry.state is :cut | :inspect and is_flawed
      :scrapped(:unreported) => entry.state is :out
      :scrapped(:earlier) => entry.state is :scrap
      :uncut | :scrapped(:jammed | :unmatched) => false
    }
}

spec fn can_follow(piece: Piece, earlier: Piece, order: Order) -> Bool {
  (earlier.roll != piece.roll or not earlier.area.overlaps(piece.area))
    and if piece.is_good() and earlier.is_good() {
      earlier.panel != piece.panel
        and if order.panels.get(piece.panel)?.mate == earlier.panel { earlier.roll == piece.roll }
    }
}

// Whether these are the pieces that the entries stand for, and none of them is at fault.
pub spec fn are_read_as(entries: [PieceEntry], pieces: [Piece], order: Order) -> Bool {
  pieces.size == entries.size and every j, piece in pieces {
    entries[j].piece == j + 1
      and is_read_as(entries[j], piece, order)
      and every i in 0..j { can_follow(piece, pieces[i], order) }
  }
}

pub fn read_pieces(order: Order) -> List<Piece> {
  claim if succeeds { are_read_as(order.given.pieces, result, order) }
  claim every valid: List<Piece> {
    if are_read_as(order.given.pieces, valid, order) { succeeds }
  }

  var pieces = List<Piece>()
  for index, entry in order.given.pieces {
    invariant are_read_as(order.given.pieces[..index], pieces, order)

    piece = next_piece(order, pieces, entry) catch fault {
      fail InvalidOrder { message: "piece {index + 1} {fault.description}" }
    }

    pieces.push(piece)
  }

  pieces
}

fn next_piece(order: Order, earlier: [Piece], entry: PieceEntry) -> Piece {
  claim every piece: Piece {
    (succeeds and result == piece)
      == (entry.piece == earlier.size + 1
        and is_read_as(entry, piece, order)
        and every other in earlier { can_follow(piece, other, order) })
  }

  if entry.piece != earlier.size + 1 { fail Fault.misnumbered }

  piece = piece_of(order, entry)
  if earlier.any(other => other.roll == piece.roll and other.area.overlaps(piece.area)) {
    fail Fault.overlapping
  }

  if not piece.is_good() { return piece }

  mate = order.panels[piece.panel].mate
  for other in earlier {
    if not other.is_good() { continue }
    if other.panel == piece.panel { fail Fault.cut_twice }
    if other.panel == mate and other.roll != piece.roll { fail Fault.split_pair }
  }

  piece
}

fn piece_of(order: Order, entry: PieceEntry) -> Piece {
  claim every piece: Piece {
    (succeeds and result == piece) == is_read_as(entry, piece, order)
  }

  sail = order.sails.first_where(sail => sail.name == entry.sail) else fail Fault.unknown_sail
  panel = sail.panels.first_where(panel => order.panels[panel].name == entry.panel)
    else fail Fault.unknown_panel
  roll = order.rolls.find_where(roll => roll.name == entry.roll) else fail Fault.unknown_roll

  orders.Bounds { along, across, length, width } = entry.area
  shape = order.panels[panel]
  if length != shape.roll_length() or width != shape.roll_width() { fail Fault.wrong_size }
  if across < 0 or across > order.rolls[roll].width - width { fail Fault.off_the_side }
  if along < 0 or along > order.rolls[roll].used - length { fail Fault.on_new_cloth }

  area = shape.area_at(along, across)
  state = state_of(entry.state, order.rolls[roll], area)
  if state is :cut and shape.cloth != order.rolls[roll].cloth { fail Fault.wrong_cloth }

  Piece { panel, roll, area, state }
}

fn state_of(given: PieceState, roll: Roll, area: Area) -> State {
  match given {
    :scrap => :scrapped(:earlier)
    :out => :scrapped(:unreported)
    :cut | :inspect if roll.flaws.any(flaw => area.overlaps(flaw)) => :scrapped(:flawed)
    :cut | :inspect => :cut
  }
}

// The order that a later run can go on from. `marked` has the pieces that are to be inspected.
pub fn order_file(book: Ledger, sections: SectionCount, marked: [Size]) -> OrderFile {
  claim result.sails == book.order.given.sails and result.sections == sections
  claim result.rolls.size == book.used.size and every i, roll in result.rolls {
    given = book.order.rolls[i]
    (roll.name, roll.length, roll.width) == (given.name, given.length, given.width)
      and roll.cloth == given.cloth
      and roll.used == book.used[i]
      and roll.flaws == book.flaws[i]
  }

  // Each piece is there, and is written as cut only if it is, and then with any mark.
  claim result.pieces.size == book.pieces.size and every i, entry in result.pieces {
    entry.piece == i + 1
      and describes(entry, book.pieces[i], book.order)
      and (entry.state is :cut | :inspect) == book.is_cut(i)
      and (entry.state is :inspect) == (book.is_cut(i) and marked.has(i))
      and (entry.state is :scrap) == not book.pieces[i].is_good()
  }

  order = book.order
  rolls = List.filled_by(order.rolls.size, index => {
    Roll { ..order.rolls[index], used: book.used[index], flaws: book.flaws[index] }
  })

  pieces = List.filled_by(book.pieces.size, index => entry_for(book, index, marked.has(index)))
  OrderFile { ..order.given, rolls, sections, pieces }
}

fn entry_for(book: Ledger, index: Size, is_marked: Bool) -> PieceEntry {
  require index < book.pieces.size

  piece = book.pieces[index]
  panel = book.order.panels[piece.panel]
  Area { along, across, length, width } = piece.area
  PieceEntry {
    piece: index + 1,
    sail: book.order.sails[panel.sail].name,
    panel: panel.name,
    roll: book.order.rolls[piece.roll].name,
    area: orders.Bounds { along, across, length, width },
    state: match piece.state {
      :uncut => :out
      :cut => if is_marked { :inspect } else { :cut }
      :scrapped(_) => :scrap
    },
  }
}
