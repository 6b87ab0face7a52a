// The record of what has happened to the cloth. Every piece passes through here before a table
// hears of it, so the rules in NOTES.md are claims on this type.
must not panic

import ./cloth { Area, Position, covers }
import ./orders { Order, Panel }
import ./progress

pub table ScrapReason | description: Str {
  flawed              | "it crosses a flaw"
  jammed              | "a jam ruined it"
  unmatched           | "its pair moved to another roll"
  unreported          | "its table never reported it cut"
  earlier             | "scrapped in an earlier run"
}

pub type State = uncut | cut | scrapped(ScrapReason)

// One attempt at a panel. A recut is a new piece.
pub data Piece { panel: Size, roll: Size, area: Area, state: State = :uncut }

pub fn Piece.is_good(self) -> Bool {
  claim result == (@state is :uncut | :cut)

  @state is not :scrapped(_)
}

// Whether this is the earlier piece at the same stage or a later one: uncut, cut, and then scrap.
spec fn comes_from(piece: Piece, earlier: Piece) -> Bool {
  piece == Piece { ..earlier, state: piece.state } and match earlier.state {
    :uncut => true
    :cut => piece.state is not :uncut
    :scrapped(_) => piece.state == earlier.state
  }
}

// Scrap keeps the reason that it was first scrapped for.
pub spec fn as_scrap(piece: Piece, reason: ScrapReason) -> Piece {
  if piece.state is :scrapped(_) { piece } else { Piece { ..piece, state: :scrapped(reason) } }
}

// Where a panel's corner is to go. The panel's own sizes give the rest.
pub data Spot { panel: Size, along: Position, across: Position }

pub spec fn follows_thread(area: Area, panel: Panel) -> Bool {
  match panel.thread {
    :length => area.length == panel.length and area.width == panel.width
    :width => area.length == panel.width and area.width == panel.length
  }
}

// `used` and `flaws` have an item for each roll.
pub type Ledger {
  pub readonly order: Order,
  pub readonly used: List<Position>,
  pub readonly flaws: List<List<Area>>,
  pub readonly pieces: List<Piece>,
}
  claim @used.size == @order.rolls.size and @flaws.size == @order.rolls.size
  claim every roll, used in @used { used <= @order.rolls[roll].length }
  claim @pieces.size >= @order.given.pieces.size
  claim every piece in @pieces { piece.roll < @used.size and piece.panel < @order.panels.size }

  // Every piece, even a scrapped one, lies in the used part of its roll, the right way round.
  claim every piece in @pieces {
    piece.area.end() <= @used[piece.roll]
      and piece.area.right() <= @order.rolls[piece.roll].width
      and follows_thread(piece.area, @order.panels[piece.panel])
  }

  // No cloth goes into two pieces.
  claim every i, a in @pieces {
    every j, b in @pieces {
      if i != j and a.roll == b.roll { not a.area.overlaps(b.area) }
    }
  }

  // No good piece crosses a known flaw.
  claim every piece in @pieces {
    if piece.is_good() {
      every flaw in @flaws[piece.roll] { not piece.area.overlaps(flaw) }
    }
  }

  // No good piece is of the wrong cloth.
  claim every piece in @pieces {
    if piece.is_good() {
      @order.rolls[piece.roll].cloth == @order.panels[piece.panel].cloth
    }
  }

  // A panel has at most one good piece, and those of a matched pair are on the same roll.
  claim every i, a in @pieces {
    every j, b in @pieces {
      if i != j and a.is_good() and b.is_good() {
        a.panel != b.panel and if @order.panels[a.panel].mate == b.panel { a.roll == b.roll }
      }
    }
  }

  claim every method { @follows(old self) }

  // Nothing but `mark_cut` makes a piece count as cut.
  claim every method except [mark_cut] { @has_no_cuts_since(old self) }

// The order stays as it was given, used cloth never comes back, and no flaw is forgotten. No piece
// is forgotten, moved or renumbered, and scrap stays scrap.
pub spec fn Ledger.follows(self, earlier: Ledger) -> Bool {
  identical(@order, earlier.order)
    and (every roll, used in earlier.used { @used[roll] >= used })
    and (every roll, known in earlier.flaws {
      every flaw in known { @flaws[roll].has(flaw) }
    })
    and @pieces.size >= earlier.pieces.size
    and every i, piece in earlier.pieces { comes_from(@pieces[i], piece) }
}

pub spec fn Ledger.is_cut(self, piece: Int) -> Bool {
  0 <= piece < @pieces.size and @pieces[piece].state is :cut
}

// Whether there's such a piece, and it crosses no known flaw.
pub spec fn Ledger.is_flawless(self, index: Int) -> Bool {
  @pieces.get(index) is some(piece)
    and every flaw in @flaws[piece.roll] { not piece.area.overlaps(flaw) }
}

pub spec fn Ledger.has_no_cuts_since(self, earlier: Ledger) -> Bool {
  every piece in 0..@pieces.size {
    if @is_cut(piece) { earlier.is_cut(piece) }
  }
}

// Begins with what the order says has been done, and fails if that breaks the rules.
pub fn Ledger.new(take order: Order) -> Ledger {
  claim if succeeds {
    identical(result.order, old order)
      and progress.are_read_as(result.order.given.pieces, result.pieces, result.order)
      and every roll, given in result.order.rolls {
        result.used[roll] == given.used and result.flaws[roll] == given.flaws
      }
  }

  claim every valid: List<Piece> {
    if progress.are_read_as((old order).given.pieces, valid, old order) { succeeds }
  }

  used = order.rolls.map(roll => roll.used)
  flaws = order.rolls.map(roll => roll.flaws)
  pieces = progress.read_pieces(order)
  Ledger { order, used, flaws, pieces }
}

pub fn Ledger.remaining(self, roll: Size) -> Int {
  require roll < @used.size
  claim result >= 0 and @used[roll] + result == @order.rolls[roll].length

  @order.rolls[roll].length - @used[roll]
}

// Whether a new piece for this panel, on this roll, takes the place of an earlier one.
spec fn replaces(order: Order, panel: Size, roll: Size, earlier: Piece) -> Bool {
  earlier.panel == panel
    or (order.panels.get(panel)?.mate == earlier.panel and earlier.roll != roll)
}

spec fn is_laid_at(piece: Piece, roll: Size, spot: Spot) -> Bool {
  piece.panel == spot.panel
    and piece.roll == roll
    and piece.area.along == spot.along
    and piece.area.across == spot.across
}

// Whether these are panels of the order, on unused cloth of their own kind, and clear of the flaws
// and each other.
pub spec fn Ledger.can_take(self, roll: Size, spots: [Spot]) -> Bool {
  roll < @used.size
    and (every spot in spots { spot.panel < @order.panels.size })
    and every j, spot in spots {
      area = @area_of(spot)
      @order.panels[spot.panel].cloth == @order.rolls[roll].cloth
        and @used[roll] <= area.along
        and area.end() <= @order.rolls[roll].length
        and area.right() <= @order.rolls[roll].width
        and (every flaw in @flaws[roll] { not area.overlaps(flaw) })
        and every i in 0..j { not area.overlaps(@area_of(spots[i])) }
    }
}

fn Ledger.area_of(self, spot: Spot) -> Area {
  require spot.panel < @order.panels.size

  @order.panels[spot.panel].area_at(spot.along, spot.across)
}

// Parts the cloth up to the end of these panels from the roll, and adds a piece for each. A piece
// replaces any earlier one of its panel, and its mate's if that's on another roll.
pub fn Ledger.take_row(edit self, roll: Size, spots: [Spot]) {
  require roll < @used.size and spots.all(spot => spot.along >= @used[roll])
  proved require @can_take(roll, spots)
  claim never panics
  claim @flaws == old @flaws and @pieces.size == (old @pieces).size + spots.size

  // The new pieces are the panels and places that were given. Each starts uncut, unless the row has
  // its panel again.
  claim every i, spot in spots {
    piece = @pieces[(old @pieces).size + i]
    is_repeated = any j in i + 1..spots.size { spots[j].panel == spot.panel }
    is_laid_at(piece, roll, spot)
      and piece.state == if is_repeated { :scrapped(:unmatched) } else { :uncut }
  }

  // It scraps just the pieces that it replaces.
  claim every i, piece in old @pieces {
    is_replaced = any spot in spots { replaces(@order, spot.panel, roll, piece) }
    @pieces[i] == if is_replaced { as_scrap(piece, :unmatched) } else { piece }
  }

  // Only this roll is used, and only as far as the end of one of the new pieces.
  claim @used == (old @used).with_item_at(roll, @used[roll])
  claim @used[roll] == (old @used)[roll]
    or any i in (old @pieces).size..@pieces.size { @used[roll] == @pieces[i].area.end() }

  spec first = @pieces.size
  for done, spot in spots {
    invariant @flaws == old @flaws
      and @pieces.size == first + done
      and identical(@order, old @order)
    invariant every i in 0..done {
      is_repeated = any j in i + 1..done { spots[j].panel == spots[i].panel }
      is_laid_at(@pieces[first + i], roll, spots[i])
        and @pieces[first + i].state == if is_repeated { :scrapped(:unmatched) } else { :uncut }
    }

    @lay(roll, spot)
  }
}

fn Ledger.lay(edit self, roll: Size, spot: Spot) {
  require roll < @used.size and spot.panel < @order.panels.size
  proved require @has_room(roll, @area_of(spot))
  proved require @order.panels[spot.panel].cloth == @order.rolls[roll].cloth
  claim never panics
  claim @flaws == old @flaws and @pieces.size == (old @pieces).size + 1
  claim @pieces.last() is some(piece)
    and is_laid_at(piece, roll, spot)
    and piece.state is :uncut
    and @used == (old @used).with_item_at(roll, Position(max((old @used)[roll], piece.area.end())))
  claim every i, piece in old @pieces {
    @pieces[i]
      == if replaces(@order, spot.panel, roll, piece) { as_scrap(piece, :unmatched) } else { piece }
  }

  panel = @order.panels[spot.panel]
  area = @area_of(spot)

  // These are proved never to happen. They stay for builds that skip the proofs.
  if not @has_room(roll, area) { panic("the layout put a panel where there's no room") }
  if panel.cloth != @order.rolls[roll].cloth { panic("the layout put a panel on the wrong cloth") }

  for edit piece in @pieces {
    is_mate = panel.mate == piece.panel
    if piece.is_good() and (piece.panel == spot.panel or (is_mate and piece.roll != roll)) {
      piece.state = :scrapped(:unmatched)
    }
  }

  @used[roll] = max(@used[roll], area.end())
  @pieces.push(Piece { panel: spot.panel, roll, area })
}

fn Ledger.has_room(self, roll: Size, area: Area) -> Bool {
  require roll < @used.size

  area.end() <= @order.rolls[roll].length
    and area.right() <= @order.rolls[roll].width
    and @flaws[roll].all(flaw => not area.overlaps(flaw))
    and @pieces.all(piece => piece.roll != roll or not area.overlaps(piece.area))
}

// Scraps the pieces that the flaw crosses, whether or not they've been cut.
pub fn Ledger.add_flaw(edit self, roll: Size, flaw: Area) {
  require roll < @flaws.size
  claim @flaws[roll].has(flaw) and @used == old @used

  // No other flaw appears, and no other piece is thrown away.
  claim every other, known in @flaws {
    every area in known {
      (old @flaws)[other].has(area) or (other == roll and area == flaw)
    }
  }

  claim @pieces.size == (old @pieces).size
  claim every i, piece in old @pieces {
    is_crossed = piece.roll == roll and piece.area.overlaps(flaw)
    @pieces[i] == if is_crossed { as_scrap(piece, :flawed) } else { piece }
  }

  for edit piece in @pieces {
    if piece.is_good() and piece.roll == roll and piece.area.overlaps(flaw) {
      piece.state = :scrapped(:flawed)
    }
  }

  @flaws[roll].push_unique(flaw)
}

// A piece that was scrapped while its table was cutting it stays scrapped.
pub fn Ledger.mark_cut(edit self, piece: Size) {
  require piece < @pieces.size
  claim @flaws == old @flaws and @used == old @used
  claim (@pieces[piece].state is :cut) == (old @pieces)[piece].is_good()
  claim @pieces == (old @pieces).with_item_at(piece, @pieces[piece])

  if @pieces[piece].state is :uncut { @pieces[piece].state = :cut }
}

pub fn Ledger.scrap(edit self, piece: Size, reason: ScrapReason) {
  require piece < @pieces.size
  claim @flaws == old @flaws and @used == old @used and not @pieces[piece].is_good()
  claim @pieces == (old @pieces).with_item_at(piece, as_scrap((old @pieces)[piece], reason))

  if @pieces[piece].is_good() { @pieces[piece].state = :scrapped(reason) }
}

// Finds the piece that's ready to be sewn as this panel.
pub fn Ledger.cut_piece(self, panel: Size) -> Size? {
  claim if result is some(i) { @pieces[i].panel == panel and @pieces[i].state is :cut }
  claim (result is none) == not @pieces.any(piece => piece.panel == panel and piece.state is :cut)

  @pieces.find_where(piece => piece.panel == panel and piece.state is :cut)
}

pub spec fn Ledger.is_bundle(self, pieces: [Size], panels: [Size]) -> Bool {
  pieces.size == panels.size
    and every i, piece in pieces { @is_cut(piece) and @pieces[piece].panel == panels[i] }
}

// Returns a cut piece for each of these panels, or none if any of them is missing.
pub fn Ledger.bundle(self, panels: [Size]) -> List<Size>? {
  claim (result is not none) == every panel in panels { @cut_piece(panel) is not none }
  claim if result is some(pieces) { @is_bundle(pieces, panels) }

  var pieces = List<Size>()
  for panel in panels { pieces.push(try @cut_piece(panel)) }
  pieces
}

// What the sailmaker needs of a bundle, in terms of the cloth itself.
pub proof fn a_bundle_is_fit_to_sew(book: Ledger, sail: Size, bundle: List<Size>) {
  require sail < book.order.sails.size, book.is_bundle(bundle, book.order.sails[sail].panels)

  // It has one piece for each of the sail's panels, and none for another sail's.
  claim every index, panel in book.order.panels {
    (panel.sail == sail) == any piece in bundle { book.pieces[piece].panel == index }
  }

  claim every j, piece in bundle {
    every i in 0..j { book.pieces[bundle[i]].panel != book.pieces[piece].panel }
  }

  // Each has been cut from its own cloth, the right way round, and has its mate beside it from the
  // same roll.
  claim every index in bundle {
    piece = book.pieces[index]
    panel = book.order.panels[piece.panel]
    piece.state is :cut
      and book.order.rolls[piece.roll].cloth == panel.cloth
      and follows_thread(piece.area, panel)
      and if panel.mate is some(mate) {
        any other in bundle {
          book.pieces[other].panel == mate and book.pieces[other].roll == piece.roll
        }
      }
  }

  // Each millimeter of it came off the roll, has no known flaw, and is in no other piece.
  claim every index in bundle {
    piece = book.pieces[index]
    roll = book.order.rolls[piece.roll]
    every along: Int, across: Int {
      if covers(piece.area, along, across) {
        0 <= along < roll.length - book.remaining(piece.roll)
          and 0 <= across < roll.width
          and (every flaw in book.flaws[piece.roll] { not covers(flaw, along, across) })
          and every i, other in book.pieces {
            if i != index and other.roll == piece.roll { not covers(other.area, along, across) }
          }
      }
    }
  }
}

pub fn Ledger.describe(self, piece: Size) -> Text {
  require piece < @pieces.size

  "piece {piece + 1} ({@order.label(@pieces[piece].panel)})"
}
