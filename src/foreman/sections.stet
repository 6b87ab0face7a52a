// A section of cloth, and the message that sends it to a table.
part of foreman

// Cloth that has left its roll. `pieces` has all that were laid on it, and `to_cut` has those that
// haven't been cut or scrapped.
data Section {
  number: protocol.Number,
  roll: Size,
  from: Position,
  to: Position,
  pieces: List<Size>,
  to_cut: List<Size>,
}

// Returns the pieces that no longer have to be cut.
fn Section.remove_scrap(edit self, book: Ledger) -> List<Size> {
  proved require @is_recorded(book)
  claim @is_recorded(book) and @is_flawless(book)
  claim self == Section { ..old self, to_cut: @to_cut }

  scrap = @to_cut.filter(piece => not book.pieces[piece].is_good())
  @to_cut.retain(piece => book.pieces[piece].is_good())
  scrap
}

fn instruction_for(book: Ledger, section: Section) -> Instruction {
  proved require section.is_recorded(book)
  claim result is :section(sent) and agrees_with(book, sent) and lists(sent, section)

  order = book.order
  pieces = section.to_cut.map(index => {
    piece = book.pieces[index]
    panel = order.panels[piece.panel]
    sail = order.sails[panel.sail].name
    Outline { piece: index + 1, sail, panel: panel.name, area: piece.area }
  })

  Section { number, roll, from, to, .. } = section
  :section(protocol.Section { section: number, roll: order.rolls[roll].name, from, to, pieces })
}

// Whether the section is used cloth, and its pieces are ones that the ledger has on that cloth.
spec fn Section.is_recorded(self, book: Ledger) -> Bool {
  @roll < book.used.size
    and @to <= book.used[@roll]
    and (every index in @to_cut { @pieces.has(index) })
    and every index in @pieces {
      book.pieces.get(index) is some(piece)
        and piece.roll == @roll
        and @from <= piece.area.along
        and piece.area.end() <= @to
    }
}

spec fn Section.is_flawless(self, book: Ledger) -> Bool {
  every piece in @to_cut { book.is_flawless(piece) }
}

// Whether a message tells a table to cut only pieces that the ledger has, just as it has them.
pub spec fn agrees_with(book: Ledger, section: protocol.Section) -> Bool {
  every outline in section.pieces {
    book.pieces.get(outline.piece - 1) is some(piece)
      and outline.area == piece.area
      and outline.panel == book.order.panels[piece.panel].name
      and outline.sail == book.order.sails[book.order.panels[piece.panel].sail].name
      and section.roll == book.order.rolls[piece.roll].name
      and section.from <= outline.area.along
      and outline.area.end() <= section.to
      and section.to <= book.used[piece.roll]
  }
}

// Whether the message has the section's cloth, and all that's still to be cut from it.
spec fn lists(sent: protocol.Section, section: Section) -> Bool {
  sent.from == section.from
    and sent.to == section.to
    and sent.pieces.size == section.to_cut.size
    and every i, piece in section.to_cut { sent.pieces[i].piece == piece + 1 }
}
