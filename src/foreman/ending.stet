// Whether a run is over, and what came of it.
part of foreman

// Returns false if the run is over: no table holds cloth, and there's no work left or no table to
// do it. To find out, it may have to revise the plan and then lay out the whole order afresh.
pub fn Foreman.look_for_work(edit self) -> Bool {
  claim if not result {
    @stations.all(station => station.status is not :cutting(_))
      and (@has_no_work() or @stations.all(station => station.status is :dropped(_)))
  }

  // Unless every table is gone, a new plan would lay nothing on the cloth that's left.
  claim if not result and not @stations.all(station => station.status is :dropped(_)) {
    Layout.search(@book).is_empty()
  }

  claim if result and (old self).leaves_none_waiting() { @awaits_a_table() }

  if @is_any_table_cutting() { return true }
  if @stations.all(station => station.status is :dropped(_)) { return false }

  @replan()
  not @plan.is_empty() or @loose.any(section => not section.to_cut.is_empty())
}

// Ends the run. If it's cut short, the pieces that are still out count as scrap.
pub fn Foreman.finish(take self) -> Outcome {
  claim result.book.follows(@book)
    and result.book.has_no_cuts_since(@book)
    and result.book.used == @book.used

  // Every dropped table is listed with its reason, and no other.
  claim result.drops.size == @stations.size and every index, station in @stations {
    match result.drops[index] {
      some(reason) => station.status == :dropped(reason)
      none => station.status is not :dropped(_)
    }
  }

  claim every piece: Size { result.to_inspect.has(piece) == @is_in_doubt(piece) }

  @scrap(@good.filter(piece => @book.pieces[piece].state is :uncut), :unreported)
  @replan()
  drops = @stations.map(station => station.drop_reason())
  to_inspect = @to_inspect()
  no_room_for = @plan.panels_to_name(@book)
  Outcome { book: @book, no_room_for, drops, to_inspect }
}

// How a run ended. `no_room_for` has the sails that the cloth ran out for, each with the panel to
// name. `drops` has an item for each table, which is none unless it was dropped.
pub type Outcome {
  pub readonly book: Ledger,
  pub readonly no_room_for: Map<Size, Size>,
  pub readonly drops: List<DropReason?>,
  pub readonly to_inspect: List<Size>,
}
  claim layout.is_within(@no_room_for, @book.order)

pub fn Outcome.is_complete(self) -> Bool {
  claim result == every panel in 0..@book.order.panels.size {
    @book.pieces.any(piece => piece.panel == panel and piece.state is :cut)
  }

  @book.order.sails.all(sail => @book.bundle(sail.panels) is not none)
}

pub fn Foreman.to_inspect(self) -> List<Size> {
  claim every piece: Size { result.has(piece) == @is_in_doubt(piece) }

  indexes_where(@book.order.given.pieces, entry => entry.state is :inspect)
    + @stations.flat_map(station => station.pieces_to_inspect())
}

// A piece is to be inspected just when the order says so, or the table that cut it made a bad
// report before it was given another section.
spec fn Foreman.is_in_doubt(self, piece: Size) -> Bool {
  @book.order.given.pieces.get(piece)?.state is :inspect or any station in @stations {
    station.status is :dropped(:bad_report(_))
      and station.cut.has(piece)
      and station.last_section.has(piece)
  }
}
