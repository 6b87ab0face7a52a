// Decides what each table does next. It hears reports and answers with actions, but does no input
// or output itself. Each `now` is the time that the run has spent listening to the tables.
must not panic

part foreman/dispatch, foreman/reports, foreman/sections, foreman/stations

import ./cloth { Position }
import ./layout { Layout }
import ./ledger { Ledger, ScrapReason }
import ./orders
import ./protocol { Flaw, Instruction, Outline, PieceNumber, Report }
import ./strip

// What's to be done to a table. Their order matters, since a skip may follow its own section.
pub type Action = send(station: Size, Instruction) | hang_up(station: Size)

fn Action.sends_a_section(self) -> Bool { self is :send(_, :section(_)) }

// `plan` is out of date while `needs_replan` is set. `good` has the pieces that haven't been
// announced as scrap, and `loose` has the sections that jammed tables gave back.
pub type Foreman {
  pub readonly book: Ledger,
  plan: Layout,
  needs_replan: Bool = false,
  stations: List<Station>,
  good: List<Size>,
  loose: List<Section> = [],
  pub readonly sections_made: orders.SectionCount,
  actions: List<Action> = [],
  log_lines: List<Text> = [],
}
  // The plan is on unused cloth, and is never followed while there's a flaw that it hasn't seen.
  claim @plan.is_rest_of(@book)
  claim @needs_replan or @plan.knows(@book.flaws)

  // The lists, the sections and the messages for the tables all agree with the ledger.
  claim @sections_made <= @book.pieces.size + orders.max_extra_sections
  claim every piece in @good { piece < @book.pieces.size }
  claim every section in @loose { section.is_recorded(@book) }
  claim every station in @stations {
    if station.status is :cutting(section) { section.is_recorded(@book) }
  }
  claim every action in @actions {
    if action is :send(_, :section(section)) { agrees_with(@book, section) }
  }

  claim every method {
    @book.follows(old @book) and @stations.size == (old @stations).size
  }

  // Only a report makes a piece count as cut, and only sending a section uses cloth.
  claim every method except [hear, handle, handle_cut] { @book.has_no_cuts_since(old @book) }
  claim every method except [dispatch, next_section] { @book.used == old @book.used }

  // Only `dispatch` sends a section.
  claim every method except [dispatch] {
    every at, action in @actions {
      if action is :send(_, :section(_)) { (old @actions).get(at) == action }
    }
  }

  // No action or line is lost, until it's taken or withheld.
  claim every method except [take_actions, withhold_sections] {
    (old @actions).is_prefix_of(@actions)
  }
  claim every method except [take_log] { (old @log_lines).is_prefix_of(@log_lines) }

  // Only a report adds a flaw.
  claim every method except [hear, handle, handle_flaw] { @book.flaws == old @book.flaws }

  // A table that has ruined three pieces in a row is out of the run, and none comes back.
  claim every station in @stations { station.ruined_in_a_row < 3 or station.status is :dropped(_) }
  claim every method {
    every index, was in old @stations {
      if was.status is :dropped(_) { @stations[index].status == was.status }
    }
  }

  claim every method except [hear, handle, handle_cut, handle_jam] {
    have_same_tallies(@stations, old @stations, none)
  }

  claim every method except [hear, handle, handle_jam, drop_table] {
    have_same_drops(@stations, old @stations, none)
  }

  // A table's last section is the one that it has, and is remembered until it's given another.
  claim every station in @stations {
    if station.status is :cutting(section) { station.last_section == section.pieces }
  }
  claim every method except [dispatch, withhold_sections] {
    every index, was in old @stations { @stations[index].last_section == was.last_section }
  }

  // This can't be a claim on the type, as it's false between a flaw and its `announce_scrap`.
  claim every method {
    if (old self).wants_no_flawed_piece() { @wants_no_flawed_piece() }
  }

pub spec fn Foreman.wants_no_flawed_piece(self) -> Bool {
  (every section in @loose { section.is_flawless(@book) }) and every station in @stations {
    if station.status is :cutting(section) { section.is_flawless(@book) }
  }
}

inline fn indexes_where<T>(items: [T], test: fn(T) -> Bool) -> List<Size> {
  List.filled_by(items.size, index => Size(index)).filter(index => test(items[index]))
}

pub fn Foreman.new(take book: Ledger, tables: Size) -> Foreman {
  claim identical(result.book, old book) and result.stations.size == tables
  claim result.sections_made == result.book.order.given.sections
  claim result.wants_no_flawed_piece() and result.leaves_none_waiting()
  claim every station in result.stations {
    station.status is :away and station.cut.is_empty() and station.ruined_in_a_row == 0
  }

  Foreman {
    plan: Layout.search(book),
    stations: List.filled(tables, Station {}),
    good: indexes_where(book.pieces, piece => piece.is_good()),
    sections_made: book.order.given.sections,
    book,
  }
}

pub fn Foreman.take_actions(edit self) -> List<Action> {
  claim result == old @actions and identical(self, Foreman { ..old self, actions: [] })
  claim every action in result {
    if action is :send(_, :section(section)) { agrees_with(@book, section) }
  }

  replace(edit @actions, [])
}

pub fn Foreman.take_log(edit self) -> List<Text> {
  claim result == old @log_lines and identical(self, Foreman { ..old self, log_lines: [] })

  replace(edit @log_lines, [])
}

pub fn Foreman.has_a_section_to_send(self) -> Bool {
  @actions.any(action => action.sends_a_section())
}

fn Foreman.log(edit self, station: Size, message: Str) {
  @log_lines.push("table {station + 1}: {message}")
}

fn Foreman.scrap(edit self, pieces: [Size], reason: ScrapReason) {
  proved require every piece in pieces { piece < @book.pieces.size }

  if pieces.is_empty() { return }

  for piece in pieces { @book.scrap(piece, reason) }
  @needs_replan = true
  @announce_scrap()
}

// Logs each piece that has become scrap, and takes it off its section's list.
fn Foreman.announce_scrap(edit self) {
  claim @wants_no_flawed_piece() and have_same_sections(@stations, old @stations)

  for piece in @good {
    :scrapped(reason) = @book.pieces[piece].state else continue
    @log_lines.push("scrapped {@book.describe(piece)}: {reason.description}")
  }

  @good.retain(piece => @book.pieces[piece].is_good())
  for edit section in @loose { _ = section.remove_scrap(@book) }
  for index, edit station in @stations {
    if edit station.status is :cutting(section) {
      for piece in section.remove_scrap(@book) {
        @actions.push(:send(index, :skip(PieceNumber { piece: piece + 1 })))
      }
    }
  }
}

// Returns false if the run is over: no table holds cloth, and there's no work left or no table to
// do it. To find out, it may have to revise the plan and then lay out the whole order afresh.
pub fn Foreman.look_for_work(edit self) -> Bool {
  claim if not result {
    @stations.all(station => station.status is not :cutting(_))
      and (@has_no_work() or @stations.all(station => station.status is :dropped(_)))
  }

  // Unless every table is gone, a new plan would lay nothing on the cloth that's left.
  claim if not result and not @stations.all(station => station.status is :dropped(_)) {
    Layout.search(@book).is_empty()
  }

  claim if result and (old self).leaves_none_waiting() { @awaits_a_table() }

  if @is_any_table_cutting() { return true }
  if @stations.all(station => station.status is :dropped(_)) { return false }

  @replan()
  not @plan.is_empty() or @loose.any(section => not section.to_cut.is_empty())
}

// A piece is to be inspected just when the order says so, or the table that cut it made a bad
// report before it was given another section.
spec fn Foreman.is_in_doubt(self, piece: Size) -> Bool {
  @book.order.given.pieces.get(piece)?.state is :inspect or any station in @stations {
    station.status is :dropped(:bad_report(_))
      and station.cut.has(piece)
      and station.last_section.has(piece)
  }
}

pub fn Foreman.to_inspect(self) -> List<Size> {
  claim every piece: Size { result.has(piece) == @is_in_doubt(piece) }

  indexes_where(@book.order.given.pieces, entry => entry.state is :inspect)
    + @stations.flat_map(station => station.pieces_to_inspect())
}

// How a run ended. `no_room_for` has the sails that the cloth ran out for, each with the panel to
// name. `drops` has an item for each table, which is none unless it was dropped.
pub type Outcome {
  pub readonly book: Ledger,
  pub readonly no_room_for: Map<Size, Size>,
  pub readonly drops: List<DropReason?>,
  pub readonly to_inspect: List<Size>,
}
  claim layout.is_within(@no_room_for, @book.order)

pub fn Outcome.is_complete(self) -> Bool {
  claim result == every panel in 0..@book.order.panels.size {
    @book.pieces.any(piece => piece.panel == panel and piece.state is :cut)
  }

  @book.order.sails.all(sail => @book.bundle(sail.panels) is not none)
}

// Ends the run. If it's cut short, the pieces that are still out count as scrap.
pub fn Foreman.finish(take self) -> Outcome {
  claim result.book.follows(@book)
    and result.book.has_no_cuts_since(@book)
    and result.book.used == @book.used

  // Every dropped table is listed with its reason, and no other.
  claim result.drops.size == @stations.size and every index, station in @stations {
    match result.drops[index] {
      some(reason) => station.status == :dropped(reason)
      none => station.status is not :dropped(_)
    }
  }

  claim every piece: Size { result.to_inspect.has(piece) == @is_in_doubt(piece) }

  @scrap(@good.filter(piece => @book.pieces[piece].state is :uncut), :unreported)
  @replan()
  drops = @stations.map(station => station.drop_reason())
  to_inspect = @to_inspect()
  no_room_for = @plan.panels_to_name(@book)
  Outcome { book: @book, no_room_for, drops, to_inspect }
}
