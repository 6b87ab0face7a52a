// Decides what each table does next. It hears reports and answers with actions, but does no input
// or output itself. Each `now` is the time that the run has spent listening to the tables.
//
// A station is the foreman's record of one table. The code names a table by the index of its
// station, which counts from 0, while people number the tables from 1. So station 0 is "table 1".
must not panic

part foreman/dispatch, foreman/ending, foreman/reports, foreman/sections, foreman/stations

import ./cloth { Position }
import ./layout { Layout }
import ./ledger { Ledger, ScrapReason }
import ./orders
import ./protocol { Flaw, Instruction, Outline, PieceNumber, Report }
import ./strip

// `plan` is out of date while `needs_replan` is set. `good` has the pieces that haven't been
// announced as scrap, and `loose` has the sections that jammed tables gave back.
pub type Foreman {
  pub readonly book: Ledger,
  plan: Layout,
  needs_replan: Bool = false,
  stations: List<Station>,
  good: List<Size>,
  loose: List<Section> = [],
  pub readonly sections_made: orders.SectionCount,
  actions: List<Action> = [],
  log_lines: List<Text> = [],
}
  // The plan is on unused cloth, and is never followed while there's a flaw that it hasn't seen.
  claim @plan.is_rest_of(@book)
  claim @needs_replan or @plan.knows(@book.flaws)

  // The lists, the sections and the messages for the tables all agree with the ledger.
  claim @sections_made <= @book.pieces.size + orders.max_extra_sections
  claim every piece in @good { piece < @book.pieces.size }
  claim every section in @loose { section.is_recorded(@book) }
  claim every station in @stations {
    if station.status is :cutting(section) { section.is_recorded(@book) }
  }
  claim every action in @actions {
    if action is :send(_, :section(section)) { agrees_with(@book, section) }
  }

  claim every method {
    @book.follows(old @book) and @stations.size == (old @stations).size
  }

  // Only a report makes a piece count as cut, and only sending a section uses cloth.
  claim every method except [hear, handle, handle_cut] { @book.has_no_cuts_since(old @book) }
  claim every method except [dispatch, next_section] { @book.used == old @book.used }

  // Only `dispatch` sends a section.
  claim every method except [dispatch] {
    every at, action in @actions {
      if action is :send(_, :section(_)) { (old @actions).get(at) == action }
    }
  }

  // No action or line is lost, until it's taken or withheld.
  claim every method except [take_actions, withhold_sections] {
    (old @actions).is_prefix_of(@actions)
  }
  claim every method except [take_log] { (old @log_lines).is_prefix_of(@log_lines) }

  // Only a report adds a flaw.
  claim every method except [hear, handle, handle_flaw] { @book.flaws == old @book.flaws }

  // A table that has ruined three pieces in a row is out of the run, and none comes back.
  claim every station in @stations { station.ruined_in_a_row < 3 or station.status is :dropped(_) }
  claim every method {
    every index, was in old @stations {
      if was.status is :dropped(_) { @stations[index].status == was.status }
    }
  }

  claim every method except [hear, handle, handle_cut, handle_jam] {
    have_same_tallies(@stations, old @stations, none)
  }

  claim every method except [hear, handle, handle_jam, drop_table] {
    have_same_drops(@stations, old @stations, none)
  }

  // A table's last section is the one that it has, and is remembered until it's given another.
  claim every station in @stations {
    if station.status is :cutting(section) { station.last_section == section.pieces }
  }
  claim every method except [dispatch, withhold_sections] {
    every index, was in old @stations { @stations[index].last_section == was.last_section }
  }

  // This can't be a claim on the type, as it's false between a flaw and its `announce_scrap`.
  claim every method {
    if (old self).wants_no_flawed_piece() { @wants_no_flawed_piece() }
  }

pub fn Foreman.new(take book: Ledger, tables: Size) -> Foreman {
  claim identical(result.book, old book) and result.stations.size == tables
  claim result.sections_made == result.book.order.given.sections
  claim result.wants_no_flawed_piece() and result.leaves_none_waiting()
  claim every station in result.stations {
    station.status is :away and station.cut.is_empty() and station.ruined_in_a_row == 0
  }

  Foreman {
    plan: Layout.search(book),
    stations: List.filled(tables, Station {}),
    good: indexes_where(book.pieces, piece => piece.is_good()),
    sections_made: book.order.given.sections,
    book,
  }
}

// What's to be done to a table. Their order matters, since a skip may follow its own section.
pub type Action = send(station: Size, Instruction) | hang_up(station: Size)

fn Action.sends_a_section(self) -> Bool { self is :send(_, :section(_)) }

pub fn Foreman.take_actions(edit self) -> List<Action> {
  claim result == old @actions and identical(self, Foreman { ..old self, actions: [] })
  claim every action in result {
    if action is :send(_, :section(section)) { agrees_with(@book, section) }
  }

  replace(edit @actions, [])
}

pub fn Foreman.take_log(edit self) -> List<Text> {
  claim result == old @log_lines and identical(self, Foreman { ..old self, log_lines: [] })

  replace(edit @log_lines, [])
}

pub fn Foreman.has_a_section_to_send(self) -> Bool {
  @actions.any(action => action.sends_a_section())
}

fn Foreman.log(edit self, station: Size, message: Str) {
  @log_lines.push("table {station + 1}: {message}")
}

fn Foreman.scrap(edit self, pieces: [Size], reason: ScrapReason) {
  proved require every piece in pieces { piece < @book.pieces.size }

  if pieces.is_empty() { return }

  for piece in pieces { @book.scrap(piece, reason) }
  @needs_replan = true
  @announce_scrap()
}

// Logs each piece that has become scrap, and takes it off its section's list.
fn Foreman.announce_scrap(edit self) {
  claim @wants_no_flawed_piece() and have_same_sections(@stations, old @stations)

  for piece in @good {
    :scrapped(reason) = @book.pieces[piece].state else continue
    @log_lines.push("scrapped {@book.describe(piece)}: {reason.description}")
  }

  @good.retain(piece => @book.pieces[piece].is_good())
  for edit section in @loose { _ = section.remove_scrap(@book) }
  for index, edit station in @stations {
    if edit station.status is :cutting(section) {
      for piece in section.remove_scrap(@book) {
        @actions.push(:send(index, :skip(PieceNumber { piece: piece + 1 })))
      }
    }
  }
}

pub spec fn Foreman.wants_no_flawed_piece(self) -> Bool {
  (every section in @loose { section.is_flawless(@book) }) and every station in @stations {
    if station.status is :cutting(section) { section.is_flawless(@book) }
  }
}

inline fn indexes_where<T>(items: [T], test: fn(T) -> Bool) -> List<Size> {
  List.filled_by(items.size, index => Size(index)).filter(index => test(items[index]))
}
