// What the foreman does with each report from a table.
part of foreman

// A table broke the protocol, so what it does can't be relied on.
data Violation { message: Text }

pub fn Foreman.hear(edit self, station: Size, report: Report, now: Duration) {
  require station < @stations.size
  claim @has_recorded(station, report, old self)
  claim @has_tallied(station, report, old self)

  // A report drops its own table if it breaks the protocol or is a third ruin, and otherwise none.
  claim have_same_drops(@stations, old @stations, station)
  claim if (old @stations)[station].status is not :dropped(_) {
    match @stations[station].status {
      :dropped(:bad_report(_)) => (old self).is_breach(station, report)
      :dropped(:kept_ruining) => @stations[station].ruined_in_a_row == 3
      :dropped(:lost(_)) => false
      :away | :idle | :cutting(_) => not (old self).is_breach(station, report)
    }
  }

  // A flaw is worth knowing about, whoever reports it.
  if @stations[station].status is :dropped(_) and report is not :flaw(_) { return }

  @stations[station].quiet_since = now
  @handle(station, report) catch e { @drop_table(station, :bad_report(e.message)) }
}

fn Foreman.handle(edit self, station: Size, report: Report) {
  require station < @stations.size
  proved require @stations[station].status is not :dropped(_) or report is :flaw(_)
  claim @has_recorded(station, report, old self)
  claim @has_tallied(station, report, old self)

  match report {
    :ready => @handle_ready(station)
    :cut(cut) => @handle_cut(station, cut.piece)
    :flaw(flaw) => @handle_flaw(station, flaw)
    :jam(jam) => @handle_jam(station, jam.ruined)
  }
}

fn Foreman.handle_ready(edit self, station: Size) {
  require station < @stations.size
  proved require @stations[station].status is not :dropped(_)

  // Recutting what it skipped and sending it more would let one broken table use up every roll.
  if @stations[station].status is :cutting(section) and section.to_cut.first() is some(piece) {
    fail Violation { message: "it finished without cutting piece {piece + 1}" }
  }

  @stations[station].status = :idle
}

// Finds the piece that a table means by this number, which may be any size.
fn Foreman.held_piece(self, station: Size, number: protocol.Number) -> Size {
  require station < @stations.size

  if @stations[station].status is :cutting(section) and Size.of(number - 1) is some(piece) {
    if section.pieces.has(piece) { return piece }
  }

  fail Violation { message: "it reported piece {number}, which it doesn't have" }
}

fn Foreman.handle_cut(edit self, station: Size, number: protocol.Number) {
  require station < @stations.size
  claim @has_recorded(station, :cut(PieceNumber { piece: number }), old self)
  claim @has_tallied(station, :cut(PieceNumber { piece: number }), old self)

  piece = @held_piece(station, number)

  // A repeat, or a cut of a piece that's no longer wanted, says nothing for the table.
  if @book.pieces[piece].state is :uncut {
    @stations[station].cut.push(piece)
    @stations[station].ruined_in_a_row = 0
  }

  @book.mark_cut(piece)
  if edit @stations[station].status is :cutting(section) { section.to_cut.retain(p => p != piece) }
  @log(station, "cut {@book.describe(piece)}")
}

fn Foreman.handle_flaw(edit self, station: Size, flaw: Flaw) {
  claim @has_recorded(station, :flaw(flaw), old self)

  roll = @book.order.rolls.find_where(roll => roll.name == flaw.roll and roll.meets(flaw.area))
    else fail Violation {
      message: "its flaw at {flaw.area.describe()} isn't on a roll {flaw.roll}",
    }

  @log(station, "flaw on roll {flaw.roll} at {flaw.area.describe()}")
  @book.add_flaw(roll, flaw.area)
  @needs_replan = true
  @announce_scrap()
}

// The rest of the section waits for the next table that's free, even if this one is then dropped.
fn Foreman.handle_jam(edit self, station: Size, ruined: protocol.Number?) {
  require station < @stations.size
  claim @has_recorded(station, :jam(protocol.Jam { ruined }), old self)
  claim @has_tallied(station, :jam(protocol.Jam { ruined }), old self)

  lost: Size? = if ruined is some(number) { @held_piece(station, number) } else { none }
  :cutting(section) = @stations[station].status
    else fail Violation { message: "it reported a jam, but has no section" }
  @loose.push(section)
  @stations[station].status = :away
  @log(station, "jammed")

  piece = lost else return
  @scrap([piece], :jammed)

  // The drop comes first, so that a table with a full count is never in the run.
  count = @stations[station].ruined_in_a_row + 1
  if count == max_ruined_in_a_row { @drop_table(station, :kept_ruining) }
  @stations[station].ruined_in_a_row = count
}

// Whether the piece is in the section that this table has.
spec fn Foreman.holds(self, station: Size, piece: Int) -> Bool {
  @stations.get(station)?.status is :cutting(section)
    and any held in section.pieces { held == piece }
}

// Whether the ledger has taken in this report, which the earlier foreman was given.
spec fn Foreman.has_recorded(self, station: Size, report: Report, earlier: Foreman) -> Bool {
  // A piece becomes cut just when the table that has it says so, unless it's scrap.
  (every index, piece in @book.pieces {
    is_reported = report is :cut(cut) and cut.piece == index + 1 and earlier.holds(station, index)
    (piece.state is :cut) == (piece.is_good() and (is_reported or earlier.book.is_cut(index)))
  })
    and match report {
      :flaw(flaw) => every index, roll in @book.order.rolls {
        if roll.name == flaw.roll and roll.meets(flaw.area) {
          @book.flaws.get(index) is some(known) and known.has(flaw.area)
        }
      }
      :jam(jam) => every index, piece in @book.pieces {
        if jam.ruined == index + 1 and earlier.holds(station, index) { not piece.is_good() }
      }
      :ready | :cut(_) => true
    }
}

// Whether this table's tally has taken in the report, and no other table's has changed.
spec fn Foreman.has_tallied(self, station: Size, report: Report, earlier: Foreman) -> Bool {
  was = earlier.stations.get(station) else return false
  now = @stations.get(station) else return false
  have_same_tallies(@stations, earlier.stations, station) and match report {
    :cut(cut)
        if earlier.holds(station, cut.piece - 1)
          and earlier.book.pieces.get(cut.piece - 1)?.state is :uncut => {
      now.ruined_in_a_row == 0 and now.cut == was.cut + [Size(cut.piece - 1)]
    }
    :jam(jam) if jam.ruined is some(number) and earlier.holds(station, number - 1) => {
      now.ruined_in_a_row == was.ruined_in_a_row + 1 and now.cut == was.cut
    }
    else => now.ruined_in_a_row == was.ruined_in_a_row and now.cut == was.cut
  }
}

// Whether this report from this table would break the protocol.
spec fn Foreman.is_breach(self, station: Size, report: Report) -> Bool {
  status = @stations.get(station)?.status
  match report {
    :ready => status is :cutting(section) and not section.to_cut.is_empty()
    :cut(cut) => not @holds(station, cut.piece - 1)
    :flaw(flaw) => not any roll in @book.order.rolls {
      roll.name == flaw.roll and roll.meets(flaw.area)
    }
    :jam(jam) =>
      status is not :cutting(_) or (jam.ruined is some(number) and not @holds(station, number - 1))
  }
}
