// The rows that are planned on the unused part of one roll.
import ./cloth { Area, Position }
import ./ledger { Ledger, Spot }
import ./orders { Panel }

// Panels side by side, which all begin at `start`. `filled` is the sum of their widths.
pub type Row {
  pub readonly start: Position,
  pub readonly end: Int,
  filled: Int,
  pub readonly panels: List<(Size, Area)>,
}

pub fn Row.spots(self) -> List<Spot> {
  @panels.map(((panel, area)) => Spot { panel, along: area.along, across: area.across })
}

// The rows are in order along the roll, from `start`. There's a gap before one that had to skip a
// flaw, which a smaller panel may still use.
pub type Strip {
  start: Position,
  length: Int,
  width: Int,
  flaws: List<Area>,
  pub readonly rows: List<Row> = [],
}

// A place for a panel, in the row at this index or in a new row that goes before it. `cost` is the
// cloth that this adds to the plan, in square millimeters.
pub data Room { row: Size, is_new_row: Bool, area: Area, cost: Int }

pub fn Strip.new(book: Ledger, roll: Size) -> Strip {
  start = book.used[roll]
  Strip {
    start,
    length: book.order.rolls[roll].length,
    width: book.order.rolls[roll].width,
    flaws: book.flaws[roll].filter(flaw => flaw.end() > start),
  }
}

// How far along the roll the plan reaches.
pub fn Strip.end(self) -> Int { @rows.last()?.end else @start }

// Finds the first place for the panel, which is also the one that uses the least cloth.
pub fn Strip.find_room(self, panel: Panel) -> Room? {
  if panel.roll_width() > @width { return none }

  var gap_start: Int = @start
  for index, row in @rows {
    if @fit_between(panel, gap_start, row.start) is some(area) { return @room(index, true, area) }

    // A row may grow as far as the next one.
    limit = @rows.get(index + 1)?.start else @length
    if row.filled + panel.roll_width() <= @width and row.start + panel.roll_length() <= limit {
      if @fit_across(panel, row.start, row.panels) is some(area) {
        return @room(index, false, area)
      }
    }

    gap_start = row.end
  }

  @room(@rows.size, true, try @fit_between(panel, gap_start, @length))
}

fn Strip.room(self, row: Size, is_new_row: Bool, area: Area) -> Room {
  Room { row, is_new_row, area, cost: max(area.end() - @end(), 0) * @width }
}

// Finds the earliest start for a new row that holds the panel.
fn Strip.fit_between(self, panel: Panel, from: Int, to: Int) -> Area? {
  var along = from
  while along + panel.roll_length() <= to {
    if @fit_across(panel, along, []) is some(area) { return area }

    // Nothing improves until the row has passed one of the flaws that are in its way.
    band = Area { along, across: 0, length: panel.roll_length(), width: @width }
    ends = @flaws.filter_map(flaw => if flaw.overlaps(band) { flaw.end() } else { none })
    along = ends.min() else panic("only a flaw can block an empty row")
  }

  none
}

// Slides the panel in from the left edge, past its neighbors and any flaws.
fn Strip.fit_across(self, panel: Panel, along: Position, neighbors: [(Size, Area)]) -> Area? {
  var across = 0
  while across + panel.roll_width() <= @width {
    area = panel.area_at(along, across)
    obstacle = neighbors.first_where(((_, other)) => other.overlaps(area))?.1
      else @flaws.first_where(flaw => flaw.overlaps(area))
      else return area
    across = obstacle.right()
  }

  none
}

pub fn Strip.place(edit self, panel: Size, room: Room) {
  area = room.area
  if room.is_new_row {
    @rows.insert(room.row, Row { start: area.along, end: area.end(), filled: 0, panels: [] })
  }

  edit row = @rows[room.row]
  row.panels.push((panel, area))
  row.filled += area.width
  row.end = max(row.end, area.end())
}

// Undoes the latest `place`, which was in this row.
pub fn Strip.unplace(edit self, index: Size) {
  edit row = @rows[index]
  (_, area) = row.panels.pop() else panic("a row is never empty")
  row.filled -= area.width
  if row.panels.map(((_, other)) => other.end()).max() is some(end) {
    row.end = end
  } else {
    _ = @rows.remove(index)
  }
}

// Removes some panels, and leaves the others where they are.
pub fn Strip.retain(edit self, keep: fn(Size, Area) -> Bool) {
  for edit row in @rows {
    row.panels.retain(((panel, area)) => keep(panel, area))
    row.filled = row.panels.sum(((_, area)) => Int(area.width))
    row.end = row.panels.map(((_, area)) => area.end()).max() else row.start
  }

  @rows.retain(row => not row.panels.is_empty())
}

// Takes in all of the roll's flaws, and removes the panels that cross one.
pub fn Strip.avoid(edit self, flaws: [Area]) {
  @flaws = flaws.filter(flaw => flaw.end() > @start)
  @retain((_, area) => not flaws.any(flaw => flaw.overlaps(area)))
}

pub fn Strip.take_first_row(edit self) -> Row {
  row = @rows.remove(0)
  @start = row.end
  row
}
