// The rows that are planned on the unused part of one roll.
must not panic

import ./cloth { Area, Extent, Position }
import ./ledger { Ledger, Spot, follows_thread }
import ./orders { Name, Order, Panel }

// Panels side by side, which all begin at `start`. `filled` is the sum of their widths.
pub type Row {
  pub readonly start: Position,
  pub readonly end: Int,
  filled: Int,
  pub readonly panels: List<(Size, Area)>,
}
  claim every (_, area) in @panels { area.along == @start and area.end() <= @end }
  claim if @panels.is_empty() {
    @end == @start
  } else {
    any (_, area) in @panels { area.end() == @end }
  }
  claim @filled == @panels.sum(((_, area)) => Int(area.width))

  // No two of them overlap.
  claim every j, (_, area) in @panels {
    every i in 0..j { not @panels[i].1.overlaps(area) }
  }

fn Row.push(edit self, panel: Size, area: Area) {
  proved require @filled <= cloth.max_mm
  proved require area.along == @start and every (_, other) in @panels { not other.overlaps(area) }
  claim @start == old @start and @panels == old @panels + [(panel, area)]
  claim @end == max(old @end, area.end()) and @filled == old @filled + area.width

  @panels.push((panel, area))
  @filled += area.width
  @end = max(@end, area.end())
}

fn Row.pop(edit self) {
  proved require not @panels.is_empty()
  claim @start == old @start and @end <= old @end and @filled <= old @filled
  claim @panels == (old @panels)[..(old @panels).size - 1]

  (_, area) = @panels.pop() else panic("a row is never empty")
  @filled -= area.width
  @end = furthest_end(@start, @panels)
}

inline fn Row.retain(edit self, keep: fn(Size, Area) -> Bool) {
  claim @start == old @start and @end <= old @end and @filled <= old @filled
  claim every (panel, area) in @panels { keep(panel, area) and (old @panels).has((panel, area)) }

  @panels.retain(((panel, area)) => keep(panel, area))
  @filled = @panels.sum(((_, area)) => Int(area.width))
  @end = furthest_end(@start, @panels)
}

fn furthest_end(start: Position, panels: [(Size, Area)]) -> Int {
  claim every (_, area) in panels { area.end() <= result }
  claim if panels.is_empty() {
    result == start
  } else {
    any (_, area) in panels { area.end() == result }
  }

  panels.map(((_, area)) => area.end()).max() else start
}

pub fn Row.spots(self) -> List<Spot> {
  @panels.map(((panel, area)) => Spot { panel, along: area.along, across: area.across })
}

// The rows are in order along the roll, from `start`. There's a gap before one that had to skip a
// flaw, which a smaller panel may still use. `shapes` is the order's panels.
pub type Strip {
  cloth: Name?,
  start: Position,
  length: Extent,
  pub readonly width: Extent,
  flaws: List<Area>,
  pub readonly shapes: ProofOnly<List<Panel>>,
  pub readonly rows: List<Row> = [],
}
  // The rows lie one after another on the unused cloth.
  claim every row in @rows {
    @start <= row.start < row.end <= @length and row.filled <= @width
  }
  claim every j, row in @rows {
    every i in 0..j { @rows[i].end <= row.start }
  }

  // Each panel has its own cloth and sizes, and is on the roll and clear of the flaws.
  claim every row in @rows {
    every (panel, area) in row.panels {
      panel < @shapes.size
        and @shapes[panel].cloth == @cloth
        and follows_thread(area, @shapes[panel])
        and @is_clear(area)
    }
  }

  claim every method except [avoid, take_first_row] { @has_cloth_of(old self) }

// Whether the two differ only in their rows.
pub spec fn Strip.has_cloth_of(self, other: Strip) -> Bool {
  @cloth == other.cloth
    and @start == other.start
    and @length == other.length
    and @width == other.width
    and @flaws == other.flaws
    and @shapes == other.shapes
}

pub spec fn Strip.is_for(self, order: Order) -> Bool { @shapes == order.panels }

// Whether it's on this roll, and has none of the cloth that has been used.
pub spec fn Strip.is_rest_of(self, book: Ledger, roll: Int) -> Bool {
  0 <= roll < book.used.size
    and @is_for(book.order)
    and @cloth == book.order.rolls[roll].cloth
    and @start >= book.used[roll]
    and @length == book.order.rolls[roll].length
    and @width == book.order.rolls[roll].width
}

// Whether it has each of these flaws that it hasn't passed.
pub spec fn Strip.knows(self, flaws: [Area]) -> Bool {
  every flaw in flaws { flaw.end() <= @start or @flaws.has(flaw) }
}

// The ledger accepts the next row of a strip that's up to date.
pub proof fn first_row_is_accepted(strip: Strip, book: Ledger, roll: Size) {
  require strip.is_rest_of(book, roll), strip.knows(book.flaws[roll]), strip.rows.size > 0
  claim book.can_take(roll, strip.rows[0].spots())
}

spec fn Strip.is_clear(self, area: Area) -> Bool {
  area.right() <= @width and every flaw in @flaws { not flaw.overlaps(area) }
}

// A place for a panel, in the row at this index or in a new row that goes before it. `cost` is the
// cloth that this adds to the plan, in square millimeters.
pub data Room { row: Size, is_new_row: Bool, area: Area, cost: Int }

// Whether the room is clear, and is taken by no other panel or row.
pub spec fn Strip.is_free(self, room: Room) -> Bool {
  area = room.area
  next = if room.is_new_row { room.row } else { room.row + 1 }
  @is_clear(area)
    and @start <= area.along
    and area.end() <= @length
    and next <= @rows.size
    and (room.row == 0 or @rows[room.row - 1].end <= area.along)
    and (next == @rows.size or area.end() <= @rows[next].start)
    and if not room.is_new_row {
      row = @rows[room.row]
      area.along == row.start
        and row.filled + area.width <= @width
        and every (_, other) in row.panels { not other.overlaps(area) }
    }
}

pub fn Strip.new(book: Ledger, roll: Size) -> Strip {
  require roll < book.used.size
  claim result.is_rest_of(book, roll) and result.knows(book.flaws[roll])

  start = book.used[roll]
  Strip {
    cloth: book.order.rolls[roll].cloth,
    start,
    length: book.order.rolls[roll].length,
    width: book.order.rolls[roll].width,
    flaws: book.flaws[roll].filter(flaw => flaw.end() > start),
    shapes: proof_only(book.order.panels),
  }
}

// The cloth that's still on the roll, whether or not it's planned.
pub fn Strip.uncut_length(self) -> Int { @length - @start }

// How far along the roll the plan reaches.
pub fn Strip.end(self) -> Int { @rows.last()?.end else @start }

// Finds the first place for the panel, which is also the one that uses the least cloth.
pub fn Strip.find_room(self, panel: Panel) -> Room? {
  claim if result is some(room) { @is_free(room) and follows_thread(room.area, panel) }
  claim if result is not none { panel.cloth == @cloth }
  claim if result is some(room) { 0 <= room.cost <= cloth.max_mm * cloth.max_mm }
  claim terminates

  if panel.roll_width() > @width or panel.cloth != @cloth { return none }

  var gap_start: Int = @start
  for index, row in @rows {
    invariant gap_start == if index == 0 { @start } else { @rows[index - 1].end }

    if @fit_between(panel, gap_start, row.start) is some(area) { return @room(index, true, area) }

    // A row may grow as far as the next one.
    if row.filled + panel.roll_width() <= @width
        and row.start + panel.roll_length() <= (@rows.get(index + 1)?.start else @length) {
      if @fit_across(panel, row.start, row.panels) is some(area) {
        return @room(index, false, area)
      }
    }

    gap_start = row.end
  }

  @room(@rows.size, true, try @fit_between(panel, gap_start, @length))
}

fn Strip.room(self, row: Size, is_new_row: Bool, area: Area) -> Room {
  Room { row, is_new_row, area, cost: max(area.end() - @end(), 0) * @width }
}

// Finds the earliest start for a new row that holds the panel.
fn Strip.fit_between(self, panel: Panel, from: Int, to: Int) -> Area? {
  proved require 0 <= from <= cloth.max_mm and to <= @length and panel.roll_width() <= @width
  claim if result is some(area) {
    from <= area.along and area.end() <= to and follows_thread(area, panel) and @is_clear(area)
  }

  var along = from
  while along + panel.roll_length() <= to {
    if @fit_across(panel, along, []) is some(area) { return area }

    // Nothing improves until the row has passed one of the flaws that are in its way.
    band = Area { along, across: 0, length: panel.roll_length(), width: @width }
    ends = @flaws.filter_map(flaw => if flaw.overlaps(band) { flaw.end() } else { none })
    along = ends.min() else panic("only a flaw can block an empty row")
  }

  none
}

// Slides the panel in from the left edge, past its neighbors and any flaws.
fn Strip.fit_across(self, panel: Panel, along: Position, neighbors: [(Size, Area)]) -> Area? {
  claim if result is some(area) {
    area.along == along
      and follows_thread(area, panel)
      and @is_clear(area)
      and every (_, other) in neighbors { not other.overlaps(area) }
  }

  claim if result is none and neighbors.is_empty() and panel.roll_width() <= @width {
    any flaw in @flaws { flaw.overlaps(panel.area_at(along, 0)) }
  }

  var across = 0
  while across + panel.roll_width() <= @width {
    area = panel.area_at(along, across)
    obstacle = neighbors.first_where(((_, other)) => other.overlaps(area))?.1
      else @flaws.first_where(flaw => flaw.overlaps(area))
      else return area
    across = obstacle.right()
  }

  none
}

// Whether this is the earlier strip with one more panel, in the row at this index.
pub spec fn Strip.adds_to(self, earlier: Strip, index: Size) -> Bool {
  if index >= @rows.size or not @has_cloth_of(earlier) { return false }

  row = @rows[index]
  if row.panels.size == 1 { return earlier.rows == @rows.without(index) }
  earlier.rows.size == @rows.size
    and earlier.rows.with_item_at(index, row) == @rows
    and earlier.rows[index].panels == row.panels[..row.panels.size - 1]
}

// Whether this is the earlier strip with the panel in this room.
pub spec fn Strip.is_placed(self, earlier: Strip, panel: Size, room: Room) -> Bool {
  @adds_to(earlier, room.row)
    and @rows[room.row].panels.last() == (panel, room.area)
    and (@rows[room.row].panels.size == 1) == room.is_new_row
}

spec fn Strip.room_for(self, panel: Size) -> Room? { @find_room(try @shapes.get(panel)) }

// Whether there's room for the first panel, and then for the second if there is one.
pub spec fn Strip.can_hold(self, panels: [Size]) -> Bool {
  first = panels.first() else return true
  room = @room_for(first) else return false
  second = panels.get(1) else return true
  any next: Strip {
    next.is_placed(self, first, room) and next.room_for(second) is not none
  }
}

pub fn Strip.place(edit self, panel: Size, room: Room) {
  proved require @is_free(room)
    and panel < @shapes.size
    and @shapes[panel].cloth == @cloth
    and follows_thread(room.area, @shapes[panel])
  claim @is_placed(old self, panel, room)

  area = room.area
  if room.is_new_row {
    @rows.insert(room.row, Row { start: area.along, end: area.along, filled: 0, panels: [] })
  }

  @rows[room.row].push(panel, area)
}

// Undoes the latest `place`, which was in this row.
pub fn Strip.unplace(edit self, index: Size) {
  require index < @rows.size
  claim every earlier: Strip {
    if (old self).adds_to(earlier, index) { self == earlier }
  }

  @rows[index].pop()
  if @rows[index].panels.is_empty() { _ = @rows.remove(index) }
}

// Removes some panels, and leaves the others where they are. `is_kept` has an item for each of the
// order's.
pub fn Strip.retain(edit self, is_kept: [Bool]) {
  proved require is_kept.size == @shapes.size

  for edit row in @rows { row.retain((panel, _) => is_kept[panel]) }
  @rows.retain(row => not row.panels.is_empty())
}

// Takes in all of the roll's flaws, and removes the panels that cross one.
pub fn Strip.avoid(edit self, flaws: [Area]) {
  claim @has_cloth_of(Strip { ..old self, flaws: @flaws, rows: [] }) and @knows(flaws)

  for edit row in @rows {
    row.retain((_, area) => not flaws.any(flaw => flaw.overlaps(area)))
  }

  @rows.retain(row => not row.panels.is_empty())
  @flaws = flaws.filter(flaw => flaw.end() > @start)
}

// Whether this is what's left of the earlier strip once this row, its first, has been taken.
pub spec fn Strip.is_after(self, row: Row, earlier: Strip) -> Bool {
  earlier.rows == [row] + @rows
    and @cloth == earlier.cloth
    and @start == row.end
    and @length == earlier.length
    and @width == earlier.width
    and @flaws == earlier.flaws
    and @shapes == earlier.shapes
}

pub fn Strip.take_first_row(edit self) -> Row {
  require @rows.size > 0
  claim @is_after(result, old self)

  row = @rows.remove(0)
  @start = row.end
  row
}
