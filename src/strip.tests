import ./samples { Sizes, area, order_of }

fn strip_of(roll: Sizes, flaws: [Area] = []) -> Strip {
  var file = samples.file_of([roll], [])
  file.rolls[0].flaws = flaws
  Strip.new(Ledger.new(samples.read_order(file)), 0)
}

fn panel_of(sizes: Sizes) -> Panel { order_of([], [[sizes]]).panels[0] }

// Places a panel, and returns where its corner went.
fn Strip.add(edit self, sizes: Sizes) -> (Int, Int)? {
  room = try @find_room(panel_of(sizes))
  @place(0, room)
  (room.area.along, room.area.across)
}

test "panels fill a row, and then begin the next, to the last millimeter" {
  var strip = strip_of((200, 100))
  expect strip.add((100, 60)) == (0, 0) and strip.add((100, 60)) == (100, 0)
  expect strip.add((101, 40)) is none
  expect strip.add((100, 40)) == (0, 60) and strip.add((100, 40)) == (100, 60)
  expect strip.add((1, 1)) is none
}

test "a panel is never turned to make it fit" {
  expect strip_of((1000, 100)).find_room(panel_of((50, 101))) is none
}

test "a panel slides across a flaw, and a narrow one takes the room beside it" {
  var strip = strip_of((1000, 100), [area(50, 20, 5, 5)])
  expect strip.add((100, 70)) == (0, 25) and strip.add((100, 20)) == (0, 0)
}

test "a row skips a flaw, and a short panel takes the room before it" {
  var strip = strip_of((1000, 100), [area(90, 0, 5, 100)])
  expect strip.add((100, 100)) == (95, 0)
  expect strip.add((50, 100)) == (0, 0) and strip.add((40, 100)) == (50, 0)
  expect strip.rows.map(row => row.start) == [0, 50, 95]
}

test "the last row grows for a longer panel, and shrinks when that's taken back" {
  var strip = strip_of((1000, 100))
  _ = strip.add((100, 50))
  before = strip
  expect strip.find_room(panel_of((130, 50)))?.cost == 30 * 100
  expect strip.add((130, 50)) == (0, 50) and strip.end() == 130
  strip.unplace(0)
  expect (strip.start, strip.length, strip.width) == (before.start, before.length, before.width)
  expect strip.flaws == before.flaws and strip.rows == before.rows
}

type Small = Int where 1 <= it <= 8
type Offset = Int where 0 <= it < 20

test "a panel gets the first clear place, as a search of every millimeter finds it" (
  length: Small,
  width: Small,
  marks: List<(Offset, Small, Small, Small)>,
) {
  flaws = marks.map(mark => area(mark.0, mark.1 - 1, mark.2, mark.3))
  var clear = List<(Int, Int)>()
  for along in 0..=20 - length {
    for across in 0..=8 - width {
      if not flaws.any(flaw => flaw.overlaps(area(along, across, length, width))) {
        clear.push((along, across))
      }
    }
  }

  var strip = strip_of((20, 8), flaws)
  expect strip.add((length, width)) == clear.first()
}
