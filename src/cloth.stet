// Measurements on a roll of cloth. "Along" is the way that the thread runs, from the roll's free
// end as it was before any was used. "Across" is from the roll's left edge.
must not panic

// A thousand kilometers is more than any roll, and small enough that areas fit in an Int.
pub const max_mm = 1_000_000_000

pub type Position = Int where 0 <= it <= max_mm
pub type Extent = Int where 1 <= it <= max_mm

// A rectangle on a roll. Its length runs along the roll, and its width across it.
pub data Area { along: Position, across: Position, length: Extent, width: Extent }

pub fn Area.end(self) -> Int { @along + @length }

pub fn Area.right(self) -> Int { @across + @width }

// Whether the area covers the square millimeter that begins at this point.
pub spec fn covers(area: Area, along: Int, across: Int) -> Bool {
  area.along <= along < area.along + area.length
    and area.across <= across < area.across + area.width
}

// Areas that only touch at an edge don't overlap.
pub fn Area.overlaps(self, other: Area) -> Bool {
  @along < other.end()
    and other.along < @end()
    and @across < other.right()
    and other.across < @right()
}

// The other claims rely on `overlaps`, so this ties it to the cloth itself.
pub proof fn overlapping_is_sharing_cloth(a: Area, b: Area) {
  claim every along: Int, across: Int {
    if covers(a, along, across) and covers(b, along, across) { a.overlaps(b) }
  }

  claim if a.overlaps(b) {
    covers(a, max(a.along, b.along), max(a.across, b.across))
      and covers(b, max(a.along, b.along), max(a.across, b.across))
  }
}

// An area as it's written in JSON. A flaw may be measured generously, from before the roll's free
// end or from beyond its left edge.
pub data Measurement { along: Offset, across: Offset, length: Extent, width: Extent }

pub type Offset = Int where -max_mm <= it <= max_mm

pub Area is StandIn {
  fn stand_in(self) -> Measurement {
    Measurement { along: @along, across: @across, length: @length, width: @width }
  }

  rejection = "is off the roll"

  fn from_stand_in(take measured: Measurement) -> Area? { measured.trimmed() }
}

// Leaves out what's before the free end or beyond the left edge. It's none if that's everything.
fn Measurement.trimmed(self) -> Area? {
  claim every along: Int, across: Int {
    is_inside = @along <= along < @along + @length and @across <= across < @across + @width
    (result is some(area) and covers(area, along, across))
      == (is_inside and along >= 0 and across >= 0)
  }

  length = try Extent.of(@length + min(@along, 0))
  width = try Extent.of(@width + min(@across, 0))
  Area { along: max(@along, 0), across: max(@across, 0), length, width }
}

pub fn Area.describe(self) -> Text { "{@along}-{@end()} mm along, {@across}-{@right()} mm across" }

test "areas that touch don't overlap, but a shared millimeter does" {
  area = Area { along: 10, across: 10, length: 10, width: 10 }
  expect not area.overlaps(Area { ..area, along: 20 })
  expect not area.overlaps(Area { ..area, across: 0 })
  expect area.overlaps(Area { ..area, along: 19, across: 1 })
}
