import json
import ./ledger { Ledger }
import ./samples

// Port and starboard are a pair, and lie with their widths along the roll.
const cloth_and_sails = """
  "rolls": [\{"name": "A", "length": 900, "width": 100, "used": 300,
             "flaws": [\{"along": 250, "across": 0, "length": 1, "width": 1}]},
            \{"name": "B", "length": 900, "width": 100, "used": 300}],
  "sails": [\{"name": "main", "panels": [
              \{"name": "foot", "length": 100, "width": 50, "thread": "length"}]},
            \{"name": "jib", "pairs": [["port", "starboard"]], "panels": [
              \{"name": "port", "length": 50, "width": 100, "thread": "width"},
              \{"name": "starboard", "length": 50, "width": 100, "thread": "width"}]}]
  """

fn entry(panel: Str, roll: Str, along: Int, state: PieceState = :cut) -> PieceEntry {
  area = orders.Bounds { along, across: 0, length: 100, width: 50 }
  PieceEntry {
    piece: 0,
    sail: if panel == "foot" { "main" } else { "jib" },
    panel,
    roll,
    area,
    state,
  }
}

fn numbered(entries: [PieceEntry]) -> List<PieceEntry> {
  List.filled_by(entries.size, index => PieceEntry { ..entries[index], piece: index + 1 })
}

fn ledger_with(entries: [PieceEntry]) -> Ledger {
  var file = orders.parse("\{{cloth_and_sails}}").given
  file.pieces = entries
  Ledger.new(orders.parse(json.encode(file)))
}

fn refusal(entries: [PieceEntry]) -> Text {
  _ = ledger_with(entries) catch e { return e.message }
  "accepted"
}

test "a piece is good only if it was cut and crosses no flaw" {
  (given, along, state): (PieceState, Int, State) = each(
    (:cut, 150, :cut),
    (:inspect, 150, :cut),
    (:cut, 151, :scrapped(:flawed)),
    (:inspect, 151, :scrapped(:flawed)),
    (:out, 150, :scrapped(:unreported)),
    (:out, 151, :scrapped(:unreported)),
    (:scrap, 150, :scrapped(:earlier)),
    (:scrap, 151, :scrapped(:earlier)),
  )
  expect ledger_with(numbered([entry("starboard", "A", along, given)])).pieces
    == [Piece { panel: 2, roll: 0, area: samples.area(along, 0, 100, 50), state }]
}

test "the first piece that has a wrong number or name is given by its place in the list" {
  var entries = numbered([entry("foot", "A", 0), entry("port", "A", 100), entry("port", "Z", 0)])
  second = entries[1]
  (wrong, why) = each(
    (PieceEntry { ..second, piece: 1 }, "is misnumbered"),
    (PieceEntry { ..second, piece: 3 }, "is misnumbered"),
    (PieceEntry { ..second, piece: 0 }, "is misnumbered"),
    (PieceEntry { ..second, sail: "" }, "names an unknown sail"),
    (PieceEntry { ..second, panel: "foot" }, "names an unknown panel"),
    (PieceEntry { ..second, roll: "a" }, "names an unknown roll"),
  )
  entries[1] = wrong
  expect refusal(entries) == "piece 2 {why}"
}

test "a piece has to be its panel's size and on used cloth, even if it's scrap" {
  wrong_size = "piece 1 isn't its panel's size, lying with the thread"
  (along, across, length, width, why) = each(
    (200, 50, 100, 50, "accepted"),
    (0, 0, 50, 100, wrong_size),
    (0, 0, 100, 0, wrong_size),
    (-1, 0, 101, 50, wrong_size),  // As a flaw, this would be trimmed to the right size.
    (0, 51, 100, 50, "piece 1 goes outside its roll's width"),
    (0, -1, 100, 50, "piece 1 goes outside its roll's width"),
    (201, 0, 100, 50, "piece 1 goes outside its roll's used part"),
    (-1, 0, 100, 50, "piece 1 goes outside its roll's used part"),
    (Int.max_value(), 0, 100, 50, "piece 1 goes outside its roll's used part"),
  )
  area = orders.Bounds { along, across, length, width }
  piece = PieceEntry { ..entry("port", "B", 0, each(PieceState.all)), area }
  expect refusal(numbered([piece])) == why
}

test "pieces may touch, but not overlap, whatever their states" {
  first = entry("foot", "A", 0, each(PieceState.all))
  (roll, along, why) = each(
    ("A", 100, "accepted"),
    ("B", 0, "accepted"),
    ("A", 99, "piece 2 overlaps an earlier piece"),
  )
  expect refusal(numbered([first, entry("port", roll, along, each(PieceState.all))])) == why
}

test "a panel has one good piece, on the same roll as its mate's" {
  (panel, why) = each(
    ("port", "piece 2 is a second good piece for its panel"),
    ("starboard", "piece 2 is on a different roll from its mate"),
  )
  other = entry(panel, "B", 0, :inspect)
  expect refusal(numbered([entry("port", "A", 0), other])) == why

  // Scrap is no hindrance, and that includes a cut piece that crosses a flaw.
  scrap = each(entry("port", "A", 200), entry("port", "A", 0, :out), entry("port", "A", 0, :scrap))
  expect refusal(numbered([scrap, other])) == "accepted"
  expect refusal(numbered([other, scrap])) == "accepted"
}

test "a good piece has to be on a roll of its panel's cloth, but scrap needn't be" {
  var file = orders.parse("\{{cloth_and_sails}}").given
  cloths: [orders.Name?] = [none, "heavy", "Heavy"]
  (of_roll, of_panel) = (each(0..3), each(0..3))
  file.rolls[0].cloth = cloths[of_roll]
  file.sails[0].panels[0].cloth = cloths[of_panel]
  (piece, is_good) = each(
    (entry("foot", "A", 0, :cut), true),
    (entry("foot", "A", 0, :inspect), true),
    (entry("foot", "A", 0, :out), false),
    (entry("foot", "A", 0, :scrap), false),
    (entry("foot", "A", 200, :cut), false),  // These two cross the flaw.
    (entry("foot", "A", 200, :inspect), false),
  )
  file.pieces = numbered([entry("port", "B", 0), piece])
  order = orders.parse(json.encode(file))
  if is_good and of_roll != of_panel {
    expect Ledger.new(order) fails InvalidOrder {
      message: "piece 2 is on a roll of the wrong cloth",
    }
  } else {
    expect Ledger.new(order).pieces[1].is_good() == is_good
  }
}

test "an order that has nothing to scrap is written as it was read" {
  entries = numbered([
    entry("port", "A", 0, :scrap),
    entry("port", "B", 0, :inspect),
    entry("foot", "A", 100),
  ])
  book = ledger_with(entries)
  expect order_file(book, 0, [0, 1]) == book.order.given
}
