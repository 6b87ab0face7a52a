import ./protocol { Jam }
import ./samples { area, ledger_of }

fn cut(piece: Int) -> Report { :cut(PieceNumber { piece }) }

fn flaw(roll: Str, along: Int, across: Int) -> Report {
  :flaw(Flaw { roll, area: area(along, across, 1, 1) })
}

// Passes on a table's reports, and describes all that the tables are told in return.
fn Foreman.after(edit self, station: Size, reports: [Report], now: Duration = 0s) -> Text {
  for report in reports { @hear(station, report, now) }
  for quiet in @quiet_tables(1m, now) { @drop_table(quiet, :lost("it said nothing")) }
  @dispatch(now)
  _ = @take_log()
  @take_actions()
    .map(action => match action {
      :send(to, :section(s)) => "{to} gets {s.roll} {s.from}-{s.to} {s.pieces.map(p => p.piece)}"
      :send(to, :skip(skip)) => "{to} skips {skip.piece}"
      :hang_up(to) => "{to} is dropped"
    })
    .join(", ")
}

// Two tables each have a row of two pieces, from a roll with room for one more row.
fn busy_tables() -> Foreman {
  var foreman = Foreman(ledger_of([(300, 100)], [List.filled(4, samples.Sizes((100, 50)))]), 2)
  expect foreman.after(0, [:ready]) == "0 gets A 0-100 [1, 2]"
  expect foreman.after(1, [:ready]) == "1 gets A 100-200 [3, 4]"
  foreman
}

test "the run isn't over until each table has finished, since it may yet find a flaw" {
  var foreman = busy_tables()
  expect foreman.after(0, [cut(1), cut(2), cut(2), :ready]) == ""
  expect foreman.after(1, [cut(4), cut(3)]) == "" and foreman.look_for_work()
  expect foreman.after(1, [:ready]) == "" and not foreman.look_for_work()
}

test "a flaw stops a piece on another table, and an idle table recuts it" {
  var foreman = busy_tables()
  expect foreman.after(0, [cut(1), cut(2), :ready, flaw("A", 150, 60)])
    == "1 skips 4, 0 gets A 200-300 [5]"
  expect foreman.after(1, [cut(3), cut(4), :ready]) == ""  // The skip came too late.
  expect foreman.book.cut_piece(3) is none
}

test "a flaw in cloth that's still on the roll moves the rows that were planned there" {
  var foreman = Foreman(ledger_of([(300, 100)], [[(100, 100), (100, 100)]]), 1)
  _ = foreman.after(0, [:ready])
  expect foreman.after(0, [flaw("A", 120, 0), cut(1), :ready]) == "0 gets A 100-221 [2]"
}

test "a jam costs one piece, and another table cuts the rest of the section" {
  var foreman = busy_tables()
  expect foreman.after(0, [:jam(Jam { ruined: 1 })]) == ""
  expect foreman.after(1, [cut(3), cut(4), :ready]) == "1 gets A 0-100 [2]"
  expect foreman.after(0, [:ready]) == "0 gets A 200-300 [5]"
}

test "a jammed section isn't sent again if nothing on it is still wanted" {
  var foreman = busy_tables()
  expect foreman.after(0, [cut(1), :jam(Jam {}), flaw("A", 0, 60), :ready])
    == "0 gets A 200-300 [5]"
}

test "when a pair moves to another roll, the table with its other half is stopped" {
  book = ledger_of([(200, 100), (300, 101)], [[(100, 100), (100, 100)]], [(0, 1)])
  var foreman = Foreman(book, 2)
  expect foreman.after(0, [:ready]) == "0 gets A 0-100 [1]"
  expect foreman.after(1, [:ready]) == "1 gets A 100-200 [2]"
  expect foreman.after(0, [flaw("A", 5, 5), :ready]) == "0 skips 1, 1 skips 2, 0 gets B 0-100 [3]"
  expect foreman.after(1, [:ready]) == "1 gets B 100-200 [4]"
}

test "a table that breaks the protocol is dropped, and what it hadn't cut is laid again" {
  var foreman = busy_tables()
  report: Report =
    each(:ready, cut(3), cut(99), :jam(Jam { ruined: 3 }), flaw("Z", 0, 0), flaw("A", 300, 0))
  expect foreman.after(0, [cut(1), report, cut(2), :ready]) == "0 is dropped"
  expect foreman.after(1, [cut(3), cut(4), :ready]) == "1 gets A 200-300 [5]"
  expect foreman.book.cut_piece(0) == 0 and foreman.book.cut_piece(1) is none
}

test "a table that names the largest piece number is dropped, and the run goes on" {
  var foreman = busy_tables()
  report: Report = each(cut(Int.max_value()), :jam(Jam { ruined: Int.max_value() }))
  expect foreman.after(0, [report]) == "0 is dropped"
  expect foreman.after(1, [cut(3), cut(4), :ready]) == "1 gets A 200-300 [5, 6]"
}

test "the run waits for a jammed table, but not once every table is dropped" {
  var foreman = busy_tables()
  foreman.drop_table(1, :lost("it hung up"))
  expect foreman.after(0, [:jam(Jam {})]) == "1 is dropped" and foreman.look_for_work()
  expect foreman.after(0, [:jam(Jam {})]) == "0 is dropped" and not foreman.look_for_work()
}

test "a table is dropped once it has been quiet for too long, unless it's waiting for work" {
  var foreman = busy_tables()
  expect foreman.after(0, [cut(1), cut(2), :ready], 1s) == ""
  expect foreman.after(1, [cut(3)], 59s) == "" and foreman.next_deadline(1m) == 119s
  expect foreman.after(1, [], 118s) == ""
  expect foreman.after(1, [], 119s) == "1 is dropped, 0 gets A 200-300 [5]"
  expect foreman.next_deadline(1m) == 179s
}

test "a dropped table's flaw still scraps the piece that it had cut" {
  var foreman = busy_tables()
  expect foreman.after(0, [cut(1), cut(2), cut(3)]) == "0 is dropped"
  foreman.drop_table(0, :lost("it hung up"))
  expect foreman.after(0, [flaw("A", 0, 0)]) == ""
  expect foreman.after(1, [cut(3), cut(4), :ready]) == "1 gets A 200-300 [5]"
  expect foreman.book.cut_piece(0) is none and foreman.book.cut_piece(1) == 1
}

test "a section that a jam gave back goes out without a piece that has since proved flawed" {
  var foreman = busy_tables()
  expect foreman.after(0, [:jam(Jam {}), flaw("A", 0, 0), :ready]) == "0 gets A 0-100 [2]"
}

test "repeating a flaw doesn't scrap the half of a pair that has been cut" {
  sails: [List<samples.Sizes>] = [
    [(1, 4), (6, 3), (7, 3), (2, 5)],
    [(7, 3), (4, 2), (5, 4)],
    [(6, 6), (2, 1)],
  ]
  book = ledger_of([(19, 8), (23, 7), (1, 1)], sails, [(0, 1), (4, 5), (7, 8)])
  var foreman = Foreman(book, 1)
  _ = foreman.after(0, [:ready])
  while foreman.stations[0].status is :cutting(section) {
    _ = foreman.after(0, section.to_cut.map(piece => cut(piece + 1)) + [flaw("C", 0, 0), :ready])
  }

  expect foreman.book.pieces.filter(piece => not piece.is_good()) == []
  expect foreman.finish().is_complete()
}

test "a table that jams doesn't get its work back while another is waiting" {
  var foreman = busy_tables()
  expect foreman.after(1, [cut(3), cut(4), :ready], 1s) == ""
  (jam, expected) =
    each((Jam {}, "1 gets A 0-100 [2]"), (Jam { ruined: 2 }, "1 gets A 200-300 [5]"))
  expect foreman.after(0, [cut(1), :jam(jam), :ready], 2s) == expected
}

// Table 0 cuts piece 1 and jams, and table 1 takes over that section, which has three pieces.
fn after_a_handover() -> Foreman {
  var foreman = Foreman(ledger_of([(500, 90)], [List.filled(6, samples.Sizes((100, 30)))]), 2)
  expect foreman.after(0, [:ready]) == "0 gets A 0-100 [1, 2, 3]"
  _ = foreman.after(0, [cut(1), :jam(Jam {})])
  expect foreman.after(1, [:ready]) == "1 gets A 0-100 [2, 3]"
  foreman
}

test "when two tables share a section, a bad report marks only what its own table cut" {
  var foreman = after_a_handover()
  _ = foreman.after(1, [cut(1), cut(2)])
  station: Size = each(0, 1)
  _ = foreman.after(station, [cut(99)])
  expect foreman.finish().to_inspect == [station]
}

test "a section that comes back to a table is marked for both of its visits" {
  var foreman = after_a_handover()
  expect foreman.after(0, [:ready]) == "0 gets A 100-200 [4, 5, 6]"
  _ = foreman.after(1, [cut(2), :jam(Jam {})])
  expect foreman.after(0, [cut(4), cut(5), cut(6), :ready]) == "0 gets A 0-100 [3]"
  expect foreman.after(0, [cut(3), :ready, cut(99)]) == "0 is dropped"
  expect foreman.finish().to_inspect == [0, 2]
}

fn ruin(piece: Int) -> Report { :jam(Jam { ruined: piece }) }

// Table 0 has cut piece 1 and ruined 2 and 3, and has the rest of that section back.
fn after_two_ruined() -> Foreman {
  var foreman = Foreman(ledger_of([(500, 60)], [List.filled(6, samples.Sizes((100, 10)))]), 2)
  _ = foreman.after(0, [:ready])
  _ = foreman.after(0, [cut(1), ruin(2), :ready])
  expect foreman.after(0, [ruin(3), :ready]) == "0 gets A 0-100 [4, 5, 6]"
  foreman
}

test "the third ruined piece drops its table, and another cuts the rest of the section" {
  var foreman = after_two_ruined()
  (piece, rest) = each((4, "[5, 6]"), (1, "[4, 5, 6]"), (2, "[4, 5, 6]"))
  expect foreman.after(0, [ruin(piece), :ready]) == "0 is dropped"
  expect foreman.after(1, [:ready]) == "1 gets A 0-100 {rest}"
}

test "only a cut of a piece that's still wanted starts a table's count again" {
  var foreman = after_two_ruined()
  (reports, is_dropped): (List<Report>, Bool) = each(
    ([cut(4)], false),
    ([cut(1)], true),
    ([flaw("A", 0, 35), cut(4)], true),
    ([flaw("A", 400, 0)], true),
    ([:jam(Jam {}), :ready], true),
  )
  _ = foreman.after(0, reports)
  expect foreman.after(0, [ruin(5)]) == if is_dropped { "0 is dropped" } else { "" }
}

test "a table that's dropped for ruining pieces marks nothing, whatever it says next" {
  var foreman = after_two_ruined()
  _ = foreman.after(0, [ruin(4), flaw("Z", 0, 0)])
  foreman.drop_table(0, :bad_report("its report can't be read"))
  ending = foreman.finish()
  expect ending.drops[0] == :kept_ruining and ending.to_inspect.is_empty()
  expect ending.book.cut_piece(0) == 0
}

test "a section that's withheld uses its cloth, but isn't its table's last" {
  var foreman = Foreman(ledger_of([(300, 100)], [List.filled(3, samples.Sizes((100, 100)))]), 2)
  _ = foreman.after(0, [:ready])
  _ = foreman.after(1, [:ready])
  for report in [cut(1), :ready] { foreman.hear(0, report, 0s) }
  foreman.dispatch(0s)
  foreman.withhold_sections()
  expect foreman.take_actions() == []
  expect foreman.take_log() == [
    "table 1: cut piece 1 (s0/p0)",
    "table 1: section 3, roll A at 200-300 mm",
    "table 1: section 3 wasn't sent",
  ]

  // The first table never had piece 3, and the second still has piece 2.
  foreman.hear(0, cut(3), 0s)
  foreman.hear(1, cut(2), 0s)
  ending = foreman.finish()
  expect ending.book.pieces.map(piece => piece.state) == [:cut, :cut, :scrapped(:unreported)]
  expect ending.to_inspect == [0] and ending.book.used == [300]
}

test "a cut starts a table's count again, even if a jam then ruins that piece" {
  var foreman = after_two_ruined()
  expect foreman.after(0, [cut(4), ruin(4), :ready]) == "0 gets A 0-100 [5, 6]"
  expect foreman.after(0, [ruin(5), :ready]) == "0 gets A 0-100 [6]"
}
