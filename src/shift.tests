// Plays whole runs against tables that do things in any order, and judges each from the shop
// floor: by the messages that were sent, a millimeter at a time, without asking the ledger.
import json
import random
import ./cloth { Area }
import ./foreman { Foreman, Outcome }
import ./layout { Layout }
import ./ledger { Ledger, ScrapReason }
import ./orders { Order, OrderFile }
import ./progress
import ./protocol { Flaw, Jam, Outline, PieceNumber, Section }
import ./report
import ./samples { Sample, SampleFlaw }

// Any of the first three tables may be dropped, so a spare one joins at the end to finish the
// order.
const spare = 3

type Station = Int where 0 <= it < spare

type Move =
  | work
  | work_despite_skip
  | repeat_cut
  | find_flaw(Station, SampleFlaw)
  | jam(ruins: Bool)
  | vanish
  | misreport(Mistake)
  | restart
  | change_cloth(panel: Size, roll: Station)

type Mistake = garbled | out_of_turn | cut_elsewhere | jam_elsewhere | flaw_off_roll

// A square millimeter: its roll, and how far along and across it is.
type Cell = (Text, Int, Int)

fn cells(roll: Str, area: Area) -> Set<Cell> {
  var all = Set<Cell>()
  for along in 0..area.length {
    for across in 0..area.width { all.add((roll, area.along + along, area.across + across)) }
  }

  all
}

// `queues` has the pieces that each table has yet to cut, or none if it holds no section. `cut` has
// the table and the section that each piece was cut by and from. `streaks` has the pieces that each
// table has ruined in a row, and `marked` has those that earlier runs left in doubt.
type Shift {
  order: Order,
  boss: Foreman,
  queues: List<List<Int>?> = [none, none, none, none],
  streaks: List<Int> = [0, 0, 0, 0],
  last_sections: Map<Int, Int> = Map(),
  gone: Set<Int> = Set(),
  misreported: Set<Int> = Set(),
  sections: Set<Int> = Set(),
  unrolled: Map<Text, Int> = Map(),
  outlines: Map<Int, (Text, Outline)> = Map(),
  taken: Set<Cell> = Set(),
  flawed: Set<Cell> = Set(),
  skipped: Set<Int> = Set(),
  cut: Map<Int, (Int, Int)> = Map(),
  ruined: Set<Int> = Set(),
  abandoned: Set<Int> = Set(),
  marked: Set<Int> = Set(),
  scrap_lines: Set<Text> = Set(),
  drop_lines: List<Text> = [],
}

fn Shift.new(order: Order) -> Shift {
  var shift = Shift { order, boss: Foreman(Ledger.new(order), spare + 1) }
  for roll in order.rolls {
    for flaw in roll.flaws { shift.flawed.add_all(cells(roll.name, flaw)) }
  }

  shift
}

fn Shift.play(edit self, station: Size, move: Move) {
  if @gone.has(station) { return }

  match move {
    :work => @work(station, heeds_skips: true)
    :work_despite_skip => @work(station, heeds_skips: false)
    :repeat_cut => if @queues[station] is not none {
      // Another table may have cut some of these, before it jammed.
      for piece, (_, section) in copy @cut {
        if section == @last_sections[station] {
          @boss.hear(station, :cut(PieceNumber { piece }), 0s)
        }
      }
    }
    :find_flaw(index, found) => {
      roll = @order.rolls.get(index) else return
      if not roll.meets(found.area()) { return }
      @flawed.add_all(cells(roll.name, found.area()))
      @boss.hear(station, :flaw(Flaw { roll: roll.name, area: found.area() }), 0s)
    }
    :jam(ruins) => {
      queue = @queues[station].take() else return
      ruined = if ruins { queue.last() } else { none }
      @boss.hear(station, :jam(Jam { ruined }), 0s)
      if ruined is some(piece) {
        @ruined.add(piece)
        @streaks[station] += 1
        if @streaks[station] == 3 { @leave(station) }
      }
    }
    :vanish => if station > 0 {  // The first table stays if it can, to keep the run busy.
      @boss.drop_table(station, :lost("it hung up"))
      @leave(station)
    }
    :misreport(mistake) => if station > 0 { @misreport(station, mistake) }
    :restart => @restart(@saved_file())
    :change_cloth(panel, roll) => @change_cloth(panel, roll)
  }

  @boss.dispatch(0s)
  for action in @boss.take_actions() {
    match action {
      :send(to, :section(section)) => @receive(to, section)
      :send(_, :skip(skip)) => _ = @skipped.add(skip.piece)
      :hang_up(to) => expect @gone.has(to)  // No table is dropped without cause.
    }
  }

  for line in @boss.take_log() {
    if line.starts_with("scrapped") { expect @scrap_lines.add(line) }
    if line.contains(": dropped: ") { @drop_lines.push(line) }
  }
}

fn Shift.saved_file(self) -> OrderFile {
  progress.order_file(@boss.book, @boss.sections_made, @boss.to_inspect())
}

// Edits the saved file to give a panel and any mate this roll's cloth. If that's refused, the run
// carries on.
fn Shift.change_cloth(edit self, index: Size, roll: Size) {
  if index >= @order.panels.size or roll >= @order.rolls.size { return }

  panel = @order.panels[index]
  edited = [index, panel.mate else index].map(half => copy @order.panels[half])
  wanted = @order.rolls[roll].cloth
  var file = @saved_file()
  for edit entry in file.sails[panel.sail].panels {
    if edited.any(half => half.name == entry.name) { entry.cloth = wanted }
  }

  order = samples.read_order(file)
  good = edited.filter_map(half => @good_piece(half)?.1.piece).filter(piece => @cut.has(piece))
  if wanted != panel.cloth and good.min() is some(first) {
    message = "piece {first} is on a roll of the wrong cloth"
    refusal = {
      _ = Ledger.new(order)
      "accepted"
    } catch e {
      e.message
    }

    expect refusal == message
  } else {
    @order = order
    @restart(file)
  }
}

// Kills the run, and goes on from this file, with all the tables back.
fn Shift.restart(edit self, saved: OrderFile) {
  @boss = Foreman(Ledger.new(orders.parse(json.encode(saved))), spare + 1)

  for piece in @outlines.keys() {
    if not @cut.has(piece) {
      @abandoned.add(piece)
    } else if @is_in_doubt(piece) {
      @marked.add(piece)
    }
  }

  @queues.fill(none)
  @streaks.fill(0)
  @last_sections.clear()
  @gone.clear()
  @misreported.clear()
  @drop_lines.clear()
}

fn Shift.is_in_doubt(self, piece: Int) -> Bool {
  (station, section) = @cut[piece]
  @marked.has(piece) or (@misreported.has(station) and section == @last_sections.get(station))
}

fn Shift.leave(edit self, station: Size) {
  @gone.add(station)
  @abandoned.extend(@queues[station].take() else [])
}

fn Shift.misreport(edit self, station: Size, mistake: Mistake) {
  piece = @outlines.size + 1
  match mistake {
    :garbled => @boss.drop_table(station, :bad_report("its report can't be read"))
    :out_of_turn => match @queues[station] {
      some(queue) if queue.all(held => @skipped.has(held)) => return
      some(_) => @boss.hear(station, :ready, 0s)
      none => @boss.hear(station, :jam(Jam {}), 0s)
    }
    :cut_elsewhere => @boss.hear(station, :cut(PieceNumber { piece }), 0s)
    :jam_elsewhere => @boss.hear(station, :jam(Jam { ruined: piece }), 0s)
    :flaw_off_roll => {
      @boss.hear(station, :flaw(Flaw { roll: "Z", area: samples.area(0, 0, 1, 1) }), 0s)
    }
  }

  @misreported.add(station)
  @leave(station)
}

fn Shift.work(edit self, station: Size, heeds_skips: Bool) {
  if edit @queues[station] is some(queue) and queue.pop() is some(piece) {
    if heeds_skips and @skipped.has(piece) { return }
    expect not @cut.has(piece) and not @ruined.has(piece)
    @cut[piece] = (station, @last_sections[station])
    if not @skipped.has(piece) { @streaks[station] = 0 }
    @boss.hear(station, :cut(PieceNumber { piece }), 0s)
  } else {
    @queues[station] = none
    @boss.hear(station, :ready, 0s)
  }
}

fn Shift.receive(edit self, station: Size, section: Section) {
  expect @queues[station] is none and not @gone.has(station) and not section.pieces.is_empty()
  roll = @order.rolls.first_where(roll => roll.name == section.roll) else panic("no such roll")
  is_new = @sections.add(section.section)
  if is_new {
    expect section.from == (@unrolled.get(roll.name) else 0) and section.to <= roll.length
    expect section.section == @sections.size
    @unrolled[roll.name] = section.to
  }

  for outline in section.pieces {
    area = outline.area
    panel = @order.panels.first_where(panel => panel.name == outline.panel) else panic("no panel")
    expect panel.cloth == roll.cloth
    sides = (area.length, area.width)
    expect (if panel.thread is :length { sides } else { (sides.1, sides.0) })
      == (panel.length, panel.width)
    expect section.from <= area.along and area.along + area.length <= section.to
    expect area.across + area.width <= roll.width
    expect not @flawed.has_any(cells(roll.name, area))
    expect @queues.all(
      queue => queue is none or queue is some(held) and not held.has(outline.piece)
    )
    if is_new {
      // A good piece is only cut again to move its pair to another roll.
      expect @good_piece(panel) is none
        or (panel.mate is not none and @good_piece(panel)?.0 != roll.name)
      expect not @taken.has_any(cells(roll.name, area))
      @taken.add_all(cells(roll.name, area))
      expect outline.piece == @outlines.size + 1
      @outlines[outline.piece] = (roll.name, outline)
    } else {
      expect @outlines[outline.piece] == (roll.name, outline)
    }
  }

  @queues[station] = section.pieces.map(outline => Int(outline.piece))
  @last_sections[station] = section.section
}

// The panel's latest piece and its roll, unless that's spoiled or its mate has moved on since.
fn Shift.good_piece(self, panel: orders.Panel) -> (Text, Outline)? {
  mate = panel.mate.map(index => copy @order.panels[index].name)
  var latest: (Text, Outline)? = none
  for _, (roll, outline) in @outlines {
    if outline.panel == panel.name { latest = (roll, outline) }
    if outline.panel == mate and latest?.0 != roll { latest = none }
  }

  (roll, outline) = try latest
  is_spoiled = @ruined.has(outline.piece)
    or @abandoned.has(outline.piece)
    or @flawed.has_any(cells(roll, outline.area))
  if is_spoiled { none } else { (roll, outline) }
}

// Works out what the printed report has to say of each sail, piece, roll and table.
fn Shift.check_report(self, text: Str) {
  var ready = "", incomplete = "", sewn = Set<Int>()
  for sail in @order.sails {
    var lines = "  {sail.name}\n"
    for index in sail.panels {
      panel = @order.panels[index]
      if @good_piece(panel) is some((roll, outline)) and @cut.has(outline.piece) {
        Area { along, across, length, width } = outline.area
        lines.add("    {panel.name}: piece {outline.piece}, roll {roll}, ")
        lines.add("{along}-{along + length} mm along, {across}-{across + width} mm across")
        lines.add(if @is_in_doubt(outline.piece) { ", inspect before sewing\n" } else { "\n" })
        sewn.add(outline.piece)
      } else {
        lines.add("    {panel.name}: missing\n")
      }
    }

    if lines.contains("missing") { incomplete.add(lines) } else { ready.add(lines) }
  }

  expect part_of(text, "Ready for sewing") == ready
  expect without_reasons(part_of(text, "Incomplete"), " (") == incomplete

  var scrap = ""
  for piece, (_, outline) in @outlines {
    if not sewn.has(piece) {
      scrap.add("  piece {piece} ({outline.sail}/{outline.panel})\n")
    }
  }

  expect without_reasons(part_of(text, "Scrap, not to be sewn"), ": ") == scrap
  for roll in @order.rolls {
    used = @unrolled.get(roll.name) else 0
    title = roll.name + (roll.cloth.map(name => " ({name})") else "")
    line = "  {title}: {used} mm used + {roll.length - used} mm left = {roll.length} mm\n"
    expect part_of(text, "Cloth").contains(line)
  }

  expect @drop_lines.size == @gone.size
  dropped = @drop_lines.sorted().map(line => "  {line.replace(" dropped:", "")}\n").join("")
  expect text.cut_text("Dropped tables:").1 == if @gone.is_empty() { none } else { "\n{dropped}" }
}

// The indented lines under one of the report's titles.
fn part_of(text: Str, title: Str) -> Text {
  var lines = "", is_inside = false
  for line in text.lines() {
    if not line.starts_with(" ") {
      is_inside = line == "{title}:"
    } else if is_inside {
      lines.add("{line}\n")
    }
  }

  lines
}

fn without_reasons(lines: Str, mark: Str) -> Text {
  lines.lines().map(line => "{line.cut_text(mark).0}\n").join("")
}

fn Shift.check_ending(self, ending: Outcome) {
  book = ending.book
  for index, roll in @order.rolls {
    expect book.remaining(index) == roll.length - (@unrolled.get(roll.name) else 0)
  }

  for index, sail in @order.sails {
    // A table was working to the end, so only a lack of cloth can leave a sail incomplete.
    expect (book.bundle(sail.panels) is none) == ending.no_room_for.has(index)
  }

  for index, panel in @order.panels {
    number = (book.cut_piece(index) else continue) + 1
    (roll, outline) = @outlines[number]
    expect outline.panel == panel.name and outline.sail == @order.sails[panel.sail].name
    expect @cut.has(number) and not @ruined.has(number) and not @skipped.has(number)
    expect not @flawed.has_any(cells(roll, outline.area))
    expect @order.rolls.any(given => given.name == roll and given.cloth == panel.cloth)
    if panel.mate is some(mate) and book.cut_piece(mate) is some(other) {
      expect @outlines[other + 1].0 == roll
    }
  }
}

fn play_shift(order: Order, moves: [(Station, Move)]) -> Outcome {
  var shift = Shift(order)
  for station in 0..spare { shift.play(station, :work) }
  for (station, move) in moves { shift.play(station, move) }

  // The run could be stopped here, as by Ctrl-C.
  shift.check_report(report.outcome((copy shift.boss).finish()))
  while shift.boss.look_for_work() {
    for station in 0..=spare { shift.play(station, :work) }
  }

  // There's nothing more for `plan` to lay on the saved file.
  expect Layout.search(Ledger.new(samples.read_order(shift.saved_file()))).is_empty()
  ending = shift.boss.finish()
  shift.check_ending(ending)
  shift.check_report(report.outcome(ending))
  ending
}

test "whatever the tables do, the sections and the report are right" (
  sample: Sample,
  moves: List<(Station, Move)>,
) {
  _ = play_shift(sample.order(), moves)
}

// Generated lists are mostly short, so larger orders and busier runs are made from a seed.
fn random_file(edit rng: random.Rng, roll_length: Int) -> OrderFile {
  sails = samples.random_sails(edit rng, sails: 5, panels_each: 4)
  pairs = List.filled_by(5, sail => (Size(4 * sail), Size(4 * sail + 1 + sail % 3)))
  var file = samples.file_of([(roll_length, 6), (roll_length, 8), (roll_length, 11)], sails, pairs)
  for edit sail in file.sails {
    for edit panel in sail.panels {
      if rng.below(2) == 0 { panel.thread = :width }
    }
  }

  file
}

fn busy_moves(edit rng: random.Rng, has_restarts: Bool) -> List<(Station, Move)> {
  List.filled_by(80, _ => {
    flaw = SampleFlaw { along: rng.below(25), across: 1 + rng.below(6), length: 1, width: 2 }
    move: Move = match rng.below(50) {
      0 => :vanish
      1..=4 => :jam(rng.below(2) == 0)
      5..=12 => :find_flaw(rng.below(3), flaw)
      13..=20 => :work_despite_skip
      21 => :misreport(Mistake.all[rng.below(Mistake.all.size)])
      22..=24 => :repeat_cut
      25..=26 if has_restarts => :restart
      else => :work
    }

    (Station(rng.below(3)), move)
  })
}

fn busy_shift(seed: Int, roll_length: Int, has_restarts: Bool = false) -> Outcome {
  var rng = random.new(seed)
  order = samples.read_order(random_file(edit rng, roll_length))
  play_shift(order, busy_moves(edit rng, has_restarts))
}

test "the sections and the report are right on busy runs that are short of cloth" {
  endings = List.filled_by(200, seed => busy_shift(seed, 20))
  expect endings.any(ending => ending.is_complete())
    and endings.any(ending => not ending.is_complete())
  expect endings.any(ending => report.outcome(ending).contains("inspect before sewing"))
  for reason in ScrapReason.all {
    is_seen =
      endings.any(ending => ending.book.pieces.any(piece => piece.state == :scrapped(reason)))
    expect is_seen == (reason is not :earlier)
  }
}

test "from any seed, a busy run's sections and report are right" (seed: Int) {
  _ = busy_shift(seed, 20)
}

test "with cloth to spare, every sail is finished" {
  for seed in 0..100 { expect busy_shift(seed, 500).is_complete() }
}

test "the sections and the report are right across runs that are killed, and go on" {
  endings = List.filled_by(200, seed => busy_shift(seed, 20 + seed % 40, has_restarts: true))
  reports = endings.map(ending => report.outcome(ending))
  expect reports.any(text => text.contains("scrapped in an earlier run"))
  expect reports.any(text => text.contains("inspect") and not text.contains("Dropped tables"))
}

test "from any seed, the sections and the report are right across killed runs" (seed: Int) {
  _ = busy_shift(seed, 20, has_restarts: true)
  expect busy_shift(seed, 500, has_restarts: true).is_complete()
}

// Each roll has a twin of the same cloth, so that a pair can move.
fn mixed_file(edit rng: random.Rng, roll_length: Int) -> OrderFile {
  var file = random_file(edit rng, roll_length)
  file.rolls += file.rolls.map(roll => orders.Roll { ..roll, name: "{roll.name}2" })
  samples.deal_cloths(edit file, edit rng, [none, "heavy", "Heavy"])
  file
}

fn mixed_shift(seed: Int, roll_length: Int, edits: Size) -> Outcome {
  var rng = random.new(seed)
  order = samples.read_order(mixed_file(edit rng, roll_length))
  var moves = busy_moves(edit rng, has_restarts: true)
  for _ in 0..edits {
    moves.insert(rng.below(moves.size), (0, :change_cloth(rng.below(20), rng.below(3))))
  }

  play_shift(order, moves)
}

test "each panel is of its own cloth, through recuts, kills and edits to the saved file" {
  endings = List.filled_by(200, seed => mixed_shift(seed, 10 + seed % 20, edits: seed % 5))
  expect endings.any(ending => ending.is_complete())
    and endings.any(ending => not ending.is_complete())
  expect endings.any(ending => report.outcome(ending).contains("its pair moved"))

  // Some edits left scrap that's now of the wrong cloth.
  expect endings.any(ending => ending.book.pieces.any(piece => {
    ending.book.order.panels[piece.panel].cloth != ending.book.order.rolls[piece.roll].cloth
  }))
}

test "from any seed, each panel is of its own cloth through recuts, kills and edits" (seed: Int) {
  _ = mixed_shift(seed, 15, edits: 3)
  expect mixed_shift(seed, 500, edits: 0).is_complete()
}

// These tables ruin about as many pieces as they cut, with every other kind of report in between.
fn jamming_shift(seed: Int) -> Outcome {
  var rng = random.new(seed)
  order = samples.read_order(random_file(edit rng, 500))
  moves = List.filled_by(60, _ => {
    flaw = SampleFlaw { along: rng.below(15), across: 1, length: 3, width: 6 }
    move: Move = match rng.below(12) {
      0..=3 => :jam(true)
      4 => :jam(false)
      5..=6 => :find_flaw(rng.below(3), flaw)
      7 => :repeat_cut
      else => :work_despite_skip
    }

    (Station(rng.below(3)), move)
  })

  play_shift(order, moves)
}

test "a table gets work until it has ruined three pieces in a row, and none after" {
  endings = List.filled_by(200, seed => jamming_shift(seed))
  expect endings.all(ending => ending.is_complete())
  for count in 0..=3 {
    expect endings.any(ending => report.outcome(ending).count("it ruined 3 pieces") == count)
  }
}

test "from any seed, a table gets no work after its third ruined piece in a row" (seed: Int) {
  expect jamming_shift(seed).is_complete()
}

fn shortages(ending: Outcome) -> List<Bool> {
  List.filled_by(ending.book.order.sails.size, sail => ending.no_room_for.has(sail))
}

test "a flaw that touches no panel costs no sail its cloth" {
  for seed in 0..300 {
    var rng = random.new(seed)
    var file = random_file(edit rng, 14)

    // This flaw is already known, so finding it again is sure to touch nothing.
    flaw = SampleFlaw { along: 0, across: 1, length: 1, width: 1 }
    file.rolls[0].flaws.push(flaw.area())
    order = samples.read_order(file)
    moves = List.filled_by(60, turn => {
      (Station(0), if turn % 2 == 0 { Move.work } else { Move.find_flaw(0, flaw) })
    })

    // Earlier sails come first, so these compare as words do in a dictionary.
    expect shortages(play_shift(order, moves)) <= shortages(play_shift(order, []))
  }
}
