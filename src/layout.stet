// Lays out all that's still to be cut, over all the rolls. A layout is only a proposal, until the
// ledger takes its rows.
must not panic

part layout/no_room

import ./cloth { Area }
import ./ledger { Ledger }
import ./orders { Name, Order, Panel }
import ./strip { Row, Strip }

// `strips` has one for each roll. `stuck_on` has the sails that are left out, each with the panel
// that the search first got stuck on.
pub type Layout {
  pub readonly strips: List<Strip>,
  pub readonly stuck_on: Map<Size, Size> = Map(),
  choice: RollChoice,
}
  // The search only moves panels about.
  claim every method except [revise, try_small_rolls, mend, take_next_row] {
    have_same_cloth(@strips, old @strips)
  }

// Which roll a panel goes on, of those that have room. The first takes the least cloth. The others
// save the wide or the long rolls for later panels that will fit on no other.
type RollChoice = cheapest | narrowest | shortest

// The roll with the least rank is chosen. `cost` is the cloth that it would give up.
fn RollChoice.rank(self, roll: Strip, cost: Int) -> (Int, Int) {
  match self {
    :cheapest => (0, cost)
    :narrowest => (roll.width, cost)
    :shortest => (roll.uncut_length(), cost)
  }
}

spec fn have_same_cloth(strips: [Strip], others: [Strip]) -> Bool {
  strips.size == others.size and every roll, each in strips { each.has_cloth_of(others[roll]) }
}

spec fn Layout.is_for(self, order: Order) -> Bool {
  @strips.size == order.rolls.size and every each in @strips { each.is_for(order) }
}

// Whether it plans only on the cloth that the ledger has left.
pub spec fn Layout.is_rest_of(self, book: Ledger) -> Bool {
  @strips.size == book.used.size
    and every roll, each in @strips { each.is_rest_of(book, roll) }
    and is_within(@stuck_on, book.order)
}

pub spec fn is_within(panels_by_sail: Map<Size, Size>, order: Order) -> Bool {
  every sail, panel in panels_by_sail { sail < order.sails.size and panel < order.panels.size }
}

pub spec fn Layout.knows(self, flaws: [List<Area>]) -> Bool {
  @strips.size == flaws.size and every roll, each in @strips { each.knows(flaws[roll]) }
}

// What a sail still needs. `rejoin` is a panel whose mate already has a good piece on `roll`.
type Need =
  | single(panel: Size)
  | pair(panel: Size, mate: Size)
  | rejoin(panel: Size, mate: Size, roll: Size)

fn Need.panel(self) -> Size {
  match self {
    :single(panel) | :pair(panel, _) | :rejoin(panel, _, _) => panel
  }
}

spec fn Need.is_in(self, order: Order) -> Bool {
  count = order.panels.size
  match self {
    :single(panel) => panel < count
    :pair(panel, mate) => panel < count and mate < count
    :rejoin(panel, mate, roll) => panel < count and mate < count and roll < order.rolls.size
  }
}

// The orders in which to try a sail's panels. The first usually makes the tightest rows. The others
// rescue a sail where that gives away the only place for some other panel.
table Sorting | rejoins_first: Bool {
  longest     | true
  widest      | true
  largest     | false
}

fn Sorting.key(self, order: Order, need: Need) -> (Bool, Int, Int) {
  proved require need.is_in(order)

  panel = order.panels[need.panel()]
  (length, width) = (Int(panel.roll_length()), Int(panel.roll_width()))
  can_wait = not (@rejoins_first and need is :rejoin(_, _, _))
  match self {
    :longest => (can_wait, -length, -width)
    :widest => (can_wait, -width, -length)
    :largest => (can_wait, -length * width, -length)
  }
}

// The roll and row of each panel that has been placed, so that it can be taken back. `states` has
// the strips as they were at first, and after each step.
type Trail { steps: List<(Size, Size)> = [], states: ProofOnly<List<List<Strip>>> }
  claim @states.size == @steps.size + 1
  claim every i, (roll, row) in @steps {
    (before, after) = (@states[i], @states[i + 1])
    roll < before.size
      and after.size == before.size
      and after == before.with_item_at(roll, after[roll])
      and after[roll].adds_to(before[roll], row)
  }

fn Trail.new(strips: [Strip]) -> Trail { Trail { states: proof_only([strips]) } }

spec fn Trail.leads_to(self, strips: [Strip]) -> Bool { @states[@steps.size] == strips }

spec fn Trail.continues(self, earlier: Trail, strips: [Strip]) -> Bool {
  @states[0] == earlier.states[0] and @leads_to(strips)
}

// Makes the best layout that it can find of all that's still to be cut.
pub fn Layout.search(book: Ledger) -> Layout {
  claim result.is_rest_of(book) and result.knows(book.flaws)

  Layout.search_for_panels(book, any_panel)
}

fn any_panel(_: Panel) -> Bool { true }

// Lays just the wanted panels. It tries the other choices of roll only if the cheapest leaves a
// sail out.
fn Layout.search_for_panels(book: Ledger, is_wanted: fn(Panel) -> Bool) -> Layout {
  claim result.is_rest_of(book) and result.knows(book.flaws)

  var layout = Layout.search_by_choice(book, :cheapest, is_wanted)
  if not layout.stuck_on.is_empty() { layout.try_small_rolls(book, is_wanted) }
  layout
}

// Tries just one choice of roll. Earlier sails choose their cloth first, and may take the room that
// a later one needs to finish a pair. If that would scrap a good half, it tries again with such
// room set aside.
fn Layout.search_by_choice(
  book: Ledger,
  choice: RollChoice,
  is_wanted: fn(Panel) -> Bool,
) -> Layout {
  claim result.is_rest_of(book) and result.knows(book.flaws)

  var layout = Layout.empty(book, choice)
  layout.fill(book, is_wanted)
  if layout.halves_scrapped(book) == 0 { return layout }

  var other = Layout.empty(book, choice)
  other.finish_pairs(book, layout.stuck_on, is_wanted)
  other.fill(book, is_wanted)
  if other.losses(book) < layout.losses(book) { other } else { layout }
}

// The unused cloth, with nothing planned on it yet.
fn Layout.empty(book: Ledger, choice: RollChoice) -> Layout {
  claim result.is_rest_of(book) and result.knows(book.flaws)

  Layout { strips: List.filled_by(book.used.size, roll => Strip.new(book, roll)), choice }
}

// Brings the layout up to date after a flaw or a lost piece. Starting afresh usually saves cloth,
// and lets an early sail's recut take a later sail's room. But the search isn't exhaustive, so it
// may miss a tight fit that the old layout had. Then the old one is mended instead.
pub fn Layout.revise(edit self, book: Ledger) {
  proved require @is_rest_of(book)
  claim @is_rest_of(book) and @knows(book.flaws)

  earlier = @shortages(book.order)
  fresh = Layout.search_by_choice(book, :cheapest, any_panel)
  @mend(book)
  if fresh.losses(book) <= @losses(book) { self = fresh }

  // A run that's short of cloth would be much slower if it tried these after every flaw.
  if @shortages(book.order) > earlier { @try_small_rolls(book, any_panel) }
}

// Takes a layout that fills the small rolls first, if that loses less.
fn Layout.try_small_rolls(edit self, book: Ledger, is_wanted: fn(Panel) -> Bool) {
  proved require @is_rest_of(book) and @knows(book.flaws)
  claim @is_rest_of(book) and @knows(book.flaws)

  for choice in [RollChoice.narrowest, :shortest] {
    other = Layout.search_by_choice(book, choice, is_wanted)
    if other.losses(book) < @losses(book) { self = other }
  }
}

// Drops the panels that cross a flaw, and finds room for what's missing around the rest.
fn Layout.mend(edit self, book: Ledger) {
  proved require @is_rest_of(book)
  claim @is_rest_of(book) and @knows(book.flaws)

  for roll, edit each in @strips { each.avoid(book.flaws[roll]) }
  @fill(book, any_panel)
}

// Whether each sail is left out. The lesser of two such lists favors the earlier sails.
fn Layout.shortages(self, order: Order) -> List<Bool> {
  List.filled_by(order.sails.size, sail => @stuck_on.has(sail))
}

// How many good pieces will be scrapped, because their pairs are planned on another roll.
fn Layout.halves_scrapped(self, book: Ledger) -> Size {
  proved require @is_for(book.order)

  good_rolls = good_rolls_of(book)
  var doomed = Set<Size>()
  for each in @strips {
    for row in each.rows {
      for (panel, _) in row.panels {
        if good_rolls[panel] is not none { doomed.add(panel) }
      }
    }
  }

  doomed.size
}

// Of two layouts, the one with the lesser losses is better. A sail is worth any number of halves.
fn Layout.losses(self, book: Ledger) -> (List<Bool>, Size) {
  proved require @is_for(book.order)

  (@shortages(book.order), @halves_scrapped(book))
}

// The roll of each panel's good piece, if it has one.
fn good_rolls_of(book: Ledger) -> List<Size?> {
  claim result.size == book.order.panels.size
  claim every good in result {
    if good is some(roll) { roll < book.order.rolls.size }
  }

  var rolls = List<Size?>.filled(book.order.panels.size, none)
  for piece in book.pieces {
    if piece.is_good() { rolls[piece.panel] = piece.roll }
  }

  rolls
}

// Plans each missing half on its mate's roll if there's room, apart from those of hopeless sails.
fn Layout.finish_pairs(
  edit self,
  book: Ledger,
  hopeless: Map<Size, Size>,
  is_wanted: fn(Panel) -> Bool,
) {
  proved require @is_for(book.order)

  order = book.order
  good_rolls = good_rolls_of(book)
  var trail = Trail(@strips)
  for index, panel in order.panels {
    if hopeless.has(panel.sail) or not is_wanted(panel) { continue }
    if need_of(order, good_rolls, index) is some(:rejoin(_, _, roll)) {
      _ = @place_on(order, roll, index, edit trail)
    }
  }
}

// Adds the panels that are missing. Sails get cloth in the order's own sequence, and each gets all
// that it needs or none.
fn Layout.fill(edit self, book: Ledger, is_wanted: fn(Panel) -> Bool) {
  proved require @is_for(book.order)
  claim is_within(@stuck_on, book.order)

  order = book.order
  good_rolls = good_rolls_of(book)
  is_settled = @settled_panels(order, good_rolls)
  @retain(is_settled)
  @stuck_on.clear()
  for index, sail in order.sails {
    missing = sail.panels.filter(panel => not is_settled[panel])
    wanted = missing.filter(panel => is_wanted(order.panels[panel]))
    needs = wanted.filter_map(panel => need_of(order, good_rolls, panel))
    @stuck_on[index] = @place_sail(order, needs) else continue
    if missing.size < sail.panels.size { @retain(order.panels.map(panel => panel.sail != index)) }
  }
}

// Whether each panel is planned or has a good piece, on the same roll as any mate.
fn Layout.settled_panels(self, order: Order, good_rolls: [Size?]) -> List<Bool> {
  proved require @is_for(order) and good_rolls.size == order.panels.size
  claim result.size == order.panels.size

  var rolls = copy good_rolls
  for roll, each in @strips {
    for row in each.rows {
      for (panel, _) in row.panels { rolls[panel] = roll }
    }
  }

  List.filled_by(rolls.size, panel => {
    rolls[panel] is not none and rolls[order.panels[panel].mate else panel] == rolls[panel]
  })
}

fn Layout.retain(edit self, is_kept: [Bool]) {
  proved require every each in @strips { each.shapes.size == is_kept.size }

  for edit each in @strips { each.retain(is_kept) }
}

fn need_of(order: Order, good_rolls: [Size?], panel: Size) -> Need? {
  proved require panel < order.panels.size and good_rolls.size == order.panels.size
  proved require every good in good_rolls {
    if good is some(roll) { roll < order.rolls.size }
  }

  claim if result is some(need) { need.is_in(order) }

  if good_rolls[panel] is not none { return none }
  mate = order.panels[panel].mate else return :single(panel)
  if good_rolls[mate] is some(roll) { return :rejoin(panel, mate, roll) }
  if panel < mate { :pair(panel, mate) } else { none }
}

// Places all of the needs, or else none of them and returns a panel that found no room.
fn Layout.place_sail(edit self, order: Order, needs: [Need]) -> Size? {
  proved require @is_for(order) and every need in needs { need.is_in(order) }
  claim if result is some(panel) { panel < order.panels.size }
  claim if result is not none { @strips == old @strips }

  var stuck: Size? = none
  for sorting in Sorting.all {
    var trail = Trail(@strips), is_placed = true
    keyed = needs.map(need => (sorting.key(order, need), need))
    for (_, need) in keyed.sorted_by(((key, _)) => key) {
      invariant trail.states[0] == old @strips and trail.leads_to(@strips)

      if @place_need(order, need, edit trail) { continue }
      stuck = stuck else need.panel()
      is_placed = false
      break
    }

    if is_placed { return none }
    @take_back(trail)
  }

  stuck
}

fn Layout.place_need(edit self, order: Order, need: Need, edit trail: Trail) -> Bool {
  proved require @is_for(order) and trail.leads_to(@strips) and need.is_in(order)
  claim trail.continues(old trail, @strips)

  match need {
    :single(panel) => @place_best(order, [[panel]], edit trail)
    :pair(panel, mate) => @place_pair(order, panel, mate, edit trail)
    :rejoin(panel, mate, roll) => {
      // If the mate's roll has no room, both are cut again from another.
      @place_on(order, roll, panel, edit trail) is not none
        or @place_pair(order, panel, mate, edit trail)
    }
  }
}

fn Layout.place_pair(edit self, order: Order, panel: Size, mate: Size, edit trail: Trail) -> Bool {
  proved require @is_for(order) and trail.leads_to(@strips)
  proved require panel < order.panels.size and mate < order.panels.size
  claim trail.continues(old trail, @strips)

  @place_best(order, [[panel, mate], [mate, panel]], edit trail)
}

// A panel or a pair.
spec fn is_sequence(order: Order, panels: [Size]) -> Bool {
  panels.size <= 2 and every panel in panels { panel < order.panels.size }
}

spec fn is_possible(
  best: ((Int, Int), Size, Size)?,
  strips: [Strip],
  sequences: [List<Size>],
) -> Bool {
  if best is some((_, roll, index)) {
    roll < strips.size and index < sequences.size and strips[roll].can_hold(sequences[index])
  }
}

// Tries each sequence of panels on each roll, and keeps the one that `choice` ranks first.
fn Layout.place_best(edit self, order: Order, sequences: [List<Size>], edit trail: Trail) -> Bool {
  proved require @is_for(order) and trail.leads_to(@strips)
  proved require every panels in sequences { is_sequence(order, panels) }
  claim trail.continues(old trail, @strips)

  var best: ((Int, Int), Size, Size)? = none
  for roll in 0..@strips.size {
    invariant @strips == old @strips and is_possible(best, @strips, sequences)

    // Most rolls couldn't rank first even if they cost nothing, and searching one is slow.
    if best is some(other) and other.0 <= @choice.rank(@strips[roll], 0) { continue }

    for index, panels in sequences {
      invariant @strips == old @strips and is_possible(best, @strips, sequences)

      cost = @cost_on(order, roll, panels) else continue
      rank = @choice.rank(@strips[roll], cost)
      if best is none or best is some(other) and rank < other.0 { best = (rank, roll, index) }
    }
  }

  (_, roll, index) = best else return false
  for done, panel in sequences[index] {
    invariant roll < @strips.size and @strips[roll].can_hold(sequences[index][done..])

    prove sequences[index][done..] == [panel] + sequences[index][done + 1..]
    _ = @place_on(order, roll, panel, edit trail) else panic("it fitted a moment ago")
  }

  true
}

// The cloth that these panels would take from a roll, or none if they don't all fit on it.
fn Layout.cost_on(edit self, order: Order, roll: Size, panels: [Size]) -> Int? {
  proved require @is_for(order) and roll < @strips.size and is_sequence(order, panels)
  claim @strips == old @strips
  claim if result is not none { @strips[roll].can_hold(panels) }

  // A lone panel needn't be placed and taken back.
  if panels is [panel] { return @strips[roll].find_room(order.panels[panel])?.cost }

  var trial = Trail(@strips), cost = 0
  for done, panel in panels {
    invariant trial.steps.size == done and 0 <= cost <= done * cloth.max_mm * cloth.max_mm
    invariant if @strips[roll].can_hold(panels[done..]) { (old @strips)[roll].can_hold(panels) }

    cost += @place_on(order, roll, panel, edit trial) else break
  }

  @take_back(trial)
  if trial.steps.size == panels.size { cost } else { none }
}

// Returns the cloth that the panel took, or none if there's no room for it.
fn Layout.place_on(edit self, order: Order, roll: Size, panel: Size, edit trail: Trail) -> Int? {
  proved require @is_for(order) and trail.leads_to(@strips)
  proved require roll < @strips.size and panel < order.panels.size
  claim trail.continues(old trail, @strips)
  claim trail.steps.size == (old trail).steps.size + if result is none { 0 } else { 1 }
  claim if result is some(cost) { 0 <= cost <= cloth.max_mm * cloth.max_mm }
  claim every rest: List<Size> {
    if rest.size <= 1 {
      (old @strips)[roll].can_hold([panel] + rest)
        == (result is not none and @strips[roll].can_hold(rest))
    }
  }

  room = try @strips[roll].find_room(order.panels[panel])
  @strips[roll].place(panel, room)

  trail.steps.push((roll, room.row))
  trail.states = proof_only(trail.states + [@strips])
  room.cost
}

fn Layout.take_back(edit self, trail: Trail) {
  proved require trail.leads_to(@strips)
  claim @strips == trail.states[0]

  for at, (roll, row) in reverse trail.steps {
    invariant @strips == trail.states[at]

    @strips[roll].unplace(row)
  }
}

pub fn Layout.is_empty(self) -> Bool { @strips.all(each => each.rows.is_empty()) }

// Removes the next row to cut, and returns it with its roll. Only a roll's first row can come off
// it, and among those, the one for the earliest sail goes first.
pub fn Layout.take_next_row(edit self) -> (Size, Row)? {
  claim (result is none) == (old self).is_empty()
  claim if result is none { @strips == old @strips }
  claim if result is some((roll, row)) {
    roll < @strips.size
      and @strips == (old @strips).with_item_at(roll, @strips[roll])
      and @strips[roll].is_after(row, (old @strips)[roll])
  }

  var firsts = List<(Size, Size)>()
  for roll, each in @strips {
    invariant every (_, other) in firsts { other < roll and not @strips[other].rows.is_empty() }

    row = each.rows.first() else continue
    for (panel, _) in row.panels { firsts.push((panel, roll)) }
  }

  (_, roll) = try firsts.min()
  (roll, @strips[roll].take_first_row())
}
