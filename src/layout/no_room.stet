// Chooses the panel that the plan and the report name as having no room. That tells the owner which
// cloth to add, and the panel that the search got stuck on may only have been crowded out.
part of layout

// The sails that are left out, each with the panel to name.
pub fn Layout.panels_to_name(self, book: Ledger) -> Map<Size, Size> {
  proved require @is_rest_of(book)
  claim is_within(result, book.order)
  claim every sail: Size { result.has(sail) == @stuck_on.has(sail) }

  order = book.order
  good_rolls = good_rolls_of(book)
  var unused = Layout.empty(book, :cheapest), cloths = ClothShortages {}
  var named = Map<Size, Size>()
  for sail, stuck in @stuck_on {
    // A pair comes where its first half does, even if that one has been cut.
    needs = order.sails[sail].panels.filter_map(panel => {
      need_of(order, good_rolls, panel)
        else need_of(order, good_rolls, try order.panels[panel].mate)
    })

    // These are the three steps of README.md's rule.
    named[sail] = unused.first_misfit(order, needs)
      else cloths.panel_of_short_cloth(book, sail, stuck)
      else stuck
  }

  named
}

// The panel of the first need that fits on no roll, even by itself.
fn Layout.first_misfit(edit self, order: Order, needs: [Need]) -> Size? {
  proved require @is_for(order) and every need in needs { need.is_in(order) }
  claim if result is some(panel) { panel < order.panels.size }

  for need in needs {
    if not @has_room_for(order, need) { return need.panel() }
  }

  none
}

fn Layout.has_room_for(edit self, order: Order, need: Need) -> Bool {
  proved require @is_for(order) and need.is_in(order)

  for roll in 0..@strips.size {
    fits = match need {
      :single(panel) => @cost_on(order, roll, [panel]) is not none
      :rejoin(panel, _, home) if home == roll => @cost_on(order, roll, [panel]) is not none
      :pair(panel, mate) | :rejoin(panel, mate, _) => {
        @cost_on(order, roll, [panel, mate]) is not none
          or @cost_on(order, roll, [mate, panel]) is not none
      }
    }

    if fits { return true }
  }

  false
}

// A cloth is short for a sail if an order for just that cloth would leave the sail out. `by_cloth`
// has where the search for such an order got stuck, for each cloth that has been tried.
type ClothShortages { by_cloth: Map<Name?, Map<Size, Size>> = Map() }

spec fn ClothShortages.is_for(self, order: Order) -> Bool {
  every _, stuck_on in @by_cloth { is_within(stuck_on, order) }
}

// A panel of a cloth that's short, to name in place of the stuck one. There's none if the stuck
// panel's own cloth is short, or if no other cloth is.
fn ClothShortages.panel_of_short_cloth(edit self, book: Ledger, sail: Size, stuck: Size) -> Size? {
  proved require sail < book.order.sails.size and stuck < book.order.panels.size
  proved require @is_for(book.order)
  claim @is_for(book.order)
  claim if result is some(panel) { panel < book.order.panels.size }

  // Its own cloth is tried last, so that a sail of one cloth needs no further layout.
  own = book.order.panels[stuck].cloth
  for panel in book.order.sails[sail].panels {
    other = book.order.panels[panel].cloth
    if other == own { continue }

    of_other_cloth = @shortage(book, other, sail) else continue
    is_own_short = @shortage(book, own, sail) is not none
    return if is_own_short { none } else { of_other_cloth }
  }

  none
}

// If this cloth is short for the sail, returns the panel that its search got stuck on.
fn ClothShortages.shortage(edit self, book: Ledger, name: Name?, sail: Size) -> Size? {
  proved require @is_for(book.order)
  claim @is_for(book.order)
  claim if result is some(panel) { panel < book.order.panels.size }

  stuck_on = @by_cloth.get_or_insert_by(name, () => {
    Layout.search_for_panels(book, panel => panel.cloth == name).stuck_on
  })

  stuck_on.get(sail)
}
