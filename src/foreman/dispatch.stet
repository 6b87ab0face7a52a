// Hands sections out to the tables that are waiting.
part of foreman

// Gives a section to each idle table, for as long as there's work. They go in turn, so that one
// which keeps jamming can't take its work back from one that's waiting.
pub fn Foreman.dispatch(edit self, now: Duration) {
  proved require @wants_no_flawed_piece()
  claim @leaves_none_waiting()

  // A table that's given a section is sent it, and no other table is.
  claim every at in (old @actions).size..@actions.size { @is_on_its_table(@actions[at]) }
  claim every index, station in old @stations {
    if station.status is :idle and @stations[index].status is not :idle {
      any at in (old @actions).size..@actions.size {
        @actions[at] is :send(to, :section(_)) and to == index
      }
    }
  }

  claim @has_served_in_turn(old @stations)
  claim every index, was in old @stations {
    @stations[index].last_section == was.last_section
      or (was.status is :idle and @stations[index].status is :cutting(_))
  }

  claim every index, was in old @stations {
    if was.status is :idle and @stations[index].status is :cutting(_) {
      @stations[index].section_before == was.last_section
    }
  }

  // None goes to a table that has ruined three pieces in a row.
  claim every at in (old @actions).size..@actions.size {
    if @actions[at] is :send(to, :section(_)) { (old @stations)[to].ruined_in_a_row < 3 }
  }

  // No section goes out with a piece that crosses a known flaw, even one that a jam gave back.
  claim every at in (old @actions).size..@actions.size { is_flawless(@book, @actions[at]) }

  while @longest_waiting() is some(station) {
    invariant every at in (old @actions).size..@actions.size { is_flawless(@book, @actions[at]) }
    invariant @actions.size >= (old @actions).size
    invariant every at in (old @actions).size..@actions.size { @is_on_its_table(@actions[at]) }
    invariant every index, was in old @stations {
      if was.status is :idle and @stations[index].status is not :idle {
        any at in (old @actions).size..@actions.size {
          @actions[at] is :send(to, :section(_)) and to == index
        }
      }
    }

    invariant @has_served_in_turn(old @stations)

    section = @next_section() else return
    roll = @book.order.rolls[section.roll].name
    @log(station, "section {section.number}, roll {roll} at {section.from}-{section.to} mm")
    @actions.push(:send(station, instruction_for(@book, section)))
    @stations[station].section_before =
      replace(edit @stations[station].last_section, section.pieces)
    @stations[station].status = :cutting(section)
    @stations[station].quiet_since = now
  }
}

// Takes back the sections that `dispatch` has just given out, for a run that has to stop before
// they're sent. Their cloth stays used.
pub fn Foreman.withhold_sections(edit self) {
  claim identical(@book, old @book) and @sections_made == old @sections_made
  claim every action in @actions { action is not :send(_, :section(_)) }
  claim every action in old @actions { action is :send(_, :section(_)) or @actions.has(action) }

  // Just the tables that were to get a section are without one, and back to their last.
  claim every index, was in old @stations {
    is_withheld = was.status is :cutting(_)
      and any action in old @actions { action is :send(to, :section(_)) and to == index }
    @stations[index]
      == if is_withheld {
        Station { ..was, status: :idle, last_section: was.section_before }
      } else {
        was
      }
  }

  for station in 0..@stations.size {
    :cutting(section) = @stations[station].status else continue
    if not @actions.any(action => action is :send(to, :section(_)) and to == station) { continue }

    @loose.push(section)
    @log(station, "section {section.number} wasn't sent")
    @stations[station].status = :idle
    @stations[station].last_section = @stations[station].section_before
  }

  @actions.retain(action => not action.sends_a_section())
}

fn Foreman.longest_waiting(self) -> Size? {
  claim (result is none) == @stations.all(station => station.status is not :idle)
  claim if result is some(index) {
    @stations.get(index) is some(first) and first.status is :idle and every other in @stations {
      if other.status is :idle { first.quiet_since <= other.quiet_since }
    }
  }

  first = try @stations.find_min_by(station => (station.status is not :idle, station.quiet_since))
  if @stations[first].status is :idle { first } else { none }
}

fn Foreman.next_section(edit self) -> Section? {
  proved require @wants_no_flawed_piece()
  claim if result is some(section) { section.is_recorded(@book) and section.is_flawless(@book) }
  claim if result is none { @has_no_work() }
  claim have_same_sections(@stations, old @stations)

  // Cloth is used only for a new section, which is exactly that cloth.
  claim @book.used == old @book.used
    or (result is some(section)
      and section.from == (old @book.used)[section.roll]
      and @book.used == (old @book.used).with_item_at(section.roll, section.to))

  @loose.retain(section => not section.to_cut.is_empty())
  if not @loose.is_empty() { return @loose.remove(0) }

  @replan()
  spec strips = @plan.strips
  (roll, row) = try @plan.take_next_row()
  from = @book.used[roll]
  first = @book.pieces.size
  proof strip.first_row_is_accepted(strips[roll], @book, roll)
  @book.take_row(roll, row.spots())
  pieces = List.filled_by(row.panels.size, offset => Size(first + offset))
  @good.extend(pieces)
  @announce_scrap()  // Moving a pair scraps the half that was left behind.

  @sections_made += 1
  Section { number: @sections_made, roll, from, to: @book.used[roll], pieces, to_cut: pieces }
}

// This waits until the plan is needed, so that a burst of flaws costs one new layout.
fn Foreman.replan(edit self) {
  if @needs_replan { @plan.revise(@book) }
  @needs_replan = false

  // A search that begins from what's left may fit a sail that the earlier ones missed. It waits
  // until no table is cutting, since a recut may still need that cloth.
  if @plan.is_empty() and not @is_any_table_cutting() {
    fresh = Layout.search(@book)
    if not fresh.is_empty() { @plan = fresh }
  }
}

// Whether any section in this action is the one that its table is recorded as having.
spec fn Foreman.is_on_its_table(self, action: Action) -> Bool {
  if action is :send(station, :section(sent)) {
    @stations.get(station)?.status is :cutting(section)
      and sent.from == section.from
      and sent.to == section.to
      and every outline in sent.pieces { @holds(station, outline.piece - 1) }
  }
}

spec fn is_flawless(book: Ledger, action: Action) -> Bool {
  if action is :send(_, :section(section)) {
    every outline in section.pieces { book.is_flawless(outline.piece - 1) }
  }
}

// Whether each table that's ready has been given a section, or there's none to give.
pub spec fn Foreman.leaves_none_waiting(self) -> Bool {
  @stations.all(station => station.status is not :idle) or @has_no_work()
}

// Whether each table that's left waiting is as it was, and has been quiet for no longer than any
// that has been given a section.
spec fn Foreman.has_served_in_turn(self, earlier: [Station]) -> Bool {
  every left, waiting in @stations {
    if waiting.status is :idle {
      earlier.get(left) == waiting and every served, was in earlier {
        if was.status is :idle and @stations.get(served)?.status is not :idle {
          was.quiet_since <= waiting.quiet_since
        }
      }
    }
  }
}

spec fn Foreman.has_no_work(self) -> Bool {
  not @needs_replan
    and @plan.is_empty()
    and (@is_any_table_cutting() or Layout.search(@book).is_empty())
    and every section in @loose { section.to_cut.is_empty() }
}
