// What the foreman knows of each table, and when it gives up on one.
part of foreman

// A cutting table. `quiet_since` is when it last spoke or was given a section. `last_section` has
// that section's pieces, and `cut` has all that it has cut. A section can pass from table to table
// and back, so neither list need be part of the other. `section_before` is what `last_section` goes
// back to if that section is never sent.
data Station {
  status: Status = :away,
  quiet_since: Duration = 0s,
  last_section: List<Size> = [],
  section_before: List<Size> = [],
  cut: List<Size> = [],
  ruined_in_a_row: Size = 0,
}

// A table is `away` until it first says that it's ready, and again after a jam.
type Status = away | idle | cutting(Section) | dropped(DropReason)

// Why a table was dropped. A bad report is one that can't be read or breaks the protocol, so it may
// have been about a flaw in what the table had just cut.
pub type DropReason = lost(Text) | bad_report(Text) | kept_ruining

const max_ruined_in_a_row = 3

pub fn DropReason.description(self) -> Text {
  match self {
    :lost(why) | :bad_report(why) => why
    :kept_ruining => "it ruined {max_ruined_in_a_row} pieces in a row"
  }
}

fn Station.drop_reason(self) -> DropReason? {
  if @status is :dropped(reason) { reason } else { none }
}

fn Station.pieces_to_inspect(self) -> List<Size> {
  if @status is not :dropped(:bad_report(_)) { return [] }
  @last_section.filter(piece => @cut.has(piece))
}

// An idle table is waiting for the run, so it may be quiet for any time.
fn Station.deadline(self, patience: Duration) -> Duration? {
  match @status {
    :away | :cutting(_) => @quiet_since + patience
    :idle | :dropped(_) => none
  }
}

// Gives up on a table for the rest of the run. Nobody knows what became of the pieces that it
// hadn't reported, so they're laid again on new cloth.
pub fn Foreman.drop_table(edit self, station: Size, reason: DropReason) {
  require station < @stations.size
  claim have_same_drops(@stations, old @stations, station)
  claim (old @stations)[station].status is :dropped(_)
    or @stations[station].status == :dropped(reason)

  if @stations[station].status is :dropped(_) { return }

  status = replace(edit @stations[station].status, :dropped(reason))
  @log(station, "dropped: {reason.description()}")
  @actions.push(:hang_up(station))
  if status is :cutting(section) { @scrap(section.to_cut, :unreported) }
}

pub fn Foreman.next_deadline(self, patience: Duration) -> Duration? {
  claim (result is not none) == @awaits_a_table()

  @stations.filter_map(station => station.deadline(patience)).min()
}

// The tables that have been quiet for too long.
pub fn Foreman.quiet_tables(self, patience: Duration, now: Duration) -> List<Size> {
  indexes_where(@stations, station => station.deadline(patience) is some(due) and due <= now)
}

fn Foreman.is_any_table_cutting(self) -> Bool {
  @stations.any(station => station.status is :cutting(_))
}

pub spec fn Foreman.awaits_a_table(self) -> Bool {
  any station in @stations { station.status is :away | :cutting(_) }
}

// Whether each table is as it was, apart from what it still has to cut.
spec fn have_same_sections(stations: [Station], earlier: [Station]) -> Bool {
  stations.size == earlier.size and every i, station in stations {
    if earlier[i].status is :cutting(was) {
      station.status is :cutting(section) and section == Section { ..was, to_cut: section.to_cut }
    } else {
      station == earlier[i]
    }
  }
}

// Whether each table's tally of cut and ruined pieces is as it was, apart from any that's
// `excused`.
spec fn have_same_tallies(stations: [Station], earlier: [Station], excused: Size?) -> Bool {
  stations.size == earlier.size and every i, station in stations {
    i == excused
      or (station.cut == earlier[i].cut and station.ruined_in_a_row == earlier[i].ruined_in_a_row)
  }
}

// Whether no table has been dropped since, apart from any that's `excused`.
spec fn have_same_drops(stations: [Station], earlier: [Station], excused: Size?) -> Bool {
  stations.size == earlier.size and every i, station in stations {
    i == excused or (station.status is :dropped(_)) == (earlier[i].status is :dropped(_))
  }
}
