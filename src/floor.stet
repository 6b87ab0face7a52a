// Directs a run. One task owns the Foreman, passes it the tables' news, and carries out what it
// decides. The tables' connections are in links.stet.
import io
import settings { Peer }
import tasks
import ./foreman { Action, Foreman, Outcome }
import ./ledger { Ledger }
import ./links { Inbox, Links, News }
import ./orders { SectionCount }
import ./save_file { SaveFile }

// Before a run ends, it listens until there's a lull, since one report often follows another.
const lull = 20ms

// These limits stop a table that never pauses from keeping a run going. A hold-up costs a last call
// no more than one lull. It's also charged for each report, which the run then has to act on.
const max_last_call = 1s
const time_per_report = 10us

// Cuts as much of the order as it can. If it's canceled, or a save fails, it returns what has been
// done so far.
pub fn run(book: Ledger, tables: [Peer], patience: Duration, edit file: SaveFile) -> Outcome {
  with Inbox = links.new_inbox(), Links = links.LinkList(tables.size) {
    (outcome, _) = tasks.all(
      () => direct(book, tables.size, patience, edit file),
      () => links.attend_all(tables),
    )
    outcome
  }
}

// `now` is the time that has been spent listening. Once `is_stopping` is set, no section is sent.
type Floor {
  boss: Foreman,
  stations: List<Size>,
  patience: Duration,
  now: Duration = 0s,
  is_stopping: Bool = false,
  last_call_left: Duration = max_last_call,
}
  claim @boss.wants_no_flawed_piece()

fn direct(book: Ledger, tables: Size, patience: Duration, edit file: SaveFile) -> Outcome {
  // The run never waits when no table has anything to say.
  claim before Foreman.next_deadline(asked, _) { asked.awaits_a_table() }

  stations = List.filled_by(tables, station => Size(station))
  var floor = Floor { boss: Foreman(book, tables), stations, patience }
  loop {
    // This is why, if there's work left, some table is busy or away, and is worth waiting for.
    invariant floor.is_stopping or floor.boss.leaves_none_waiting()

    // All the news comes first, so that no section is laid over a flaw that's waiting to be read.
    if not floor.is_stopping and floor.boss.look_for_work() {
      floor.wait_for_news()
    } else if floor.last_call() is :end {
      return floor.end(edit file)
    }

    floor.act_on_news(edit file)
  }
}

// Waits until there's news, or a table may have been quiet for too long.
fn Floor.wait_for_news(edit self) {
  @last_call_left = max_last_call
  deadline = @boss.next_deadline(@patience) else panic("an unfinished run is waiting for a table")
  @now += links.listen(min(deadline - @now, 1s))
  @hear(links.take_news())
  @drop_quiet_tables()
}

fn Floor.hear(edit self, all_news: [News]) {
  for news in all_news {
    match news {
      :report(station, report) => @boss.hear(station, report, @now)
      :gone(station, why) => @boss.drop_table(station, why)
    }
  }
}

// A table isn't quiet if its report is waiting to be read, and it's heard out before it's dropped.
fn Floor.drop_quiet_tables(edit self) {
  overdue = @boss.quiet_tables(@patience, @now)
  if overdue.is_empty() { return }

  @hear(links.run_errand(:catch_up, overdue))
  quiet = @boss.quiet_tables(@patience, @now)
  @hear(links.run_errand(:hang_up, quiet))
  for station in quiet {
    @boss.drop_table(station, :lost("it said nothing for {@patience}"))
  }
}

type Verdict = end | go_on

// Hears all that has reached a run that's about to end. If there's any news, the run goes on while
// there's time, since saving and logging that may hold it up while more arrives.
fn Floor.last_call(edit self) -> Verdict {
  news = listen_until_lull(edit @last_call_left) + links.run_errand(:flush, @stations)
  if news.is_empty() { return :end }

  @hear(news)
  if @last_call_left <= 0s and (@is_stopping or not @boss.look_for_work()) { :end } else { :go_on }
}

// Returns the news that comes until there's a lull, or no time is left.
fn listen_until_lull(edit time_left: Duration) -> List<News> {
  var news = List<News>()
  while time_left > 0s {
    time_left -= tasks.uncanceled(forever, () => links.listen(lull))
    latest = links.take_news()
    if latest.is_empty() { break }
    time_left -= time_per_report * latest.size
    news.append(latest)
  }

  news
}

// Hands out the work that there is, and tells the tables once that has been recorded.
fn Floor.act_on_news(edit self, edit file: SaveFile) {
  claim @is_stopping or @boss.leaves_none_waiting()

  @is_stopping = must_stop(file)
  if not @is_stopping { @boss.dispatch(@now) }

  log = @boss.take_log()
  needs_file = @boss.has_a_section_to_send()
  record(edit file, @boss.book, @boss.sections_made, @boss.to_inspect(), log, needs_file)

  // The save may have failed, or Ctrl-C may have come meanwhile.
  if must_stop(file) {
    @is_stopping = true
    @boss.withhold_sections()
  }

  carry_out(@boss.take_actions())
  write_log(@boss.take_log())  // This has only the sections that were withheld.
}

// The hang-up comes before the last save and the end of the log, since no last call follows them.
fn Floor.end(take self, edit file: SaveFile) -> Outcome {
  @hear(links.run_errand(:hang_up, @stations))
  (log, sections) = (@boss.take_log(), @boss.sections_made)
  outcome = (take @boss).finish()
  record(edit file, outcome.book, sections, outcome.to_inspect, log, needs_file: true)
  outcome
}

// Whatever the run does passes through here before anyone hears of it. The order of these steps is
// what keeps the saved file true. `needs_file` is set if a section or the report is to follow.
fn record(
  edit file: SaveFile,
  book: Ledger,
  sections: SectionCount,
  to_inspect: [Size],
  log: [Text],
  needs_file: Bool,
) {
  // The save is first, so that the log never shows what the file lacks.
  file.update(book, sections, to_inspect)
  write_log(log)

  // The check is last, since anything may happen to the file while the log holds the run up.
  if needs_file { file.confirm() }
}

fn must_stop(file: SaveFile) -> Bool { tasks.is_canceled() or file is :failed }

fn carry_out(take actions: List<Action>) {
  for action in take actions {
    match take action {
      :send(station, instruction) => Links.post(station, instruction)
      :hang_up(station) => Links.ask(station, :hang_up)
    }
  }
}

fn write_log(lines: [Text]) {
  for line in lines { io.print_error(line) }
}
