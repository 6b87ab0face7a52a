// Directs a run. One task owns the Foreman, passes it the tables' news, and carries out what it
// decides. The tables' connections are in links.stet.
import io
import settings { Peer }
import tasks
import ./foreman { Foreman, Outcome }
import ./ledger { Ledger }
import ./links { Inbox, Links, News }
import ./save_file { SaveFile }

// Before a run ends, it listens until there's a lull, since one report often follows another.
const lull = 20ms

// These limits stop a table that never pauses from keeping a run going. A hold-up costs a last call
// no more than one lull. It's also charged for each report, which the run then has to act on.
const max_last_call = 1s
const time_per_report = 10us

// Cuts as much of the order as it can. If it's canceled, or a save fails, it returns what has been
// done so far.
pub fn run(book: Ledger, tables: [Peer], patience: Duration, edit file: SaveFile) -> Outcome {
  with Inbox = links.new_inbox(), Links = links.LinkList(tables.size) {
    (outcome, _) = tasks.all(
      () => direct(book, tables.size, patience, edit file),
      () => links.attend_all(tables),
    )
    outcome
  }
}

fn direct(book: Ledger, tables: Size, patience: Duration, edit file: SaveFile) -> Outcome {
  // The run never waits when no table has anything to say.
  claim before Foreman.next_deadline(asked, _) { asked.awaits_a_table() }

  stations = List.filled_by(tables, station => Size(station))
  var boss = Foreman(book, tables), now = 0s, is_stopping = false, last_call_left = max_last_call
  loop {
    // `dispatch` restores the first, and needs the second.
    invariant (is_stopping or boss.leaves_none_waiting()) and boss.wants_no_flawed_piece()

    // All the news comes first, so that no section is laid over a flaw that's waiting to be read.
    if is_stopping or boss.is_finished() {
      // Saving and logging the news may hold the run up, so there's then another last call.
      news = last_call(stations, edit last_call_left)
      if news.is_empty() { break }
      pass_on(edit boss, news, now)
      if last_call_left <= 0s and (is_stopping or boss.is_finished()) { break }
    } else {
      last_call_left = max_last_call
      deadline = boss.next_deadline(patience) else panic("an unfinished run is waiting for a table")
      now += links.listen(min(deadline - now, 1s))
      pass_on(edit boss, links.take_news(), now)
      drop_quiet_tables(edit boss, patience, now)
    }

    is_stopping = must_stop(file)
    if not is_stopping { boss.dispatch(now) }
    if file is :kept(_, _) {
      file.update(boss.book, boss.sections_made, boss.to_inspect())
    }

    // Anything may happen to the file while the log holds the run up.
    write_log(boss.take_log())
    if boss.has_a_section_to_send() { file.confirm() }
    if must_stop(file) {
      is_stopping = true
      boss.withhold_sections()
    }

    carry_out(boss.take_actions())
    write_log(boss.take_log())
  }

  // The hang-up comes before the last save and the end of the log, since no last call follows them.
  pass_on(edit boss, links.run_errand(:hang_up, stations), now)
  (lines, sections) = (boss.take_log(), boss.sections_made)
  outcome = boss.finish()
  file.update(outcome.book, sections, outcome.to_inspect)
  write_log(lines)
  file.confirm()
  outcome
}

fn must_stop(file: SaveFile) -> Bool { tasks.is_canceled() or file is :failed }

fn pass_on(edit boss: Foreman, all_news: [News], now: Duration) {
  claim if (old boss).wants_no_flawed_piece() { boss.wants_no_flawed_piece() }

  for news in all_news {
    match news {
      :report(station, report) => boss.hear(station, report, now)
      :gone(station, why) => boss.drop_table(station, why)
    }
  }
}

// A table isn't quiet if its report is waiting to be read, and it's heard out before it's dropped.
fn drop_quiet_tables(edit boss: Foreman, patience: Duration, now: Duration) {
  claim if (old boss).wants_no_flawed_piece() { boss.wants_no_flawed_piece() }

  overdue = boss.quiet_tables(patience, now)
  if overdue.is_empty() { return }

  pass_on(edit boss, links.run_errand(:catch_up, overdue), now)
  quiet = boss.quiet_tables(patience, now)
  pass_on(edit boss, links.run_errand(:hang_up, quiet), now)
  for station in quiet {
    boss.drop_table(station, :lost("it said nothing for {patience}"))
  }
}

// Listens until there's a lull or no time is left, and returns all that has reached the run.
fn last_call(stations: [Size], edit time_left: Duration) -> List<News> {
  var news = List<News>()
  while time_left > 0s {
    time_left -= tasks.uncanceled(forever, () => links.listen(lull))
    latest = links.take_news()
    if latest.is_empty() { break }
    time_left -= time_per_report * latest.size
    news.append(latest)
  }

  news + links.run_errand(:flush, stations)
}

fn carry_out(take actions: List<foreman.Action>) {
  for action in take actions {
    match take action {
      :send(station, instruction) => Links.post(station, instruction)
      :hang_up(station) => Links.ask(station, :hang_up)
    }
  }
}

fn write_log(lines: [Text]) {
  for line in lines { io.print_error(line) }
}
