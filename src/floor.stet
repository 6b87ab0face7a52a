// Runs the tables at once. Each has a task that minds its connection, so that a slow one holds up
// no other. One more task owns the Foreman, and hears from them all through one queue.
import io
import net
import queue { Queue, Request, Response }
import settings { Peer }
import streams
import tasks
import ./foreman { DropReason, Foreman, Outcome }
import ./ledger { Ledger }
import ./protocol { Instruction, Report }
import ./save_file { SaveFile }

// A table that's switched on along with the run gets this long to begin listening.
const time_to_connect = 10s

// No report comes near this. It stops a table that never ends its line from filling memory.
const max_report_bytes = 1 << 20

const inbox_size = 1024

// Before a run ends, it listens until there's a lull, so that it has read all that has reached it.
// The limit stops a table that never pauses from keeping it going.
const lull = 20ms
const max_last_call = 1s

type News = report(station: Size, Report) | gone(station: Size, why: DropReason)

// The instructions that haven't been written to each table yet.
shared port Outboxes = Mailroom { post, next, close, is_closed }

type Mailroom { waiting: List<Deque<Instruction>>, closed: Set<Size> = Set() }

const mail_changed = tasks.Notify.new()

fn Mailroom.post(edit self, station: Size, take instruction: Instruction) {
  @waiting[station].push_back(instruction)
  mail_changed.derive(station).wake_all()
}

fn Mailroom.next(edit self, station: Size) -> Instruction? { @waiting[station].pop_front() }

fn Mailroom.close(edit self, station: Size) {
  @closed.add(station)
  mail_changed.derive(station).wake_all()
}

fn Mailroom.is_closed(self, station: Size) -> Bool { @closed.has(station) }

// Cuts as much of the order as it can. If it's canceled, or a save fails, it returns what has been
// done so far.
pub fn run(book: Ledger, tables: [Peer], patience: Duration, edit file: SaveFile) -> Outcome {
  with Outboxes = Mailroom { waiting: List.filled(tables.size, Deque<Instruction>()) } {
    (outcome, _) = Queue<News>.new(inbox_size).with_handle(
      inbox => tasks.all(
        () => direct(book, tables.size, patience, edit file, inbox),
        // These outlast a cancel, to pass on the last reports. They end when `direct` hangs up.
        () => tasks.uncanceled(forever, () => {
          tasks.each_index(tables.size, station => attend(station, tables[station], inbox))
        }),
      )
    )
    outcome
  }
}

fn direct(
  book: Ledger,
  tables: Size,
  patience: Duration,
  edit file: SaveFile,
  inbox: fn(take Request<News>) -> Response<News>,
) -> Outcome {
  // The run never waits when no table has anything to say.
  claim before Foreman.next_deadline(asked, _) { asked.awaits_a_table() }

  var boss = Foreman(book, tables), now = 0s
  while not must_stop(file) {
    // `dispatch` restores the first, and needs the second.
    invariant boss.leaves_none_waiting() and boss.wants_no_flawed_piece()

    // All the news comes first, so that no section is laid over a flaw that's waiting to be read.
    if boss.is_finished() {
      pass_on(edit boss, last_call(inbox), now)
      if boss.is_finished() { break }
    } else {
      deadline = boss.next_deadline(patience) else panic("an unfinished run is waiting for a table")
      now += listen(inbox, min(deadline - now, 1s))
      pass_on(edit boss, queue.drain(inbox), now)
      boss.drop_quiet_tables(patience, now)
    }

    if tasks.is_canceled() { break }
    boss.dispatch(now)
    if file is :kept(_, _) {
      file.update(boss.book, boss.sections_made, boss.to_inspect())
    }

    if must_stop(file) {
      boss.withhold_sections()
      carry_out(boss.take_actions())
      break
    }

    carry_out(boss.take_actions())
  }

  if must_stop(file) { pass_on(edit boss, last_call(inbox), now) }
  (actions, sections) = (boss.take_actions(), boss.sections_made)
  outcome = boss.finish()
  file.update(outcome.book, sections, outcome.to_inspect)
  carry_out(actions)
  for station in 0..tables { Outboxes.close(station) }
  outcome
}

fn must_stop(file: SaveFile) -> Bool { tasks.is_canceled() or file is :failed }

fn pass_on(edit boss: Foreman, all_news: [News], now: Duration) {
  claim if (old boss).wants_no_flawed_piece() { boss.wants_no_flawed_piece() }

  for news in all_news {
    match news {
      :report(station, report) => boss.hear(station, report, now)
      :gone(station, why) => boss.drop_table(station, why)
    }
  }
}

// An empty inbox doesn't mean that all has been heard. Reports wait on their connections while it's
// full, and while the run is busy or stuck writing its log.
fn last_call(inbox: fn(take Request<News>) -> Response<News>) -> List<News> {
  var news = List<News>()
  tasks.uncanceled(max_last_call, () => {
    while tasks.limit_waits(lull, () => queue.wait_for_item(inbox)) {
      news.append(queue.drain(inbox))
    }
  })

  news
}

// Waits for news, and returns how long it listened. Only that time counts against a quiet table,
// so that none is dropped because the run was busy, suspended or stuck writing its log.
fn listen(inbox: fn(take Request<News>) -> Response<News>, limit: Duration) -> Duration {
  began = Clock.monotonic()
  _ = tasks.limit_waits(limit, () => queue.wait_for_item(inbox))
  min(Clock.monotonic() - began, limit)
}

fn carry_out(take actions: List<foreman.Action>) {
  for action in take actions {
    match take action {
      :send(station, instruction) => Outboxes.post(station, instruction)
      :hang_up(station) => Outboxes.close(station)
      :log(line) => io.print_error(line)
    }
  }
}

// Minds one table until it's gone or its outbox is closed.
fn attend(station: Size, table: Peer, inbox: concurrent fn(take Request<News>) -> Response<News>) {
  tasks.cancel_when(
    () => {
      why = converse(station, table, inbox) catch e { :lost("{e}") }
      if not tasks.is_canceled() { _ = queue.put(inbox, :gone(station, why)) }
    },
    () => {
      _ = mail_changed.derive(station).wait_until(forever, () => Outboxes.is_closed(station))
    },
  )
}

// Returns why the conversation ended.
fn converse(
  station: Size,
  table: Peer,
  inbox: concurrent fn(take Request<News>) -> Response<News>,
) -> DropReason {
  connection = connect(table)
  why = tasks.cancel_when(
    () => read_reports(station, connection, inbox) catch e {
      if e.cause is :long_line(_) { :bad_report("{e}") } else { :lost("{e}") }
    },
    () => write_instructions(station, connection),
  )
  Net.shutdown(connection)
  why
}

fn connect(table: Peer) -> net.Conn {
  give_up = Clock.monotonic() + time_to_connect
  loop {
    return net.connect(table.host, table.port) catch e {
      if Clock.monotonic() >= give_up or tasks.sleep(100ms) is not :woke { fail e }
      continue
    }
  }
}

fn read_reports(
  station: Size,
  connection: net.Conn,
  inbox: fn(take Request<News>) -> Response<News>,
) -> DropReason {
  var lines = streams.LineReader.new_fail_fast(max_report_bytes)

  // A last report that's cut short isn't JSON, so it can't pass for a whole one.
  while connection.next_line(edit lines, allow_unfinished_line: true) {
    report = Report.parse(lines.line()) catch e {
      return :bad_report("its report can't be read: {e}")
    }

    if not queue.put(inbox, :report(station, report)) { return :lost("the run has stopped") }
  }

  :lost("it hung up")
}

fn write_instructions(station: Size, connection: net.Conn) {
  while mail_changed.derive(station).wait_for_item(() => Outboxes.next(station)) is :ok(next) {
    connection.add(next.line()) catch _ {
      // The reader will meet the same failure, but only after the table's last reports. Returning
      // would cancel it, and lose them.
      _ = tasks.sleep(forever)
    }
  }
}
