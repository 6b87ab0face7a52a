// Runs the tables at once. Each has a task that minds its connection, so that a slow one holds up
// no other. One more task owns the Foreman, and hears from them all through one queue.
import error
import io
import net
import queue { Queue, Request, Response }
import settings { Peer }
import streams
import tasks
import ./foreman { DropReason, Foreman, Outcome }
import ./ledger { Ledger }
import ./protocol { Instruction, Report }
import ./save_file { SaveFile }

// A table that's switched on along with the run gets this long to begin listening.
const time_to_connect = 10s

// No report comes near this. It stops a table that never ends its line from filling memory.
const max_report_bytes = 1 << 20

const inbox_size = 1024

// Before a run ends, it listens until there's a lull, since one report often follows another.
const lull = 20ms

// These limits stop a table that never pauses from keeping a run going. A hold-up costs a last call
// no more than one lull. It's also charged for each report, which the run then has to act on.
const max_last_call = 1s
const time_per_report = 10us
const max_backlog_bytes = 8 << 20

type News = report(station: Size, Report) | gone(station: Size, why: DropReason)

// The news from every table, in the order that it came.
shared port Inbox = Queue<News> { handle }

fn inbox(take request: Request<News>) -> Response<News> { Inbox.handle(request) }

// What a table's task can be asked to do. For each, it passes on every line that has reached the
// run. A last call also takes a whole report that lacks only its line ending, and a hang-up takes
// an unfinished line as it stands.
type Errand = catch_up | last_call | hang_up

// The state of a table's connection. It's `asked` until its task has done the errand.
type Link = dialing | open | asked(Errand) | closed

// The instructions that haven't been written to each table yet, and the errands for its task.
shared port Outboxes = Mailroom { post, next, link, set_link, ask, are_errands_done }

type Mailroom { waiting: List<Deque<Instruction>>, links: List<Link> }

const mail_changed = tasks.Notify.new()
const errand_given = tasks.Notify.new()
const link_changed = tasks.Notify.new()

fn Mailroom.new(tables: Size) -> Mailroom {
  Mailroom {
    waiting: List.filled(tables, Deque<Instruction>()),
    links: List.filled(tables, Link.dialing),
  }
}

fn Mailroom.post(edit self, station: Size, take instruction: Instruction) {
  @waiting[station].push_back(instruction)
  mail_changed.derive(station).wake_all()
}

fn Mailroom.next(edit self, station: Size) -> Instruction? { @waiting[station].pop_front() }

fn Mailroom.link(self, station: Size) -> Link { @links[station] }

fn Mailroom.set_link(edit self, station: Size, link: Link) {
  @links[station] = link
  link_changed.wake_all()
}

// A table that hasn't answered the run's call has said nothing to catch up on.
fn Mailroom.ask(edit self, station: Size, errand: Errand) {
  if @links[station] is :open or (@links[station] is :dialing and errand is :hang_up) {
    @links[station] = :asked(errand)
    errand_given.derive(station).wake_all()
  }
}

fn Mailroom.are_errands_done(self) -> Bool { @links.all(link => link is not :asked(_)) }

// Cuts as much of the order as it can. If it's canceled, or a save fails, it returns what has been
// done so far.
pub fn run(book: Ledger, tables: [Peer], patience: Duration, edit file: SaveFile) -> Outcome {
  with Inbox = Queue<News>.new(inbox_size), Outboxes = Mailroom(tables.size) {
    (outcome, _) = tasks.all(
      () => direct(book, tables.size, patience, edit file),
      // These outlast a cancel, to pass on the last reports. They end when `direct` hangs up.
      () => tasks.uncanceled(forever, () => {
        tasks.each_index(tables.size, station => attend(station, tables[station]))
      }),
    )
    outcome
  }
}

fn direct(book: Ledger, tables: Size, patience: Duration, edit file: SaveFile) -> Outcome {
  // The run never waits when no table has anything to say.
  claim before Foreman.next_deadline(asked, _) { asked.awaits_a_table() }

  stations = List.filled_by(tables, station => Size(station))
  var boss = Foreman(book, tables), now = 0s, is_stopping = false, last_call_left = max_last_call
  loop {
    // `dispatch` restores the first, and needs the second.
    invariant (is_stopping or boss.leaves_none_waiting()) and boss.wants_no_flawed_piece()

    // All the news comes first, so that no section is laid over a flaw that's waiting to be read.
    if is_stopping or boss.is_finished() {
      // Saving and logging the news may hold the run up, so there's then another last call.
      news = last_call(stations, edit last_call_left)
      if news.is_empty() { break }
      pass_on(edit boss, news, now)
      if last_call_left <= 0s and (is_stopping or boss.is_finished()) { break }
    } else {
      last_call_left = max_last_call
      deadline = boss.next_deadline(patience) else panic("an unfinished run is waiting for a table")
      now += listen(min(deadline - now, 1s))
      pass_on(edit boss, queue.drain(inbox), now)
      drop_quiet_tables(edit boss, patience, now)
    }

    is_stopping = must_stop(file)
    if not is_stopping { boss.dispatch(now) }
    if file is :kept(_, _) {
      file.update(boss.book, boss.sections_made, boss.to_inspect())
    }

    // Anything may happen to the file while the log holds the run up.
    carry_out(boss.take_log())
    if boss.has_a_section_to_send() { file.confirm() }
    if must_stop(file) {
      is_stopping = true
      boss.withhold_sections()
    }

    carry_out(boss.take_actions())
  }

  // The hang-up comes before the last save and the end of the log, since no last call follows them.
  pass_on(edit boss, run_errand(:hang_up, stations), now)
  (actions, sections) = (boss.take_actions(), boss.sections_made)
  outcome = boss.finish()
  file.update(outcome.book, sections, outcome.to_inspect)
  carry_out(actions)
  file.confirm()
  outcome
}

fn must_stop(file: SaveFile) -> Bool { tasks.is_canceled() or file is :failed }

fn pass_on(edit boss: Foreman, all_news: [News], now: Duration) {
  claim if (old boss).wants_no_flawed_piece() { boss.wants_no_flawed_piece() }

  for news in all_news {
    match news {
      :report(station, report) => boss.hear(station, report, now)
      :gone(station, why) => boss.drop_table(station, why)
    }
  }
}

// A table isn't quiet if its report is waiting to be read, and it's heard out before it's dropped.
fn drop_quiet_tables(edit boss: Foreman, patience: Duration, now: Duration) {
  claim if (old boss).wants_no_flawed_piece() { boss.wants_no_flawed_piece() }

  overdue = boss.quiet_tables(patience, now)
  if overdue.is_empty() { return }

  pass_on(edit boss, run_errand(:catch_up, overdue), now)
  quiet = boss.quiet_tables(patience, now)
  pass_on(edit boss, run_errand(:hang_up, quiet), now)
  for station in quiet {
    boss.drop_table(station, :lost("it said nothing for {patience}"))
  }
}

// Listens until there's a lull or no time is left, and returns all that has reached the run.
fn last_call(stations: [Size], edit time_left: Duration) -> List<News> {
  var news = List<News>()
  while time_left > 0s {
    time_left -= tasks.uncanceled(forever, () => listen(lull))
    latest = queue.drain(inbox)
    if latest.is_empty() { break }
    time_left -= time_per_report * latest.size
    news.append(latest)
  }

  news + run_errand(:last_call, stations)
}

// Gives these tables' tasks an errand, and returns the news that comes until they've all done it.
// No amount of silence can stand in for this. Reports wait on their connections while the inbox is
// full, and any wait can run out while the run is suspended.
fn run_errand(errand: Errand, stations: [Size]) -> List<News> {
  for station in stations { Outboxes.ask(station, errand) }

  var news = List<News>()
  tasks.uncanceled(
    forever,
    () => tasks.cancel_when(
      () => while queue.wait_for_item(inbox) { news.append(queue.drain(inbox)) },
      () => {
        _ = link_changed.wait_until(forever, () => Outboxes.are_errands_done())
      },
    ),
  )

  news + queue.drain(inbox)
}

// Waits for news, and returns how long it listened. Only that time counts against a quiet table,
// so that none is dropped because the run was busy, suspended or stuck writing its log.
fn listen(limit: Duration) -> Duration {
  began = Clock.monotonic()
  _ = tasks.limit_waits(limit, () => queue.wait_for_item(inbox))
  min(Clock.monotonic() - began, limit)
}

fn carry_out(take actions: List<foreman.Action>) {
  for action in take actions {
    match take action {
      :send(station, instruction) => Outboxes.post(station, instruction)
      :hang_up(station) => Outboxes.ask(station, :hang_up)
      :log(line) => io.print_error(line)
    }
  }
}

// Minds one table until it's gone or the run has hung up on it.
fn attend(station: Size, table: Peer) {
  why = converse(station, table) catch e { :lost("{e}") }

  // Hanging up may itself end a call or a connection, which is no fault of the table's.
  if why is :bad_report(_) or Outboxes.link(station) is not :asked(:hang_up) {
    _ = queue.put(inbox, :gone(station, why))
  }

  Outboxes.set_link(station, :closed)
}

// Returns why the conversation ended.
fn converse(station: Size, table: Peer) -> DropReason {
  connection = tasks.cancel_when(
    () => connect(table),
    () => {
      _ = errand_given.derive(station)
        .wait_until(forever, () => Outboxes.link(station) is :asked(_))
    },
  )

  if Outboxes.link(station) is :dialing { Outboxes.set_link(station, :open) }
  why = tasks.cancel_when(
    () => read_reports(station, connection) catch too_long { :bad_report("{too_long}") },
    () => write_instructions(station, connection),
  )
  Net.shutdown(connection)
  why
}

fn connect(table: Peer) -> net.Conn {
  give_up = Clock.monotonic() + time_to_connect
  loop {
    return net.connect(table.host, table.port) catch e {
      if Clock.monotonic() >= give_up or tasks.sleep(100ms) is not :woke { fail e }
      continue
    }
  }
}

fn read_reports(station: Size, connection: net.Conn) -> DropReason {
  var lines = streams.LineReader.new_fail_fast(max_report_bytes)
  var feed = Feed { station }, why = "it hung up"

  // However the input ends, what's left is read as a last line. A report that's cut short isn't
  // JSON, so it can't pass for a whole one.
  while lines.next(() => feed.next(connection) catch e {
    why = "{e}"
    none
  }) {
    report = Report.parse(lines.line()) catch e {
      return :bad_report("its report can't be read: {e}")
    }

    if replace(edit feed.is_line_heard, false) { continue }
    if not queue.put(inbox, :report(station, report)) { return :lost("the run has stopped") }
  }

  :lost(why)
}

// What a table sends. `line` is what has come since its last line ending, and `is_line_heard` is
// set if a last call has passed that on. `backlog` counts the bytes that are read for an errand.
type Feed {
  station: Size,
  line: List<u8> = [],
  is_line_heard: Bool = false,
  backlog: Int = 0,
  has_hung_up: Bool = false,
}

// Returns the next bytes, or none at the end. All the earlier lines have been passed on by now, so
// an errand is done once the connection has no more.
fn Feed.next(edit self, connection: net.Conn) -> List<u8>? {
  loop {
    :asked(errand) = Outboxes.link(@station) else {
      return tasks.cancel_on_wake(
        errand_given.derive(@station),
        () => @read(connection),
      ) catch error.Error { cause: :stopped, .. } {
        continue
      }
    }

    if @backlog < max_backlog_bytes and not net.read_would_block(connection) {
      bytes = try @read(connection)
      @backlog += bytes.size
      return bytes
    }

    if errand is :hang_up {
      // It reads both before and after. Hanging up during a write discards what's unread, and the
      // run may be suspended just before it.
      if @has_hung_up { return none }
      Net.shutdown(connection)
      @has_hung_up = true
    } else {
      if errand is :last_call { @pass_on_if_whole() }
      @backlog = 0
      Outboxes.set_link(@station, :open)
    }
  }
}

fn Feed.read(edit self, connection: net.Conn) -> List<u8>? {
  bytes = try connection.next()
  if bytes.cut_last('\n').1 is some(rest) { @line = copy rest } else { @line.extend(bytes) }
  bytes
}

// Anything less may yet be finished, if the run goes on.
fn Feed.pass_on_if_whole(edit self) {
  if @is_line_heard { return }
  report = Report.parse(@line) catch _ { return }
  @is_line_heard = queue.put(inbox, :report(@station, report))
}

fn write_instructions(station: Size, connection: net.Conn) {
  while mail_changed.derive(station).wait_for_item(() => Outboxes.next(station)) is :ok(next) {
    connection.add(next.line()) catch _ {
      // The reader will meet the same failure, but only after the table's last reports. Returning
      // would cancel it, and lose them.
      _ = tasks.sleep(forever)
    }
  }
}
