// The run's connections to its tables. Each has a task of its own, so that a slow one holds up no
// other. They all put their news in one inbox, and each takes its instructions from its link.
import error
import net
import queue { Queue, Request, Response }
import settings { Peer }
import streams
import tasks
import ./foreman { DropReason }
import ./protocol { Instruction, Report }

// A table that's switched on along with the run gets this long to begin listening.
const time_to_connect = 10s

// No report comes near this. It stops a table that never ends its line from filling memory.
const max_report_bytes = 1 << 20

// An errand reads about this much at most, so that a table that never pauses can't prolong it.
const max_backlog_bytes = 8 << 20

const inbox_size = 1024

pub type News = report(station: Size, Report) | gone(station: Size, why: DropReason)

// The news from every table, in the order that it came.
pub shared port Inbox = Queue<News> { handle }

pub fn new_inbox() -> Queue<News> { Queue<News>.new(inbox_size) }

fn inbox(take request: Request<News>) -> Response<News> { Inbox.handle(request) }

// What a table's task can be asked to do. For each, it passes on every line that has reached the
// run. They differ in what becomes of a line that has no ending yet.
pub type Errand =
  | catch_up  // leave it
  | flush     // pass it on if it's a whole report
  | hang_up   // take it as it stands, and close the connection

// A link is `asked` until its task has done the errand.
type State = dialing | open | asked(Errand) | closed

// What the run shares with a table's task. `outbox` has what's yet to be written to the table.
data Link { state: State = :dialing, outbox: Deque<Instruction> = Deque() }

pub type LinkList { links: List<Link> }

pub shared port Links = LinkList { post, next_instruction, state, set_state, ask, are_errands_done }

const instruction_posted = tasks.Notify.new()
const errand_given = tasks.Notify.new()
const state_changed = tasks.Notify.new()

pub fn LinkList.new(tables: Size) -> LinkList { LinkList { links: List.filled(tables, Link {}) } }

fn LinkList.post(edit self, station: Size, take instruction: Instruction) {
  @links[station].outbox.push_back(instruction)
  instruction_posted.derive(station).wake_all()
}

fn LinkList.next_instruction(edit self, station: Size) -> Instruction? {
  @links[station].outbox.pop_front()
}

fn LinkList.state(self, station: Size) -> State { @links[station].state }

fn LinkList.set_state(edit self, station: Size, state: State) {
  @links[station].state = state
  state_changed.wake_all()
}

// A table that hasn't answered the run's call has said nothing to catch up on.
fn LinkList.ask(edit self, station: Size, errand: Errand) {
  state = @links[station].state
  if state is :open or (state is :dialing and errand is :hang_up) {
    @links[station].state = :asked(errand)
    errand_given.derive(station).wake_all()
  }
}

fn LinkList.are_errands_done(self) -> Bool { @links.all(link => link.state is not :asked(_)) }

// Returns the news that's waiting.
pub fn take_news() -> List<News> { queue.drain(inbox) }

// Gives these tables' tasks an errand, and returns the news that comes until they've all done it.
// No amount of silence can stand in for this. Reports wait on their connections while the inbox is
// full, and any wait can run out while the run is suspended.
pub fn run_errand(errand: Errand, stations: [Size]) -> List<News> {
  for station in stations { Links.ask(station, errand) }

  var news = List<News>()
  tasks.uncanceled(
    forever,
    () => tasks.cancel_when(
      () => while queue.wait_for_item(inbox) { news.append(take_news()) },
      () => {
        _ = state_changed.wait_until(forever, () => Links.are_errands_done())
      },
    ),
  )

  news + take_news()
}

// Waits for news, and returns how long it listened. Only that time counts against a quiet table,
// so that none is dropped because the run was busy, suspended or stuck writing its log.
pub fn listen(limit: Duration) -> Duration {
  began = Clock.monotonic()
  _ = tasks.limit_waits(limit, () => queue.wait_for_item(inbox))
  min(Clock.monotonic() - began, limit)
}

// Minds all the tables. This outlasts a cancel, to pass on the last reports, and returns once each
// table is gone or the run has hung up on it.
pub fn attend_all(tables: [Peer]) {
  tasks.uncanceled(forever, () => {
    tasks.each_index(tables.size, station => attend(station, tables[station]))
  })
}

fn attend(station: Size, table: Peer) {
  why = converse(station, table) catch e { :lost("{e}") }

  // Hanging up may itself end a call or a connection, which is no fault of the table's.
  if why is :bad_report(_) or Links.state(station) is not :asked(:hang_up) {
    _ = queue.put(inbox, :gone(station, why))
  }

  Links.set_state(station, :closed)
}

// Returns why the conversation ended.
fn converse(station: Size, table: Peer) -> DropReason {
  connection = tasks.cancel_when(
    () => connect(table),
    () => {
      _ = errand_given.derive(station).wait_until(forever, () => Links.state(station) is :asked(_))
    },
  )

  if Links.state(station) is :dialing { Links.set_state(station, :open) }
  why = tasks.cancel_when(
    () => read_reports(station, connection) catch too_long { :bad_report("{too_long}") },
    () => write_instructions(station, connection),
  )
  Net.shutdown(connection)
  why
}

fn connect(table: Peer) -> net.Conn {
  give_up = Clock.monotonic() + time_to_connect
  loop {
    return net.connect(table.host, table.port) catch e {
      if Clock.monotonic() >= give_up or tasks.sleep(100ms) is not :woke { fail e }
      continue
    }
  }
}

fn read_reports(station: Size, connection: net.Conn) -> DropReason {
  var lines = streams.LineReader.new_fail_fast(max_report_bytes)
  var feed = Feed { station }, why = "it hung up"

  // However the input ends, what's left is read as a last line. A report that's cut short isn't
  // JSON, so it can't pass for a whole one.
  while lines.next(() => feed.next(connection) catch e {
    why = "{e}"
    none
  }) {
    report = Report.parse(lines.line()) catch e {
      return :bad_report("its report can't be read: {e}")
    }

    if not feed.pass_on(report, has_line_ended: true) { return :lost("the run has stopped") }
  }

  :lost(why)
}

// What a table sends. `line` is what has come since its last line ending, and `is_line_heard` is
// set if its report has been passed on. `backlog` counts the bytes that are read for an errand.
type Feed {
  station: Size,
  line: List<u8> = [],
  is_line_heard: Bool = false,
  backlog: Int = 0,
  has_hung_up: Bool = false,
}

// Returns the next bytes, or none at the end. All the earlier lines have been passed on by now, so
// an errand is done once the connection has no more.
fn Feed.next(edit self, connection: net.Conn) -> List<u8>? {
  loop {
    :asked(errand) = Links.state(@station) else {
      return tasks.cancel_on_wake(
        errand_given.derive(@station),
        () => @read(connection),
      ) catch error.Error { cause: :stopped, .. } {
        continue
      }
    }

    if @backlog < max_backlog_bytes and not net.read_would_block(connection) {
      bytes = try @read(connection)
      @backlog += bytes.size
      return bytes
    }

    if errand is :hang_up {
      // It reads both before and after. Hanging up during a write discards what's unread, and the
      // run may be suspended just before it.
      if @has_hung_up { return none }
      Net.shutdown(connection)
      @has_hung_up = true
    } else {
      if errand is :flush { @flush() }
      @backlog = 0
      Links.set_state(@station, :open)
    }
  }
}

fn Feed.read(edit self, connection: net.Conn) -> List<u8>? {
  bytes = try connection.next()
  if bytes.cut_last('\n').1 is some(rest) { @line = copy rest } else { @line.extend(bytes) }
  bytes
}

// Anything less than a whole report may yet be finished, if the run goes on.
fn Feed.flush(edit self) {
  report = Report.parse(@line) catch _ { return }
  _ = @pass_on(report, has_line_ended: false)
}

// Passes on the current line's report, but only once, since a flush may come before the line ends.
// Returns false if the inbox wouldn't take it.
fn Feed.pass_on(edit self, take report: Report, has_line_ended: Bool) -> Bool {
  is_heard = @is_line_heard or queue.put(inbox, :report(@station, report))
  @is_line_heard = is_heard and not has_line_ended
  is_heard
}

fn write_instructions(station: Size, connection: net.Conn) {
  posted = instruction_posted.derive(station)
  while posted.wait_for_item(() => Links.next_instruction(station)) is :ok(next) {
    connection.add(next.line()) catch _ {
      // The reader will meet the same failure, but only after the table's last reports. Returning
      // would cancel it, and lose them.
      _ = tasks.sleep(forever)
    }
  }
}
