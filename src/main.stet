// sailcut plan ORDER
// sailcut run ORDER --table HOST:PORT... [--save FILE]
// sailcut table --listen HOST:PORT
import cli
import io
import json
import net
import settings
import sockets
import system
import ./floor
import ./layout { Layout }
import ./ledger { Ledger }
import ./orders { OrderFile }
import ./protocol { Flaw }
import ./report
import ./save_file { SaveFile }
import ./stand_in

// Cuts an order of sails from rolls of cloth, on several tables at once.
data Options { command: Command }

type Command =
  | plan(order: cli.File)      // show the rows that a run would cut
  | run(order: cli.File, Run)  // cut the order, and report what came of it
  | table(Table)               // pretend to be a cutting table, for one run

data Run {
  tables: Tables,          // a cutting table
  patience: Period = 30m,  // drop a busy or jammed table that says nothing for this long
  save: cli.File?,         // keep the run in this file, which is new or is the order, to go on from
}

data Table {
  listen: net.Address,               // where to wait for the run
  flaws: cli.File?,                  // flaws to find in the cloth
  jam_every: stand_in.JamInterval?,  // jam on every Nth piece
  pace: Period = 200ms,              // the time to cut a piece
}

type Tables = List<settings.Peer> where it.size > 0, "is needed at least once"
type Period = Duration where it > 0s, "must be above zero"

Options is cli.Cli { command as "COMMAND" }

Run is cli.Cli {
  tables as "--table HOST:PORT", patience as "--patience DURATION", save as "--save FILE"
}

Table is cli.Cli { listen as "--listen HOST:PORT", pace as "--pace DURATION" }

const complete: u8 = 0
const incomplete: u8 = 1
const unsaved: u8 = 3

// The ways that a command can fail. Each holds the message for the user.
type Failure = cannot_start(Text) | output_lost(Text)

fn read_file(file: cli.File) -> List<u8> {
  io.read(file.path()) catch e { fail Failure.cannot_start("{e}") }
}

fn parse_order(file: cli.File, text: [u8]) -> Ledger {
  Ledger.new(orders.parse(text)) catch e { fail Failure.cannot_start("{file}: {e.message}") }
}

fn print(text: Str) {
  io.write_stdout(text) catch e { fail Failure.output_lost("the output is incomplete: {e}") }
}

fn show_plan(file: cli.File) -> u8 {
  book = parse_order(file, read_file(file))
  proposed = Layout.search(book)
  print(report.plan(book, proposed))
  if proposed.stuck_on.is_empty() { complete } else { incomplete }
}

// `text` is what was read from the order's file.
fn begin_saving(file: cli.File, text: [u8], order: OrderFile, save: cli.File?) -> SaveFile {
  target = save else {
    if order.pieces.is_empty() { return :unwanted }
    fail Failure.cannot_start("{file} has pieces already, so going on from it needs --save")
  }

  {
    is_order = io.is_same_file(target.path(), file.path())
    if not is_order and io.exists(target.path()) {
      fail Failure.cannot_start("{target} exists, and --save needs a new file or the order itself")
    }

    SaveFile.begin(target.path(), if is_order { text } else { none }, order)
  } catch io.Error(e) {
    fail Failure.cannot_start("the run can't be saved: {e}")
  }
}

// A signal stops the run, but the report is still printed, since cloth has been used.
fn cut_order(file: cli.File, options: Run) -> u8 {
  text = read_file(file)
  book = parse_order(file, text)
  var saved = begin_saving(file, text, book.order.given, options.save)
  (outcome, received) = sockets.until_signal([:int, :term, :hup], 10s, () => {
    floor.run(book, options.tables, options.patience, edit saved)
  })

  print(report.outcome(outcome))
  if saved is :failed { return unsaved }
  if received is some(signal) { Signals.exit_with_signal(signal) }
  if outcome.is_complete() { complete } else { incomplete }
}

fn read_flaws(file: cli.File) -> List<Flaw> {
  text = read_file(file)
  json.decode_strict<List<Flaw>>(text) catch e { fail Failure.cannot_start("{file}: {e}") }
}

fn play_table(options: Table) -> u8 {
  flaws = if options.flaws is some(file) { read_flaws(file) } else { [] }
  habits = stand_in.Habits { flaws, jam_every: options.jam_every, pace: options.pace }
  stand_in.serve(options.listen, habits) catch e { return io.report(incomplete, "sailcut: {e}") }
  complete
}

fn perform(command: Command) -> u8 {
  match command {
    :plan(file) => show_plan(file)
    :run(file, options) => cut_order(file, options)
    :table(options) => play_table(options)
  }
}

fn main() -> u8 {
  options = cli.read<Options>("sailcut") catch e { return cli.report(e) }
  perform(options.command) catch failure {
    match failure {
      :cannot_start(message) => io.report(2, "sailcut: {system.unquoted_line(message)}")
      :output_lost(message) => io.report(3, "sailcut: {system.unquoted_line(message)}")
    }
  }
}
