// sailcut plan ORDER
// sailcut run ORDER --table HOST:PORT...
import cli
import io
import settings
import sockets
import system
import ./floor
import ./layout { Layout }
import ./ledger { Ledger }
import ./orders { Order }
import ./report

// Cuts an order of sails from rolls of cloth, on several tables at once.
data Options { command: Command }

type Command =
  | plan(order: cli.File)      // show the rows that a run would cut
  | run(order: cli.File, Run)  // cut the order, and report what came of it

data Run {
  tables: Tables,            // a cutting table; repeat this for each
  patience: Patience = 30m,  // drop a busy or jammed table that says nothing for this long
}

type Tables = List<settings.Peer> where it.size > 0, "is needed at least once"
type Patience = Duration where it > 0s, "must be above zero"

Options is cli.Cli { command as "COMMAND" }

Run is cli.Cli {
  tables as "--table HOST:PORT", patience as "--patience DURATION"
}

const complete: u8 = 0
const incomplete: u8 = 1

// The ways that a command can fail. Each holds the message for the user.
type Failure = cannot_start(Text) | output_lost(Text)

fn read_order(file: cli.File) -> Order {
  text = io.read(file.path()) catch e { fail Failure.cannot_start("{e}") }
  orders.parse(text) catch e { fail Failure.cannot_start("{file}: {e.message}") }
}

fn print(text: Str) {
  io.write_stdout(text) catch e { fail Failure.output_lost("the output is incomplete: {e}") }
}

fn show_plan(file: cli.File) -> u8 {
  book = Ledger.new(read_order(file))
  proposed = Layout.new(book)
  print(report.plan(book, proposed))
  if proposed.left_out.is_empty() { complete } else { incomplete }
}

// A signal stops the run, but the report is still printed, since cloth has been used.
fn cut_order(file: cli.File, options: Run) -> u8 {
  order = read_order(file)
  (outcome, received) = sockets.until_signal([:int, :term, :hup], 10s, () => {
    floor.run(order, options.tables, options.patience)
  })

  print(report.outcome(outcome))
  if received is some(signal) { Signals.exit_with_signal(signal) }
  if outcome.is_complete() { complete } else { incomplete }
}

fn perform(command: Command) -> u8 {
  match command {
    :plan(file) => show_plan(file)
    :run(file, options) => cut_order(file, options)
  }
}

fn main() -> u8 {
  options = cli.read<Options>("sailcut") catch e { return cli.report(e) }
  perform(options.command) catch failure {
    match failure {
      :cannot_start(message) => io.report(2, "sailcut: {system.unquoted_line(message)}")
      :output_lost(message) => io.report(3, "sailcut: {system.unquoted_line(message)}")
    }
  }
}
