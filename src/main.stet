// sailcut plan ORDER
import cli
import io
import system
import ./layout { Layout }
import ./ledger { Ledger }
import ./orders { Order }
import ./report

// Cuts an order of sails from rolls of cloth, on several tables at once.
data Options { command: Command }

type Command =
  | plan(order: cli.File)  // show the rows that a run would cut

Options is cli.Cli { command as "COMMAND" }

const complete: u8 = 0
const incomplete: u8 = 1

// The ways that a command can fail. Each holds the message for the user.
type Failure = cannot_start(Text) | output_lost(Text)

fn read_order(file: cli.File) -> Order {
  text = io.read(file.path()) catch e { fail Failure.cannot_start("{e}") }
  orders.parse(text) catch e { fail Failure.cannot_start("{file}: {e.message}") }
}

fn print(text: Str) {
  io.write_stdout(text) catch e { fail Failure.output_lost("the output is incomplete: {e}") }
}

fn show_plan(file: cli.File) -> u8 {
  book = Ledger.new(read_order(file))
  proposed = Layout.new(book)
  print(report.plan(book, proposed))
  if proposed.left_out.is_empty() { complete } else { incomplete }
}

fn perform(command: Command) -> u8 {
  match command {
    :plan(file) => show_plan(file)
  }
}

fn main() -> u8 {
  options = cli.read<Options>("sailcut") catch e { return cli.report(e) }
  perform(options.command) catch failure {
    match failure {
      :cannot_start(message) => io.report(2, "sailcut: {system.unquoted_line(message)}")
      :output_lost(message) => io.report(3, "sailcut: {system.unquoted_line(message)}")
    }
  }
}
