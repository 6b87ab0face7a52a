// A pretend cutting table, for trying an order without cutting cloth.
import error
import net
import streams
import system
import tasks
import ./protocol { Flaw, Instruction, Jam, PieceNumber, Report, Section }

pub type JamInterval = Int where it >= 1

// It finds one of `flaws` when it comes to a piece that crosses it, and takes `pace` for each
// piece.
pub data Habits { flaws: List<Flaw>, jam_every: JamInterval?, pace: Duration }

const paces_to_clear_a_jam = 5

type Table {
  habits: Habits,
  connection: net.Conn,
  lines: streams.LineReader,
  skipped: Set<Int> = Set(),
  attempts: Int = 0,
}

data RunEnded {}

// Serves one run, and returns when that hangs up.
pub fn serve(address: net.Address, habits: Habits) {
  :ok(connection) = net.listen(address.host, address.port).next_client() else return
  var table = Table { habits, connection, lines: streams.LineReader.new(system.no_limit) }
  table.work() catch e {
    if e is not RunEnded(_) | error.Error { cause: :gone, .. } { fail e }
  }
}

fn Table.work(edit self) {
  loop {
    @send(:ready)
    section = @next_section()
    @cut(section)
  }
}

fn Table.send(self, report: Report) { @connection.add(report.line()) }

fn Table.receive(edit self) -> Instruction {
  if not @connection.next_line(edit @lines) { fail RunEnded {} }
  Instruction.parse(@lines.line())
}

// A skip that comes between sections is too late to matter.
fn Table.next_section(edit self) -> Section {
  loop {
    if @receive() is :section(section) { return section }
  }
}

// Lets time pass, and notes any skips that arrive meanwhile.
fn Table.wait(edit self, time: Duration) {
  tasks.limit_waits(time, () => {
    loop {
      :skip(skip) = @receive() else fail error.other("a second section came before this one's end")
      @skipped.add(skip.piece)
    }
  }) catch error.Error { cause: :timed_out | :stopped, .. } {}
}

fn Table.cut(edit self, section: Section) {
  for outline in section.pieces {
    @wait(@habits.pace)
    if @skipped.has(outline.piece) { continue }

    found =
      @habits.flaws.filter(flaw => flaw.roll == section.roll and flaw.area.overlaps(outline.area))
    for flaw in found { @send(:flaw(flaw)) }
    if not found.is_empty() { continue }

    @attempts += 1
    if @habits.jam_every is some(interval) and @attempts % interval == 0 {
      @send(:jam(Jam { ruined: outline.piece }))
      return @wait(@habits.pace * paces_to_clear_a_jam)
    }

    @send(:cut(PieceNumber { piece: outline.piece }))
  }
}
