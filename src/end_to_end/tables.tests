// Starts a run, and plays its tables by hand. The reports are spelled out here, and not left to the
// program's encoder, so that the tests check their field names.
import net
import server/scenarios { HostProcess, listen_at, start_command }
import ./order_text { area }

// A table that has been hung up on can't be played again, so a second run needs the other one.
pub table Table | port: net.Port {
  one           | 7001
  two           | 7002
}

pub fn start_run(tables: [Table], arguments: Str = "order") -> HostProcess {
  for table in tables { listen_at(table.name, table.port) }
  addresses = tables.map(table => "--table 127.0.0.1:{table.port}")
  start_command("run {arguments} {addresses.join(" ")}")
}

pub const ready = `{"type":"ready"}`

pub fn cut(piece: Int) -> Text { `{"type":"cut","piece":` + "{piece}}" }

pub fn ruin(piece: Int) -> Text { `{"type":"jam","ruined":` + "{piece}}" }

pub fn flaw(roll: Str, place: Text) -> Text {
  "\{\"type\":\"flaw\",\"roll\":\"{roll}\",\"area\":{place}}"
}

pub const flaw_in_foot = flaw("A", area(5, 5, 1, 1))

// Sends just these bytes, with no line ending, and doesn't wait.
pub fn send_bytes(table: Table, bytes: [u8]) { _ = scenarios.write_bytes(table.name, bytes, 0s) }

// Sends a report, and doesn't wait.
pub fn send(table: Table, report: Str) { send_bytes(table, "{report}\n") }

// Sends a report, and returns what the run says to that table within a second.
pub fn say(table: Table, report: Str) -> Text {
  scenarios.write_bytes(table.name, "{report}\n", 1s).body
}

// What the run says to a table within a second.
pub fn receive(table: Table) -> Text { scenarios.write_bytes(table.name, "", 1s).body }

pub fn hang_up(table: Table) { scenarios.close(table.name) }

// These two end a section of one piece, and return what the run says once the table is ready again.
pub fn finish_piece(table: Table, piece: Int) -> Text { say(table, "{cut(piece)}\n{ready}") }

pub fn ruin_piece(table: Table, piece: Int) -> Text { say(table, "{ruin(piece)}\n{ready}") }

// Each table takes a section. The first cuts piece 1, but isn't yet ready again.
pub fn cut_first_piece(tables: [Table]) {
  for index, table in tables { expect say(table, ready).contains("\"section\":{index + 1}") }
  _ = say(tables[0], cut(1))
}

// The ways for a run to be done with a table. Each test tries those that bear on it.
pub table Ending | is_a_drop: Bool | is_a_bad_report: Bool {
  work_is_done   | false           | false
  ctrl_c         | false           | false
  hang_up        | true            | false
  silence        | true            | false
  not_json       | true            | true
  not_utf8       | true            | true
  blank_line     | true            | true
  unknown_field  | true            | true
  too_long       | true            | true
  cut_short      | true            | true
  wrong_piece    | true            | true
}

// Gives the run this cause to be done with table one. For silence, the caller has to wait.
pub fn bring_about(ending: Ending, run: HostProcess) {
  match ending {
    :work_is_done => send(:one, ready)
    :ctrl_c => run.signal(:int)
    :hang_up => hang_up(:one)
    :silence => {}
    :not_json => send(:one, "hello")
    :not_utf8 => send_bytes(:one, [0xff, '\n'])
    :blank_line => send(:one, "")
    :unknown_field => send(:one, `{"type":"ready","a\nb\u001b":1}`)
    :too_long => send(:one, flaw_in_foot.pad_end(1 << 20))
    :cut_short => {
      send_bytes(:one, flaw_in_foot.trim_suffix("}"))
      hang_up(:one)
    }
    :wrong_piece => send(:one, cut(9))
  }
}
