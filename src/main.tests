// These tests run the real main on a simulated machine.
import server/scenarios { CommandResult, run_command, write_file }

// Each panel takes the roll's whole width, so each is a section of its own.
const small_order = """
  \{"rolls": [\{"name": "A", "length": 500, "width": 100}],
   "sails": [\{"name": "jib", "panels": [
     \{"name": "foot", "length": 200, "width": 100, "thread": "length"},
     \{"name": "head", "length": 90, "width": 100, "thread": "width"}]}]}
  """

fn with_tool(scene: fn()) {
  scenarios.run(main, autostart: false, files: [("order", small_order)], scene)
}

test "plan lists each roll's rows" with scenarios {
  with_tool(() => {
    expect run_command("plan order") == CommandResult {
      stdout: """
        Roll A: 300 of 500 mm
          row at 0-200 mm
            jib/foot: 0-200 mm along, 0-100 mm across
          row at 200-300 mm
            jib/head: 200-300 mm along, 0-90 mm across

        """,
    }
  })
}

test "plan names a sail that doesn't fit, and exits with 1" with scenarios {
  with_tool(() => {
    write_file("order", small_order.replace("500", "299"))
    expect run_command("plan order") == CommandResult {
      exit_code: 1,
      stdout: "Roll A: 0 of 299 mm\nLeft out: jib, with no room for head\n",
    }
  })
}

test "an order that's missing or wrong exits with 2" with scenarios {
  with_tool(() => {
    expect run_command("plan x")
      == CommandResult { exit_code: 2, stderr: "sailcut: \"x\": no such file or folder\n" }
    write_file("order", small_order.replace("head", "foot"))
    expect run_command("plan order") == CommandResult {
      exit_code: 2,
      stderr: "sailcut: order: two panels of jib are named foot\n",
    }
  })
}
