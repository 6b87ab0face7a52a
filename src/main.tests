// These tests run the real main on a simulated machine. So do those in end_to_end/, which has a
// file for each subject.
import server/scenarios { CommandResult, HostProcess, host, run_command, start_command, write_file }
import ./end_to_end/order_text { area, paired_jib, panel, roll, sail, small_order, write_order }
import ./end_to_end/tables {
  cut_first_piece, finish_piece, flaw, ready, receive, say, send, start_run,
}

pub fn with_tool(scene: fn()) {
  scenarios.run(main, autostart: false, files: [("order", small_order())], scene)
}

test "plan lists each roll's rows" with scenarios {
  with_tool(() => {
    expect run_command("plan order") == CommandResult {
      stdout: """
        Roll A: 300 of 500 mm
          row at 0-200 mm
            jib/foot: 0-200 mm along, 0-100 mm across
          row at 200-300 mm
            jib/head: 200-300 mm along, 0-90 mm across

        """,
    }
  })
}

test "plan turns a panel so that its thread lies along the roll, and never otherwise"
    with scenarios {
  with_tool(() => {
    jib = sail("jib", [panel("head", 900, 2000, thread: "width")])
    main_sail = sail("main", [panel("foot", 2000, 900, thread: "width")])
    write_order([roll("A", 5000)], [jib, main_sail])
    expect run_command("plan order") == CommandResult {
      exit_code: 1,
      stdout: """
        Roll A: 2000 of 5000 mm
          row at 0-2000 mm
            jib/head: 0-2000 mm along, 0-900 mm across
        Left out: main, with no room for foot

        """,
    }
  })
}

test "plan lays a panel beside a flaw that overhangs the roll's corner" with scenarios {
  with_tool(() => {
    jib = sail("jib", [panel("foot", 2000, 800)])
    write_order([roll("A", 2000, flaws: [area(-50, -20, 150, 120)])], [jib])
    expect run_command("plan order") == CommandResult {
      stdout: """
        Roll A: 2000 of 2000 mm
          row at 0-2000 mm
            jib/foot: 0-2000 mm along, 100-900 mm across

        """,
    }
  })
}

test "plan saves the wide roll for a later sail that fits no other" with scenarios {
  with_tool(() => {
    jib = paired_jib([panel("port", 2000, 700), panel("starboard", 2000, 700)])
    main_sail = sail("main", [panel("foot", 2000, 1300)])
    write_order([roll("A", 3000, 1400), roll("B", 10_000, 910)], [jib, main_sail])
    expect run_command("plan order") == CommandResult {
      stdout: """
        Roll A: 2000 of 3000 mm
          row at 0-2000 mm
            main/foot: 0-2000 mm along, 0-1300 mm across
        Roll B: 4000 of 10000 mm
          row at 0-2000 mm
            jib/port: 0-2000 mm along, 0-700 mm across
          row at 2000-4000 mm
            jib/starboard: 2000-4000 mm along, 0-700 mm across

        """,
    }
  })
}

test "an order that's missing or wrong exits with 2" with scenarios {
  with_tool(() => {
    expect run_command("plan x")
      == CommandResult { exit_code: 2, stderr: "sailcut: \"x\": no such file or folder\n" }
    write_order([roll("A", 500)], [sail("jib", [panel("foot", 200, 100), panel("foot", 90, 100)])])
    expect run_command("plan order") == CommandResult {
      exit_code: 2,
      stderr: "sailcut: order: two panels of jib are named foot\n",
    }
  })
}

test "an order with a flaw that's off its roll exits with 2" with scenarios {
  with_tool(() => {
    jib = sail("jib", [panel("foot", 2000, 900)])
    write_order([roll("A", 5000, flaws: [area(100, 900, 10, 10)])], [jib])
    expect run_command("plan order") == CommandResult {
      exit_code: 2,
      stderr: "sailcut: order: the flaw at 100-110 mm along, 900-910 mm across is off roll A\n",
    }
  })
}

test "an order with a misspelled field exits with 2, and names it" with scenarios {
  with_tool(() => {
    halves = [panel("port", 2000, 450), panel("starboard", 2000, 450)].join(",")
    jib = `{"name":"jib","pair":[["port","starboard"]],"panels":[` + "{halves}]}"
    write_order([roll("A", 5000)], [jib])
    result = run_command("plan order")
    expect result.exit_code == 2 and result.stdout == "" and result.stderr.contains("pair")
  })
}

test "two tables hold sections at the same time, and a flaw leads to a recut" with scenarios {
  with_tool(() => {
    run = start_run([:one, :two])
    expect say(:one, ready).contains(`"piece":1,"sail":"jib","panel":"foot"`)
    expect say(:two, ready).contains(`"piece":2,"sail":"jib","panel":"head"`)
    found = flaw("A", area(250, 0, 60, 20))
    expect say(:two, found) == `{"type":"skip","piece":2}` + "\n"
    expect say(:two, ready).contains(`"from":300,"to":410`)
    _ = finish_piece(:two, 3)
    _ = finish_piece(:one, 1)

    expect run.wait_for_exit(1s) == 0
    expect run.stdout() == """
      Ready for sewing:
        jib
          foot: piece 1, roll A, 0-200 mm along, 0-100 mm across
          head: piece 3, roll A, 310-410 mm along, 0-90 mm across
      Incomplete: none
      Scrap, not to be sewn:
        piece 2 (jib/head): it crosses a flaw
      Cloth:
        A: 410 mm used + 90 mm left = 500 mm

      """
  })
}

test "a flaw that hangs over the roll's left edge scraps the piece that it crosses" with scenarios {
  with_tool(() => {
    run = start_run([:one, :two])
    cut_first_piece([:one, :two])
    found = flaw("A", area(5, -5, 10, 20))
    _ = finish_piece(:two, 2)
    send(:one, "{found}\n{ready}")
    expect receive(:two).contains(`"piece":3,"sail":"jib","panel":"foot"`)
    _ = finish_piece(:two, 3)
    expect run.wait_for_exit(1s) == 0 and run.stdout().contains("foot: piece 3")
  })
}

test "Ctrl-C still reports what was cut and how much cloth is gone" with scenarios {
  with_tool(() => {
    run = start_run([:one, :two])
    _ = say(:one, ready)
    _ = finish_piece(:one, 1)
    run.signal(:int)
    expect run.wait_for_exit(1s) == 130
    expect run.stdout().contains("foot: piece 1") and run.stdout().contains("head: missing")
    expect run.stdout().contains("A: 300 mm used + 200 mm left")
  })
}

// Runs the order on a stand-in table for each of these sets of options.
fn run_on_stand_ins(options: [Str]) -> CommandResult {
  var command = "run order --patience 1m", tables = List<HostProcess>()
  for index, extra in options {
    tables.push(start_command("table --listen 127.0.0.1:{7001 + index} {extra}"))
    command.add(" --table 127.0.0.1:{7001 + index}")
  }

  result = run_command(command)
  for table in tables { expect table.wait_for_exit(1s) == 0 }
  result
}

test "stand-in tables work at the same time" with scenarios {
  with_tool(() => {
    began = Clock.monotonic()
    expect run_on_stand_ins(["--pace 30s", "--pace 30s"]).exit_code == 0
    expect 30s <= Clock.monotonic() - began < 35s
  })
}

test "a stand-in finds its flaws and jams when it's told to" with scenarios {
  with_tool(() => {
    write_file("flaws", `[{"roll":"A","area":{"along":5,"across":5,"length":1,"width":1}}]`)
    result = run_on_stand_ins(["--flaws flaws --jam-every 2"])
    expect result.exit_code == 1 and result.stdout == """
      Ready for sewing: none
      Incomplete:
        jib (no room for head)
          foot: piece 2, roll A, 200-400 mm along, 0-100 mm across
          head: missing
      Scrap, not to be sewn:
        piece 1 (jib/foot): it crosses a flaw
        piece 3 (jib/head): a jam ruined it
      Cloth:
        A: 500 mm used + 0 mm left = 500 mm

      """
  })
}

test "whatever happens to the network, the run ends and accounts for the cloth" with scenarios {
  with_tool(() => {
    for name in ["one", "two"] {
      _ = host(name).start_command("table --listen 0.0.0.0:7001 --jam-every 2")
    }

    // A run that's killed prints no report.
    result = simulate(except: [:crash, :process_crash, :power_loss], () => {
      run_command("run order --patience 1m --table one:7001 --table two:7001")
    })

    // Two of the faults are that the order can't be read, and that the report can't be written.
    if result.stderr.starts_with(`sailcut: "order": `) {
      expect result.exit_code == 2 and result.stdout == "" and result.stderr.count("\n") == 1
      return
    }

    is_report_lost = result.stderr.contains("sailcut: the output is incomplete")
    expect is_report_lost == (result.exit_code == 3)
    if is_report_lost { return }

    expect result.exit_code == if result.stdout.contains(": missing") { 1 } else { 0 }

    // Each attempt at a panel takes a section of its own, and is listed as good or as scrap.
    var used = 0
    for (panel, length) in [("foot", 200), ("head", 100)] {
      used += length * (result.stdout.count("{panel}: piece") + result.stdout.count("/{panel})"))
    }

    expect result.stdout.contains("A: {used} mm used + {500 - used} mm left = 500 mm")
  })
}
