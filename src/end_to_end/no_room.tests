// Which sails are left out, and which panel is named as having no room.
import server/scenarios { CommandResult, run_command, start_command, write_file }
import ../main { with_tool }
import ./order_text { area, paired_jib, panel, roll, sail, small_order, write_order }
import ./tables { cut_first_piece, ruin_piece, start_run }

const no_room_for_pair = "Left out: jib, with no room for the pair port and starboard\n"

test "plan names a sail that doesn't fit, and exits with 1" with scenarios {
  with_tool(() => {
    write_file("order", small_order(299))
    expect run_command("plan order") == CommandResult {
      exit_code: 1,
      stdout: "Roll A: 0 of 299 mm\nLeft out: jib, with no room for head\n",
    }
  })
}

test "plan lays the other sails around one whose pair has no room" with scenarios {
  with_tool(() => {
    write_order(
      [roll("A", 5000)],
      [
        sail("main", [panel("foot", 3000, 900)]),
        paired_jib([panel("port", 1000, 900), panel("starboard", 1500, 900)]),
        sail("storm", [panel("head", 2000, 900)]),
      ],
    )
    expect run_command("plan order") == CommandResult {
      exit_code: 1,
      stdout: """
        Roll A: 5000 of 5000 mm
          row at 0-3000 mm
            main/foot: 0-3000 mm along, 0-900 mm across
          row at 3000-5000 mm
            storm/head: 3000-5000 mm along, 0-900 mm across
        {no_room_for_pair}
        """,
    }
  })
}

test "plan names an unpaired panel by itself" with scenarios {
  with_tool(() => {
    jib = paired_jib([
      panel("port", 500, 400),
      panel("starboard", 500, 400),
      panel("foot", 2000, 901),
    ])
    write_order([roll("A", 10_000)], [jib])
    expect run_command("plan order") == CommandResult {
      exit_code: 1,
      stdout: "Roll A: 0 of 10000 mm\nLeft out: jib, with no room for foot\n",
    }
  })
}

test "plan names both halves of a pair, although only one is too wide" with scenarios {
  with_tool(() => {
    write_order(
      [roll("A", 10_000)],
      [paired_jib([panel("port", 500, 400), panel("starboard", 500, 1000)])],
    )
    expect run_command("plan order")
      == CommandResult { exit_code: 1, stdout: "Roll A: 0 of 10000 mm\n{no_room_for_pair}" }
  })
}

test "plan names a pair in the order of the sail's panels" with scenarios {
  with_tool(() => {
    jib = paired_jib([panel("starboard", 2000, 900), panel("port", 2000, 900)])
    write_order([roll("A", 3000), roll("B", 3000)], [jib])
    expect run_command("plan order") == CommandResult {
      exit_code: 1,
      stdout: """
        Roll A: 0 of 3000 mm
        Roll B: 0 of 3000 mm
        Left out: jib, with no room for the pair starboard and port

        """,
    }
  })
}

test "plan lays a pair that just fits, and names it if a flaw is in the way" with scenarios {
  with_tool(() => {
    jib = paired_jib([panel("port", 2000, 450), panel("starboard", 2000, 450)])
    write_order([roll("A", 2000)], [jib])
    expect run_command("plan order") == CommandResult {
      stdout: """
        Roll A: 2000 of 2000 mm
          row at 0-2000 mm
            jib/port: 0-2000 mm along, 0-450 mm across
            jib/starboard: 0-2000 mm along, 450-900 mm across

        """,
    }

    write_order([roll("A", 2000, flaws: [area(1000, 600, 10, 10)])], [jib])
    expect run_command("plan order")
      == CommandResult { exit_code: 1, stdout: "Roll A: 0 of 2000 mm\n{no_room_for_pair}" }
  })
}

test "the report names both halves of a pair when one can't be recut" with scenarios {
  with_tool(() => {
    write_order(
      [roll("A", 2000)],
      [paired_jib([panel("port", 2000, 450), panel("starboard", 2000, 450)])],
    )
    run = start_run([:one])
    cut_first_piece([:one])
    _ = ruin_piece(:one, 2)
    expect run.wait_for_exit(1s) == 1
    expect run.stdout()
      .contains("  jib (no room for the pair port and starboard)\n    port: piece 1")
  })
}

// These fit rolls of 4000 and 3000, but not in the first way that the layout tries.
fn tight_panels() -> List<Text> {
  [panel("foot", 3000, 900), panel("head", 2000, 900), panel("luff", 2000, 900)]
}

const empty_rolls = "Roll A: 0 of 4000 mm\nRoll B: 0 of 3000 mm\n"

test "the panel that fits no roll is named, and not one that was crowded out" with scenarios {
  with_tool(() => {
    patch = each(panel("patch", 500, 400, cloth: "heavy"), panel("patch", 500, 1000))
    write_order([roll("A", 4000), roll("B", 3000)], [sail("jib", tight_panels() + [patch])])
    expect run_command("plan order") == CommandResult {
      exit_code: 1,
      stdout: "{empty_rolls}Left out: jib, with no room for patch\n",
    }

    expect run_command("run order --table 127.0.0.1:7001").stdout
      .contains("  jib (no room for patch)\n")
  })
}

test "plan names a pair that fits no roll, though each half would" with scenarios {
  with_tool(() => {
    halves = ["port", "starboard"].map(name => panel(name, 500, 400, cloth: "heavy"))
    jib = sail("jib", tight_panels() + halves, [("starboard", "port")])
    heavy = roll("C", 900, 700, cloth: "heavy")
    write_order([roll("A", 4000), roll("B", 3000), heavy], [jib])
    expect run_command("plan order") == CommandResult {
      exit_code: 1,
      stdout: "{empty_rolls}Roll C (heavy): 0 of 900 mm\n{no_room_for_pair}",
    }
  })
}

test "plan names the earliest of the panels that fit no roll" with scenarios {
  with_tool(() => {
    panels = [panel("head", 2000, 900), panel("tape", 500, 901), panel("foot", 4001, 900)]
    write_order([roll("A", 4000), roll("B", 3000)], [sail("jib", panels)])
    expect run_command("plan order") == CommandResult {
      exit_code: 1,
      stdout: "{empty_rolls}Left out: jib, with no room for tape\n",
    }
  })
}

test "plan names a panel of the cloth that's short, if each panel fits by itself" with scenarios {
  with_tool(() => {
    write_order(
      [roll("A", 2500), roll("B", 1500), roll("D", 1000, 1400, cloth: "heavy")],
      [
        sail("jib", [panel("patch", 500, 1400, cloth: "heavy"), panel("body", 1000, 500)]),
        sail("main", [panel("patch", 1000, 1400, cloth: "heavy"), panel("body", 2500, 500)]),
      ],
    )
    expect run_command("plan order") == CommandResult {
      exit_code: 1,
      stdout: """
        Roll A: 1000 of 2500 mm
          row at 0-1000 mm
            jib/body: 0-1000 mm along, 0-500 mm across
        Roll B: 0 of 1500 mm
        Roll D (heavy): 500 of 1000 mm
          row at 0-500 mm
            jib/patch: 0-500 mm along, 0-1400 mm across
        Left out: main, with no room for patch

        """,
    }
  })
}

test "a run cuts a sail that its first plan left out, if that fits on what's left" with scenarios {
  with_tool(() => {
    panels = [panel("port", 2000, 400), panel("starboard", 2000, 400), panel("foot", 2000, 700)]
    main_sail = sail("main", panels, [("port", "starboard")])
    jib = paired_jib([panel("port", 3000, 400), panel("starboard", 3000, 400)])
    write_order([roll("A", 5000, 1400), roll("B", 2000)], [main_sail, jib])
    _ = start_command("table --listen 127.0.0.1:7001")
    result = run_command("run order --table 127.0.0.1:7001" + each("", " --save saved"))
    expect result.exit_code == 0
    expect result.stdout.contains("Incomplete: none\nScrap, not to be sewn: none\n")
  })
}
