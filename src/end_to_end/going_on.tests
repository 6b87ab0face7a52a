// Planning and running an order that has been begun.
import server/scenarios { CommandResult, run_command }
import ../main { with_tool }
import ../samples
import ./order_text {
  area, jib_piece, paired_jib, panel, roll, sail, small_jib, write_jib_order, write_order,
}
import ./saved_file { saved_order, saved_progress }
import ./tables { cut, finish_piece, flaw, flaw_in_foot, ready, say, send, start_run }

test "a plan and a run go on from the cloth and the sections that the order has used"
    with scenarios {
  with_tool(() => {
    write_order([roll("A", 500, 100, used: 150)], [small_jib()], sections: 7)
    expect run_command("plan order").stdout
      .starts_with("Roll A: 450 of 500 mm\n  row at 150-350 mm\n")

    run = start_run([:one])
    expect say(:one, ready).contains(`"section":8,"roll":"A","from":150,"to":350`)
    _ = finish_piece(:one, 1)
    _ = finish_piece(:one, 2)
    expect run.wait_for_exit(1s) == 0 and run.stdout().contains("A: 450 mm used + 50 mm left")
  })
}

fn write_order_with_middle_out() {
  write_order(
    [roll("A", 10_000, used: 4000)],
    [sail("jib", [panel("foot", 2000, 900), panel("middle", 2000, 900), panel("head", 1500, 900)])],
    sections: 2,
    pieces: [
      jib_piece(1, "foot", "A", area(0, 0, 2000, 900), "cut"),
      jib_piece(2, "middle", "A", area(2000, 0, 2000, 900), "out"),
    ],
  )
}

test "plan lays only what's missing, which includes a piece that was never reported"
    with scenarios {
  with_tool(() => {
    write_order_with_middle_out()
    expect run_command("plan order") == CommandResult {
      stdout: """
        Already cut: 1 of 3 panels
        Roll A: 7500 of 10000 mm
          row at 4000-6000 mm
            jib/middle: 4000-6000 mm along, 0-900 mm across
          row at 6000-7500 mm
            jib/head: 6000-7500 mm along, 0-900 mm across

        """,
    }
  })
}

// Port and starboard have been laid side by side on roll A, and ended in these states.
fn write_begun_pair(rolls: [Text], port: Str, starboard: Str) {
  write_order(
    rolls,
    [paired_jib([panel("port", 1000, 450), panel("starboard", 1000, 450)])],
    sections: 1,
    pieces: [
      jib_piece(1, "port", "A", area(0, 0, 1000, 450), port),
      jib_piece(2, "starboard", "A", area(0, 450, 1000, 450), starboard),
    ],
  )
}

test "plan finishes a pair on the roll of its good half, though another is cheaper" with scenarios {
  with_tool(() => {
    write_begun_pair([roll("A", 5000, used: 1000), roll("B", 5000, 450)], "cut", "scrap")
    expect run_command("plan order") == CommandResult {
      stdout: """
        Already cut: 1 of 2 panels
        Roll A: 2000 of 5000 mm
          row at 1000-2000 mm
            jib/starboard: 1000-2000 mm along, 0-450 mm across
        Roll B: 0 of 5000 mm

        """,
    }
  })
}

test "plan moves a pair if the roll of its good half has no room" with scenarios {
  with_tool(() => {
    write_begun_pair([roll("A", 1500, used: 1000), roll("B", 3000, used: 500)], "scrap", "cut")
    expect run_command("plan order") == CommandResult {
      stdout: """
        Already cut: 1 of 2 panels
        Roll A: 1000 of 1500 mm
        Roll B: 1500 of 3000 mm
          row at 500-1500 mm
            jib/port: 500-1500 mm along, 0-450 mm across
            jib/starboard: 500-1500 mm along, 450-900 mm across

        """,
    }
  })
}

// Foot and head have been laid end to end on roll A, and ended in these states.
fn write_begun_jib(roll_a: Text, foot: Str, head: Str) {
  write_order(
    [roll_a],
    [sail("jib", [panel("foot", 2000, 900), panel("head", 2000, 900)])],
    sections: 2,
    pieces: [
      jib_piece(1, "foot", "A", area(0, 0, 2000, 900), foot),
      jib_piece(2, "head", "A", area(2000, 0, 2000, 900), head),
    ],
  )
}

test "plan recuts a piece that crosses a flaw, and keeps one that's only marked" with scenarios {
  with_tool(() => {
    flaws = [area(500, 100, 10, 10), area(4500, 0, 100, 900)]
    write_begun_jib(roll("A", 10_000, used: 4000, flaws: flaws), "cut", "inspect")
    expect run_command("plan order") == CommandResult {
      stdout: """
        Already cut: 1 of 2 panels
        Roll A: 6600 of 10000 mm
          row at 4600-6600 mm
            jib/foot: 4600-6600 mm along, 0-900 mm across

        """,
    }
  })
}

test "an order with a piece at fault exits with 2, and names it" with scenarios {
  with_tool(() => {
    write_order(
      [roll("A", 5000, used: 1000), roll("B", 5000, used: 1000)],
      [paired_jib([panel("port", 1000, 450), panel("starboard", 1000, 450)])],
      sections: 2,
      pieces: [
        jib_piece(1, "port", "A", area(0, 0, 1000, 450), "cut"),
        jib_piece(2, "starboard", "B", area(0, 0, 1000, 450), "inspect"),
      ],
    )
    expect run_command("plan order") == CommandResult {
      exit_code: 2,
      stderr: "sailcut: order: piece 2 is on a different roll from its mate\n",
    }

    write_begun_jib(roll("A", 10_000, used: 3999), "cut", "scrap")
    expect run_command("plan order") == CommandResult {
      exit_code: 2,
      stderr: "sailcut: order: piece 2 goes outside its roll's used part\n",
    }
  })
}

test "the report covers the old pieces, with their marks" with scenarios {
  with_tool(() => {
    write_order(
      [roll("A", 10_000, used: 6000)],
      [sail("jib", [panel("foot", 2000, 900), panel("head", 2000, 900)])],
      sections: 3,
      pieces: [
        jib_piece(1, "foot", "A", area(0, 0, 2000, 900), "inspect"),
        jib_piece(2, "head", "A", area(2000, 0, 2000, 900), "scrap"),
        jib_piece(3, "head", "A", area(4000, 0, 2000, 900), "cut"),
      ],
    )
    expect run_command("run order --table 127.0.0.1:7001 --save order") == CommandResult {
      stdout: """
        Ready for sewing:
          jib
            foot: piece 1, roll A, 0-2000 mm along, 0-900 mm across, inspect before sewing
            head: piece 3, roll A, 4000-6000 mm along, 0-900 mm across
        Incomplete: none
        Scrap, not to be sewn:
          piece 2 (jib/head): scrapped in an earlier run
        Cloth:
          A: 6000 mm used + 4000 mm left = 10000 mm

        """,
    }
  })
}

test "the report scraps old pieces that are flawed or out, and gives the flaws that are left"
    with scenarios {
  with_tool(() => {
    flaws = [area(500, 600, 10, 10), area(1950, 500, 150, 100), area(2500, 0, 10, 900)]
    write_order(
      [roll("A", 3000, used: 2000, flaws: flaws)],
      [paired_jib([panel("port", 1000, 450), panel("starboard", 1000, 450)])],
      sections: 2,
      pieces: [
        jib_piece(1, "port", "A", area(0, 0, 1000, 450), "cut"),
        jib_piece(2, "starboard", "A", area(0, 450, 1000, 450), "cut"),
        jib_piece(3, "starboard", "A", area(1000, 0, 1000, 450), "out"),
      ],
    )
    expect run_command("run order --table 127.0.0.1:7001 --save order") == CommandResult {
      exit_code: 1,
      stdout: """
        Ready for sewing: none
        Incomplete:
          jib (no room for the pair port and starboard)
            port: piece 1, roll A, 0-1000 mm along, 0-450 mm across
            starboard: missing
        Scrap, not to be sewn:
          piece 2 (jib/starboard): it crosses a flaw
          piece 3 (jib/starboard): its table never reported it cut
        Cloth:
          A: 2000 mm used + 1000 mm left = 3000 mm
            flaw at 0-100 mm along, 500-600 mm across, from the new end
            flaw at 500-510 mm along, 0-900 mm across, from the new end

        """,
    }
  })
}

test "a flaw in an old piece is logged, and the piece is recut" with scenarios {
  with_tool(() => {
    write_begun_jib(roll("A", 10_000, used: 4000), "inspect", "out")
    run = start_run([:one], "order --save order")
    expect say(:one, ready).contains(`"section":3,"roll":"A","from":4000,"to":6000`)
    send(:one, flaw_in_foot)
    expect finish_piece(:one, 3).contains(`"piece":4,"sail":"jib","panel":"foot"`)
    _ = finish_piece(:one, 4)
    expect run.wait_for_exit(1s) == 0 and not run.stdout().contains("inspect")
    expect run.stderr().contains("scrapped piece 1 (jib/foot): it crosses a flaw")
    expect run.stderr().count("scrapped") == 1
  })
}

test "an order that has pieces isn't run without --save" with scenarios {
  with_tool(() => {
    write_order_with_middle_out()
    expect run_command("run order --table 127.0.0.1:7001") == CommandResult {
      exit_code: 2,
      stderr: "sailcut: order has pieces already, so going on from it needs --save\n",
    }
  })
}

test "a run that's killed goes on from its file, which no other order may replace" with scenarios {
  with_tool(() => {
    write_jib_order(10_000, ["foot", "head"])
    order = scenarios.read_file("order")
    first = start_run([:one], "order --save saved")
    _ = say(:one, ready)
    expect finish_piece(:one, 1).contains(`"section":2`)
    first.signal(:kill)
    expect saved_progress() == (4000, 2, [:cut, :out]) and scenarios.read_file("order") == order

    second = start_run([:two], "saved --save ./saved")
    section = say(:two, ready)
    expect section.contains(`"section":3,"roll":"A","from":4000,"to":6000,"pieces":[{"piece":3,`)
    _ = finish_piece(:two, 3)
    expect second.wait_for_exit(1s) == 0 and second.stdout() == """
      Ready for sewing:
        jib
          foot: piece 1, roll A, 0-2000 mm along, 0-900 mm across
          head: piece 3, roll A, 4000-6000 mm along, 0-900 mm across
      Incomplete: none
      Scrap, not to be sewn:
        piece 2 (jib/head): its table never reported it cut
      Cloth:
        A: 6000 mm used + 4000 mm left = 10000 mm

      """
    expect saved_progress() == (6000, 3, [:cut, :scrap, :cut])

    saved = scenarios.read_file("saved")
    expect run_command("run order --save saved --table 127.0.0.1:7003") == CommandResult {
      exit_code: 2,
      stderr: "sailcut: saved exists, and --save needs a new file or the order itself\n",
    }

    expect scenarios.read_file("saved") == saved
  })
}

test "a flaw and a mark are saved for the next run, but a dropped table isn't" with scenarios {
  with_tool(() => {
    write_jib_order(10_000, ["foot", "head"])
    first = start_run([:one], "order --save saved")
    _ = say(:one, ready)
    send(:one, cut(1))
    send(:one, flaw("A", area(2500, 0, 100, 900)))
    send(:one, "hello")
    expect first.wait_for_exit(1s) == 1 and saved_progress() == (2000, 1, [:inspect])
    expect saved_order().rolls[0].flaws == [samples.area(2500, 0, 100, 900)]

    second = start_run([:two], "saved --save saved")
    expect say(:two, ready).contains(`"panel":"head","area":{"along":2600,`)
    _ = finish_piece(:two, 2)
    expect second.wait_for_exit(1s) == 0 and not second.stdout().contains("Dropped tables")
    expect second.stdout().contains("0-2000 mm along, 0-900 mm across, inspect before sewing\n")
    expect saved_progress() == (4600, 2, [:inspect, :cut])
  })
}
