// Orders of several cloths.
import json
import server/scenarios { CommandResult, run_command, write_file }
import ../main { with_tool }
import ../orders
import ./order_text { area, jib_piece, paired_jib, panel, roll, sail, write_order }
import ./saved_file { saved_order }
import ./tables { finish_piece, flaw, ready, say, start_run }

fn patched_jib() -> Text {
  sail("jib", [panel("foot", 2000, 900), panel("patch", 500, 400, cloth: "heavy")])
}

fn one_panel_sail(name: Str, cloth: Str) -> Text { sail(name, [panel("body", 2000, 900, cloth)]) }

test "plan lays a patch on its own cloth, though it would fit beside the foot" with scenarios {
  with_tool(() => {
    write_order([roll("A", 5000, 1400), roll("B", 3000, cloth: "heavy")], [patched_jib()])
    expect run_command("plan order") == CommandResult {
      stdout: """
        Roll A: 2000 of 5000 mm
          row at 0-2000 mm
            jib/foot: 0-2000 mm along, 0-900 mm across
        Roll B (heavy): 500 of 3000 mm
          row at 0-500 mm
            jib/patch: 0-500 mm along, 0-400 mm across

        """,
    }
  })
}

test "plan leaves a sail out if its plain cloth is short, and lays the others" with scenarios {
  with_tool(() => {
    write_order(
      [roll("A", 1500), roll("B", 5000, cloth: "heavy")],
      [patched_jib(), one_panel_sail("storm", "heavy")],
    )
    expect run_command("plan order") == CommandResult {
      exit_code: 1,
      stdout: """
        Roll A: 0 of 1500 mm
        Roll B (heavy): 2000 of 5000 mm
          row at 0-2000 mm
            storm/body: 0-2000 mm along, 0-900 mm across
        Left out: jib, with no room for foot

        """,
    }
  })
}

test "plan chooses among the rolls of a panel's cloth" with scenarios {
  with_tool(() => {
    write_order(
      [
        roll("A", 5000, cloth: "red"),
        roll("B", 2500, cloth: "heavy", flaws: [area(1000, 0, 100, 900)]),
        roll("C", 3000, cloth: "heavy", flaws: [area(100, 0, 100, 900)]),
      ],
      [one_panel_sail("storm", "heavy")],
    )
    expect run_command("plan order") == CommandResult {
      stdout: """
        Roll A (red): 0 of 5000 mm
        Roll B (heavy): 0 of 2500 mm
        Roll C (heavy): 2200 of 3000 mm
          row at 200-2200 mm
            storm/body: 200-2200 mm along, 0-900 mm across

        """,
    }
  })
}

test "cloths match only if their names are exactly the same" with scenarios {
  with_tool(() => {
    storm = one_panel_sail("storm", each("Heavy", "heavy "))
    write_order([roll("A", 5000, cloth: "heavy")], [storm, one_panel_sail("trysail", "heavy")])
    expect run_command("plan order") == CommandResult {
      exit_code: 1,
      stdout: """
        Roll A (heavy): 2000 of 5000 mm
          row at 0-2000 mm
            trysail/body: 0-2000 mm along, 0-900 mm across
        Left out: storm, with no room for body

        """,
    }
  })
}

test "a blank cloth exits with 2" with scenarios {
  with_tool(() => {
    write_order([roll("A", 5000, cloth: " ")], [sail("jib", [panel("foot", 2000, 900)])])
    expect run_command("plan order") == CommandResult {
      exit_code: 2,
      stderr: "sailcut: order: \"rolls[0].cloth\": must be printable, and not blank\n",
    }
  })
}

test "an order with a pair of two cloths exits with 2, even if it has been begun" with scenarios {
  with_tool(() => {
    jib = paired_jib([panel("port", 500, 400), panel("starboard", 500, 400, cloth: "heavy")])
    rolls = [roll("A", 5000, used: 500), roll("B", 5000, cloth: "heavy")]
    if each(false, true) {
      write_order(rolls, [jib], sections: 1, pieces: [
        jib_piece(1, "port", "A", area(0, 0, 500, 400), "cut"),
      ])
    } else {
      write_order(rolls, [jib])
    }

    command = each("plan order", "run order --table 127.0.0.1:7001 --save order")
    expect run_command(command) == CommandResult {
      exit_code: 2,
      stderr: "sailcut: order: sail jib pairs port and starboard, which are of different cloths\n",
    }
  })
}

test "the report gives a roll's cloth only under Cloth, and the saved file keeps it"
    with scenarios {
  with_tool(() => {
    write_order(
      [roll("A", 5000, 1400, used: 2000), roll("B", 3000, cloth: "heavy", used: 500)],
      [patched_jib()],
      sections: 2,
      pieces: [
        jib_piece(1, "foot", "A", area(0, 0, 2000, 900), "cut"),
        jib_piece(2, "patch", "A", area(0, 900, 500, 400), "scrap"),
        jib_piece(3, "patch", "B", area(0, 0, 500, 400), "cut"),
      ],
    )
    given = orders.parse(scenarios.read_file("order") else panic("it was just written")).given
    expect run_command("run order --table 127.0.0.1:7001 --save order") == CommandResult {
      stdout: """
        Ready for sewing:
          jib
            foot: piece 1, roll A, 0-2000 mm along, 0-900 mm across
            patch: piece 3, roll B, 0-500 mm along, 0-400 mm across
        Incomplete: none
        Scrap, not to be sewn:
          piece 2 (jib/patch): scrapped in an earlier run
        Cloth:
          A: 2000 mm used + 3000 mm left = 5000 mm
          B (heavy): 500 mm used + 2500 mm left = 3000 mm

        """,
    }

    saved = scenarios.read_file("order") else panic("nothing was saved")
    expect orders.parse(saved).given == given and saved.count(`"cloth"`) == 2
  })
}

test "a recut waits for a roll of its own cloth, which can be added to the saved file"
    with scenarios {
  with_tool(() => {
    write_order(
      [roll("A", 10_000), roll("B", 2500, cloth: "heavy")],
      [one_panel_sail("storm", "heavy")],
    )
    first = start_run([:one], "order --save saved")
    expect say(:one, ready)
      == `{"type":"section","section":1,"roll":"B","from":0,"to":2000,`
        + `"pieces":[{"piece":1,"sail":"storm","panel":"body",`
        + `"area":{"along":0,"across":0,"length":2000,"width":900}}]}`
        + "\n"
    found = flaw("B", area(1000, 0, 100, 900))
    expect not say(:one, "{found}\n{ready}").contains("section")
    expect first.wait_for_exit(1s) == 1 and first.stdout() == """
      Ready for sewing: none
      Incomplete:
        storm (no room for body)
          body: missing
      Scrap, not to be sewn:
        piece 1 (storm/body): it crosses a flaw
      Cloth:
        A: 0 mm used + 10000 mm left = 10000 mm
        B (heavy): 2000 mm used + 500 mm left = 2500 mm

      """
    expect not first.stderr().contains("heavy")

    var saved = saved_order()
    expect saved.rolls.map(roll => roll.cloth) == [none, "heavy"]
    expect saved.sails[0].panels[0].cloth == "heavy"
    saved.rolls.push(orders.Roll { name: "C", cloth: "heavy", length: 3000, width: 1400 })
    write_file("saved", json.encode(saved))

    second = start_run([:two], "saved --save saved")
    section = say(:two, ready)
    expect section.contains(`"section":2,"roll":"C","from":0,"to":2000,"pieces":[{"piece":2,`)
    _ = finish_piece(:two, 2)
    expect second.wait_for_exit(1s) == 0
    expect second.stdout().starts_with("Ready for sewing:\n  storm\n    body: piece 2, roll C,")
    expect second.stdout().contains("A: 0 mm used + 10000 mm left = 10000 mm")
  })
}

// The heavy patch has been laid beside the foot on the plain roll, and ended in this state.
fn write_patch_on_plain_roll(state: Str) {
  write_order(
    [roll("A", 5000, 1400, used: 2000), roll("B", 3000, cloth: "heavy")],
    [patched_jib()],
    sections: 1,
    pieces: [
      jib_piece(1, "foot", "A", area(0, 0, 2000, 900), "cut"),
      jib_piece(2, "patch", "A", area(0, 900, 500, 400), state),
    ],
  )
}

test "an order with a good piece of the wrong cloth exits with 2, and names it" with scenarios {
  with_tool(() => {
    write_patch_on_plain_roll("cut")
    command = each("plan order", "run order --table 127.0.0.1:7001 --save order")
    expect run_command(command) == CommandResult {
      exit_code: 2,
      stderr: "sailcut: order: piece 2 is on a roll of the wrong cloth\n",
    }
  })
}

test "plan recuts an unreported piece of the wrong cloth from the right one" with scenarios {
  with_tool(() => {
    write_patch_on_plain_roll("out")
    expect run_command("plan order") == CommandResult {
      stdout: """
        Already cut: 1 of 2 panels
        Roll A: 2000 of 5000 mm
        Roll B (heavy): 500 of 3000 mm
          row at 0-500 mm
            jib/patch: 0-500 mm along, 0-400 mm across

        """,
    }
  })
}
