// When a table is dropped, and what becomes of its pieces.
import server/scenarios { run_command }
import ../main { with_tool }
import ./order_text { write_jib_order }
import ./tables {
  Ending, bring_about, cut, cut_first_piece, finish_piece, flaw, ready, receive, ruin_piece, say,
  send, start_run,
}

test "another table takes over from one that fails" with scenarios {
  with_tool(() => {
    run = start_run([:one, :two], "order --patience 1m")
    _ = say(:one, ready)
    _ = say(:two, ready)
    _ = finish_piece(:two, 2)
    (ending, why) = each(
      (Ending.hang_up, "it hung up"),
      (:not_json, "its report can't be read"),
      (:silence, "it said nothing for 60s"),
    )
    bring_about(ending, run)
    if ending is :silence { scenarios.wait(1m) }

    expect receive(:two).contains(`"piece":3,"sail":"jib","panel":"foot"`)
    _ = finish_piece(:two, 3)
    expect run.wait_for_exit(1s) == 0 and run.stderr().contains("table 1: dropped: {why}")
    expect run.stdout().contains("A: 500 mm used + 0 mm left")
  })
}

test "the run hangs up on a table as soon as it's dropped" with scenarios {
  with_tool(() => {
    run = start_run([:one, :two])
    cut_first_piece([:one, :two])
    expect scenarios.write_bytes("one", cut(2) + "\n", 1s).is_closed()
    expect run.exit_code() is none
  })
}

test "with no table to be reached, no cloth is used" with scenarios {
  with_tool(() => {
    result = run_command("run order --table 127.0.0.1:7001")
    expect result.exit_code == 1 and result.stderr.starts_with("table 1: dropped:")
    expect result.stdout.contains("A: 0 mm used + 500 mm left")
    expect run_command("run order").exit_code == 2
  })
}

test "a table that can't be reached is in the report" with scenarios {
  with_tool(() => {
    result = run_command("run order --table 127.0.0.1:7001")
    why = result.stderr.trim_prefix("table 1: dropped: ")
    expect result.stdout.ends_with("\nDropped tables:\n  table 1: {why}")
  })
}

test "time that the run spends suspended isn't held against a table" with scenarios {
  with_tool(() => {
    run = start_run([:one, :two], "order --patience 1m")
    _ = say(:one, ready)
    _ = say(:two, ready)
    scenarios.main_host().pause(2m)
    scenarios.wait(130s)
    _ = finish_piece(:one, 1)
    _ = finish_piece(:two, 2)
    expect run.wait_for_exit(1s) == 0 and not run.stderr().contains("dropped")
  })
}

test "a table whose report came while the run was suspended isn't dropped for silence"
    with scenarios {
  with_tool(() => {
    write_jib_order(5000, ["foot"])
    run = start_run([:one], "order --patience 1s")
    _ = say(:one, ready)
    scenarios.main_host().pause(3s)
    _ = finish_piece(:one, 1)
    expect run.wait_for_exit(4s) == 0 and not run.stderr().contains("dropped")
  })
}

test "a report may be 1 MiB long with its line ending, but no longer" with scenarios {
  with_tool(() => {
    run = start_run([:one, :two])
    expect say(:one, ready.pad_end((1 << 20) - 1)).contains(`"piece":1`)
    expect say(:two, ready.pad_end(1 << 20)) == ""
    expect run.stderr().contains("table 2: dropped") and run.stderr().count("dropped") == 1
  })
}

test "a piece is marked for inspection if its table's next report can't be read" with scenarios {
  with_tool(() => {
    write_jib_order(5000, ["foot"])
    run = start_run([:one])
    cut_first_piece([:one])
    send(:one, flaw("A", `{"along":100.5,"across":5,"length":1,"width":1}`))
    expect run.wait_for_exit(1s) == 0
    expect run.stdout() == """
      Ready for sewing:
        jib
          foot: piece 1, roll A, 0-2000 mm along, 0-900 mm across, inspect before sewing
      Incomplete: none
      Scrap, not to be sewn: none
      Cloth:
        A: 2000 mm used + 3000 mm left = 5000 mm
      Dropped tables:
        table 1: its report can't be read: "area.along": must be a whole number

      """
  })
}

test "however a table is dropped, the report says why, and marks what's in doubt" with scenarios {
  with_tool(() => {
    run = start_run([:one, :two], "order --patience 1m")
    _ = say(:one, ready)
    _ = say(:two, ready)
    _ = finish_piece(:two, 2)
    _ = say(:one, cut(1))
    ending = each(Ending.all.filter(way => way.is_a_drop))
    bring_about(ending, run)
    if ending is :silence { scenarios.wait(1m) }

    expect run.wait_for_exit(2s) == 0
    mark = if ending.is_a_bad_report { ", inspect before sewing" } else { "" }
    expect run.stdout().contains("foot: piece 1, roll A, 0-200 mm along, 0-100 mm across{mark}\n")
    expect run.stdout().contains("head: piece 2, roll A, 200-300 mm along, 0-90 mm across\n")
    why = run.stderr().cut_text("table 1: dropped: ").1 else panic("the log has no drop")
    expect run.stdout().ends_with("\nDropped tables:\n  table 1: {why}") and why.count("\n") == 1
  })
}

test "a finished section is marked, unless its table has been given another" with scenarios {
  with_tool(() => {
    run = start_run([:one])
    _ = say(:one, ready)

    // The run may or may not answer the `ready` before it reads the next line.
    simulate(only: [], () => {
      send(:one, cut(1) + "\n{ready}\nhello")
      expect run.wait_for_exit(2s) == 1
    })

    mark = if run.stderr().contains("section 2") { "" } else { ", inspect before sewing" }
    expect run.stdout().contains("foot: piece 1, roll A, 0-200 mm along, 0-100 mm across{mark}\n")
  })
}

test "a table that ruins three pieces in a row is dropped, even if it's the last" with scenarios {
  with_tool(() => {
    write_jib_order(10_000, ["foot"])
    run = start_run([:one])
    _ = say(:one, ready)
    for piece in 1..=2 {
      expect ruin_piece(:one, piece).contains("\"piece\":{piece + 1}")
    }

    expect ruin_piece(:one, 3) == ""
    expect run.wait_for_exit(1s) == 1
    expect run.stdout() == """
      Ready for sewing: none
      Incomplete:
        jib (the run stopped early)
          foot: missing
      Scrap, not to be sewn:
        piece 1 (jib/foot): a jam ruined it
        piece 2 (jib/foot): a jam ruined it
        piece 3 (jib/foot): a jam ruined it
      Cloth:
        A: 6000 mm used + 4000 mm left = 10000 mm
      Dropped tables:
        table 1: it ruined 3 pieces in a row

      """
  })
}

test "a table that cuts a piece after each two that it ruins is kept" with scenarios {
  with_tool(() => {
    write_jib_order(20_000, ["foot", "head"])
    run = start_run([:one])
    _ = say(:one, ready)
    for piece in 1..=6 {
      _ = if piece % 3 == 0 { finish_piece(:one, piece) } else { ruin_piece(:one, piece) }
    }

    expect run.wait_for_exit(1s) == 0 and not run.stdout().contains("inspect")
    expect run.stdout().ends_with("A: 12000 mm used + 8000 mm left = 20000 mm\n")
  })
}

test "a sound table finishes the sail once a broken one has ruined three pieces" with scenarios {
  with_tool(() => {
    write_jib_order(20_000, ["foot", "head"])
    run = start_run([:one, :two])
    _ = say(:one, ready)
    _ = say(:two, ready)
    for piece in 2..=4 { _ = ruin_piece(:two, piece) }
    expect finish_piece(:one, 1).contains(`"piece":5`)
    _ = finish_piece(:one, 5)
    expect run.wait_for_exit(1s) == 0 and not run.stdout().contains("inspect")
    expect run.stdout().ends_with("""
        A: 10000 mm used + 10000 mm left = 20000 mm
      Dropped tables:
        table 2: it ruined 3 pieces in a row

      """)
  })
}
