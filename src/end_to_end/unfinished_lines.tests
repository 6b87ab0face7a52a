// What becomes of a table's line that has no line ending.
import sim
import server/scenarios
import ../main { with_tool }
import ../orders { PieceState }
import ./order_text { write_jib_order }
import ./saved_file { saved_progress }
import ./tables {
  Ending, bring_about, cut, cut_first_piece, finish_piece, flaw_in_foot, hang_up, ready, receive,
  say, send, send_bytes, start_run,
}

test "a table's last report needs no line ending, but it has to be whole" with scenarios {
  with_tool(() => {
    run = start_run([:one, :two])
    cut_first_piece([:one, :two])
    (last_line, why) = each(
      (flaw_in_foot[..], "it hung up"),
      (flaw_in_foot.trim_suffix("}"), "its report can't be read"),
    )
    send_bytes(:one, last_line)
    hang_up(:one)
    scenarios.wait(1s)
    expect run.stderr().contains("scrapped piece 1") == (last_line == flaw_in_foot)
    expect run.stderr().contains("table 1: dropped: {why}")
  })
}

test "half a flaw report marks the piece once the table's patience runs out" with scenarios {
  with_tool(() => {
    write_jib_order(5000, ["foot"])
    run = start_run([:one], "order --patience 5s --save saved")
    cut_first_piece([:one])
    send_bytes(:one, `{"type":"flaw","roll":"A","area":{"along":5,`)
    expect run.wait_for_exit(6s) == 0 and saved_progress() == (2000, 1, [:inspect])
    expect run.stdout() == """
      Ready for sewing:
        jib
          foot: piece 1, roll A, 0-2000 mm along, 0-900 mm across, inspect before sewing
      Incomplete: none
      Scrap, not to be sewn: none
      Cloth:
        A: 2000 mm used + 3000 mm left = 5000 mm
      Dropped tables:
        table 1: its report can't be read: must be JSON, but ends too soon

      """
  })
}

// The table cuts the only piece, and then sends this much of a flaw in it, with no line ending.
fn check_last_words(ending: Ending, size: Size) {
  write_jib_order(2000, ["foot"])
  run = start_run([:one], "order --patience 5s --save saved")
  cut_first_piece([:one])
  before = if ending is :work_is_done { "{ready}\n" } else { "" }
  send_bytes(:one, before + flaw_in_foot[..size])
  scenarios.wait(1s)
  if ending is not :work_is_done { bring_about(ending, run) }

  state: PieceState = if size == 0 {
    :cut
  } else if size < flaw_in_foot.size {
    :inspect
  } else {
    :scrap
  }

  expect run.wait_for_exit(5s)
    == if ending is :ctrl_c { 130 } else if state is :scrap { 1 } else { 0 }
  expect saved_progress() == (2000, 1, [state])
  expect run.stdout().contains("inspect before sewing") == (state is :inspect)
  expect run.stdout().contains("piece 1 (jib/foot): it crosses a flaw") == (state is :scrap)
  expect run.stdout().contains("Dropped tables:\n  table 1: ")
    == (state is :inspect or ending.is_a_drop)
}

test "wherever and however a line is cut off, it counts if it's whole and else marks the piece"
    with scenarios {
  with_tool(() => {
    ending: Ending = each(:hang_up, :silence, :work_is_done, :ctrl_c)
    check_last_words(ending, each(0..=flaw_in_foot.size))
  })
}

test "a cut that lacks its line ending counts, though its table is dropped for silence"
    with scenarios {
  with_tool(() => {
    write_jib_order(5000, ["foot"])
    run = start_run([:one], "order --save saved --patience 1m")
    _ = say(:one, ready)
    send_bytes(:one, cut(1))
    expect run.wait_for_exit(61s) == 0 and saved_progress() == (2000, 1, [:cut])
    expect run.stdout().ends_with("table 1: it said nothing for 60s\n")
  })
}

test "a flaw that lacks its line ending at a run's very end counts once, and brings a recut"
    with scenarios {
  with_tool(() => {
    sim.set_max_delay(0ms)
    write_jib_order(5000, ["foot"])
    run = start_run([:one])
    cut_first_piece([:one])
    (rest, is_bad) = each(("\n", false), (" \r\n", false), ("{ready}\n", true))
    expect scenarios.write_bytes("one", "{ready}\n{flaw_in_foot}", 1s).body.contains(`"section":2`)
    send_bytes(:one, rest + cut(2) + "\n{ready}\n")
    expect run.wait_for_exit(1s) == if is_bad { 1 } else { 0 }
    expect run.stderr().count("flaw on roll A") == 1
    expect run.stdout().contains("can't be read") == is_bad
  })
}

test "half a line isn't held against a table if the run goes on after all" with scenarios {
  with_tool(() => {
    sim.set_max_delay(0ms)
    run = start_run([:one, :two])
    cut_first_piece([:one, :two])
    _ = finish_piece(:two, 2)
    send_bytes(:two, flaw_in_foot[..5])
    send(:one, ready)
    scenarios.wait(5ms)
    send(:one, flaw_in_foot)
    expect receive(:two).contains(`"piece":3`)
    send(:two, flaw_in_foot[5..])
    _ = finish_piece(:two, 3)
    expect run.wait_for_exit(1s) == 0 and not run.stderr().contains("dropped")
  })
}
