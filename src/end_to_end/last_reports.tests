// Every report counts if it reaches the run before that hangs up.
import sim
import server/scenarios { write_file }
import ../main { with_tool }
import ./order_text { area, small_order, write_jib_order }
import ./saved_file { saved_progress }
import ./tables {
  Ending, Table, bring_about, cut, cut_first_piece, finish_piece, flaw, flaw_in_foot, hang_up,
  ready, receive, say, send, start_run,
}

test "a flaw that comes just behind the last report is still acted on" with scenarios {
  with_tool(() => {
    run = start_run([:one, :two])
    cut_first_piece([:one, :two])
    _ = finish_piece(:two, 2)
    send(:one, "{ready}\n{flaw_in_foot}")
    expect receive(:two).contains(`"piece":3,"sail":"jib","panel":"foot"`)
    _ = finish_piece(:two, 3)
    expect run.wait_for_exit(1s) == 0 and run.stdout().contains("foot: piece 3")
  })
}

test "a flaw counts, however the table that reports it ends" with scenarios {
  with_tool(() => {
    run = start_run([:one, :two])
    cut_first_piece([:one, :two])
    lines: Text = each(
      flaw_in_foot,
      "{flaw_in_foot}\nhello",
      "{cut(Int.max_value())}\n{flaw_in_foot}",
      "{cut(1)}\n".repeat(1500) + flaw_in_foot,  // That's more than the run's inbox holds.
    )
    send(:one, lines)
    hang_up(:one)
    scenarios.wait(1s)
    expect finish_piece(:two, 2).contains(`"piece":3,"sail":"jib","panel":"foot"`)
    _ = finish_piece(:two, 3)
    expect run.wait_for_exit(1s) == 0 and run.stderr().count("dropped") == 1
    expect run.stdout().contains("piece 1 (jib/foot): it crosses a flaw")
  })
}

test "a flaw isn't lost because the run's last report filled its inbox" with scenarios {
  with_tool(() => {
    run = start_run([:one, :two])
    cut_first_piece([:one, :two])
    _ = finish_piece(:two, 2)
    repeats = "{cut(1)}\n".repeat(1023)
    send(:one, "{repeats}{ready}\n{flaw_in_foot}")
    expect receive(:two).contains(`"piece":3`)
    _ = finish_piece(:two, 3)
    expect run.wait_for_exit(1s) == 0 and run.stdout().contains("foot: piece 3")
  })
}

type Backlog = Int where 0 <= it <= 2500

// Everything is sent while the run is suspended, so it has all arrived when the run could end.
fn check_all_is_heard(ending: Ending, backlog: Backlog, finder: Table) {
  // This leaves no room for a recut.
  write_file("order", small_order(300))
  run = start_run([:one, :two])
  cut_first_piece([:one, :two])
  scenarios.main_host().pause(10s)
  repeats = "{cut(1)}\n".repeat(backlog)
  _ = finish_piece(:two, 2)
  _ = say(:one, "{repeats}{ready}")
  _ = say(finder, flaw_in_foot)
  if ending is :ctrl_c { run.signal(:int) }

  expect run.wait_for_exit(20s) == if ending is :ctrl_c { 130 } else { 1 }
  expect run.stderr().count("cut piece") == backlog + 2
  expect run.stdout().contains("head: piece 2")
  expect run.stdout().contains("piece 1 (jib/foot): it crosses a flaw")
}

test "however a run ends, it hears every report that has reached it" (backlog: Backlog)
    with scenarios {
  with_tool(() => check_all_is_heard(each(:work_is_done, :ctrl_c), backlog, each(Table.all)))
}

test "a run that's ending hears every report, even if they about fill its inbox" with scenarios {
  with_tool(
    () => check_all_is_heard(each(:work_is_done, :ctrl_c), each(1019..=1025), each(Table.all))
  )
}

test "a table that never pauses can't keep a run from ending" with scenarios {
  with_tool(() => {
    run = start_run([:one, :two])
    cut_first_piece([:one, :two])
    _ = finish_piece(:two, 2)
    bring_about(each(:work_is_done, :ctrl_c), run)
    began = Clock.monotonic()
    while run.exit_code() is none {
      expect Clock.monotonic() - began < 3s
      send(:two, ready)
      scenarios.wait(5ms)
    }

    expect run.stdout().contains("Incomplete: none") and Clock.monotonic() - began >= 1s
  })
}

test "a flaw that comes while the run is suspended at its very end is acted on" with scenarios {
  with_tool(() => {
    sim.set_max_delay(0ms)
    write_jib_order(5000, ["foot"])
    run = start_run([:one])
    cut_first_piece([:one])
    send(:one, ready)
    scenarios.wait(6ms)
    scenarios.main_host().pause(3s)
    scenarios.wait(1s)
    send(:one, flaw_in_foot)
    scenarios.wait(2s)
    expect receive(:one).contains(`"section":2`)
    _ = finish_piece(:one, 2)
    expect run.wait_for_exit(1s) == 0
    expect run.stdout().contains("piece 1 (jib/foot): it crosses a flaw")
  })
}

// A slow save holds up every task, as a log that nobody reads does.
type HoldUp = suspension | slow_save

type Milliseconds = Int where 0 <= it <= 45

// The hold-up begins `delay` after the run has cause to hang up. Returns whether it had yet to.
fn check_flaw_counts_until_hang_up(ending: Ending, hold_up: HoldUp, delay: Milliseconds) -> Bool {
  sim.set_max_delay(0ms)
  write_file("order", small_order(310))
  run = start_run([:one, :two], "order --patience 10s --save saved")
  _ = say(:one, ready)
  _ = say(:two, ready)
  _ = finish_piece(:two, 2)
  send(:one, cut(1))
  scenarios.wait(if ending is :silence { 9990ms } else { 1s })
  if hold_up is :slow_save { scenarios.set_disk_fault(:slow(1s), optional: true) }
  bring_about(ending, run)

  scenarios.wait(Duration.from_ms(delay))
  match hold_up {
    :suspension => scenarios.main_host().pause(2s)
    :slow_save => send(:two, flaw("A", area(305, 5, 1, 1)))
  }

  scenarios.wait(500ms)
  is_in_time = not scenarios.write_bytes("one", "{flaw_in_foot}\n", 100ms).is_closed()
  exit_code = run.wait_for_exit(20s)
  expect exit_code == if ending is :ctrl_c { 130 } else if is_in_time { 1 } else { 0 }
  expect run.stdout().contains("piece 1 (jib/foot): it crosses a flaw") == is_in_time
  expect (saved_progress().2[0] is :scrap) == is_in_time
  is_in_time
}

test "a flaw counts if it comes before the run hangs up, whenever the run is held up" (
  hold_up: HoldUp,
  delay: Milliseconds,
) with scenarios {
  with_tool(() => {
    ending: Ending = each(:work_is_done, :ctrl_c, :wrong_piece, :silence)
    _ = check_flaw_counts_until_hang_up(ending, hold_up, delay)
  })
}

test "a run that's held up before it can hang up still hears the flaw" with scenarios {
  with_tool(() => {
    (ending, hold_up, delay): (Ending, HoldUp, Milliseconds) = each(
      (:work_is_done, :suspension, 6),
      (:work_is_done, :slow_save, 6),
      (:ctrl_c, :suspension, 6),
      (:ctrl_c, :slow_save, 6),
      (:wrong_piece, :slow_save, 6),
      (:silence, :suspension, 6),
      (:silence, :slow_save, 6),
    )
    expect check_flaw_counts_until_hang_up(ending, hold_up, delay)
  })
}
