// Keeping the saved file true, whatever happens to the disk, the file or the run.
import sim
import server/scenarios { CommandResult, run_command, write_file }
import ../main { with_tool }
import ../protocol
import ./order_text { area, small_order, write_jib_order }
import ./saved_file { saved_order, saved_progress }
import ./tables {
  Ending, Table, cut, cut_first_piece, finish_piece, flaw, ready, receive, ruin, say, send,
  start_run,
}

const cannot_save = "sailcut: the run can't be saved, so it's stopping: "

test "--save refuses a file that's neither new nor the order, and leaves it alone" with scenarios {
  with_tool(() => {
    write_jib_order(5000, ["foot"])
    write_file("saved", "another run\n")
    expect run_command("run order --table 127.0.0.1:7001 --save saved") == CommandResult {
      exit_code: 2,
      stderr: "sailcut: saved exists, and --save needs a new file or the order itself\n",
    }

    expect scenarios.read_file("saved") == "another run\n"
  })
}

test "if the first save fails, no table is called" with scenarios {
  with_tool(() => {
    file = each("saved", "order")
    scenarios.set_disk_fault(each(:full, :error))
    result = run_command("run order --save {file} --table 127.0.0.1:7001")
    expect result.exit_code == 2 and result.stdout == "" and result.stderr.count("\n") == 1
    expect result.stderr.starts_with("sailcut: the run can't be saved: ")
    expect scenarios.read_file("order") == small_order() and scenarios.read_file("saved") is none
  })
}

test "if a later save fails, no more is sent, and the log and report are finished" with scenarios {
  with_tool(() => {
    write_jib_order(10_000, ["foot", "head"])
    run = start_run([:one], "order --save saved")
    _ = say(:one, ready)
    scenarios.set_disk_fault(each(:full, :error))
    expect finish_piece(:one, 1) == "" and run.wait_for_exit(1s) == 3
    expect run.stderr().count("sailcut: the run can't be saved, so it's stopping: ") == 1
    expect run.stderr().contains("table 1: cut piece 1")
    expect run.stdout().contains("Incomplete:\n  jib (the run stopped early)\n    foot: piece 1,")
    expect saved_progress() == (2000, 1, [:out])
  })
}

test "a section that can't be saved isn't sent, but the report counts its cloth" with scenarios {
  with_tool(() => {
    write_jib_order(10_000, ["foot", "head"])
    run = start_run([:one], "order --save saved")
    cut_first_piece([:one])
    scenarios.set_disk_fault(:full)
    expect say(:one, ready) == "" and run.wait_for_exit(1s) == 3
    expect run.stdout().contains("A: 4000 mm used") and saved_progress() == (2000, 1, [:cut])
  })
}

test "if the last save fails after Ctrl-C, the exit code still says so" with scenarios {
  with_tool(() => {
    run = start_run([:one], "order --save saved")
    _ = say(:one, ready)
    scenarios.set_disk_fault(:full)
    run.signal(:int)
    expect run.wait_for_exit(1s) == 3 and run.stdout().contains("A: 200 mm used")
  })
}

test "nothing is sent, logged or reported while its save is held up" with scenarios {
  with_tool(() => {
    write_jib_order(10_000, ["foot"])
    run = start_run([:one], "order --save saved")
    scenarios.wait(1s)
    scenarios.set_disk_fault(:slow(2s))
    expect say(:one, ready) == "" and run.stderr() == ""
    scenarios.wait(10s)
    expect receive(:one).contains(`"section":1`)

    _ = finish_piece(:one, 1)
    expect not run.stderr().contains("cut piece") and run.stdout() == ""
    expect run.wait_for_exit(10s) == 0 and saved_progress() == (2000, 1, [:cut])
  })
}

test "Ctrl-C during a save holds its section back, and later reports are saved" with scenarios {
  with_tool(() => {
    write_jib_order(10_000, ["foot", "head"])
    run = start_run([:one], "order --save saved")
    cut_first_piece([:one])
    scenarios.set_disk_fault(:slow(1s))
    send(:one, ready)
    scenarios.wait(500ms)
    run.signal(:int)
    send(:one, "hello")

    expect run.wait_for_exit(9s) == 130 and receive(:one) == ""
    expect run.stderr().contains("table 1: section 2 wasn't sent")
    expect saved_progress() == (4000, 2, [:inspect, :scrap])
  })
}

test "whatever fails, the file has all that a table was sent and the log shows" with scenarios {
  with_tool(() => {
    write_jib_order(10_000, ["foot", "head"])
    found = flaw("A", area(2500, 0, 100, 900))
    run = start_run([:one], "order --save saved --patience 1m")
    scenarios.wait(1s)
    has_errors = each(false, true)
    except: List<sim.FaultKind> = if has_errors { [] } else { [:error] }
    sent = simulate(except: except, () => {
      say(:one, ready)
        + finish_piece(:one, 1)
        + say(:one, "{found}\n{ready}")
        + say(:one, cut(3))
        + say(:one, "hello")
    })

    run.signal(:kill)
    scenarios.power_loss()
    (log, (used, sections, states)) = (run.stderr(), saved_progress())

    // A connection may break partway through a line, which then tells the table nothing.
    for line in sent.lines().first_items(sent.count("\n")) {
      :section(section) = protocol.Instruction.parse(line) else continue
      expect section.to <= used and section.section <= sections
    }

    expect run_command("plan saved").exit_code == 0

    // An error may fail a save and also lose the line that says so. Only the exit code rules it
    // out.
    if has_errors and run.exit_code() is not some(0 | 1) { return }

    for piece in 1..=3 {
      if log.contains("cut piece {piece} ") { expect states[piece - 1] is :cut | :inspect }
    }

    if log.contains("flaw on roll A") { expect saved_order().rolls[0].flaws.size == 1 }
    if log.contains("cut piece 3") and log.contains("can't be read") {
      expect states[2] is :inspect
    }
  })
}

test "two runs on one file never send the same cloth" with scenarios {
  with_tool(() => {
    write_file("saved", small_order())
    first = start_run([:one], "saved --save saved")
    expect receive(:one) == ""
    second = start_run([:two], "saved --save saved")
    expect receive(:two) == ""
    sent = simulate(only: [], () => {
      for table in Table.all { send(table, ready) }
      scenarios.wait(10s)
      receive(:one) + receive(:two)
    })

    expect sent.count(`"section":1`) == 1 and saved_progress() == (200, 1, [:out])
    expect [first, second].count(run => run.exit_code() == 3) == 1
  })
}

test "a file that's edited during a run is left alone, and one that's removed comes back"
    with scenarios {
  with_tool(() => {
    run = start_run([:one], "order --save saved")
    _ = say(:one, ready)
    scenarios.remove_file("saved")
    _ = finish_piece(:one, 1)
    expect saved_progress() == (300, 2, [:cut, :out])

    write_file("saved", "my edit")
    _ = finish_piece(:one, 2)
    expect run.wait_for_exit(1s) == 3 and scenarios.read_file("saved") == "my edit"
  })
}

test "a file that's replaced after the last cut is left alone, and the run exits with 3"
    with scenarios {
  with_tool(() => {
    write_jib_order(5000, ["foot"])
    run = start_run([:one], "order --save order")
    cut_first_piece([:one])
    write_jib_order(5000, ["foot"])
    original = scenarios.read_file("order")
    send(:one, ready)
    expect run.wait_for_exit(1s) == 3 and scenarios.read_file("order") == original
    expect run.stderr().contains(cannot_save) and run.stdout().contains("foot: piece 1")
  })
}

test "a file that's replaced after a jam makes Ctrl-C exit with 3" with scenarios {
  with_tool(() => {
    write_jib_order(5000, ["foot"])
    run = start_run([:one], "order --save order")
    cut_first_piece([:one])
    _ = say(:one, ruin(1))
    write_jib_order(5000, ["foot"])
    run.signal(:int)
    expect run.wait_for_exit(1s) == 3 and run.stderr().contains(cannot_save)
  })
}

test "a file that's removed after the last cut is written again" with scenarios {
  with_tool(() => {
    write_jib_order(5000, ["foot"])
    run = start_run([:one], "order --save saved")
    cut_first_piece([:one])
    scenarios.remove_file("saved")
    send(:one, ready)
    expect run.wait_for_exit(1s) == 0 and saved_progress() == (2000, 1, [:cut])
  })
}

// What a table or the owner does next. `work` is whatever a sound table would.
type Turn = work | jam | ruin | remove_file | replace_file

// Whatever is done to the file and whenever, it has to have each section by the time that's sent,
// and all that the report shows. If it has been replaced, neither may go as usual.
fn check_file_is_never_stale(turns: [Turn], ending: Ending) {
  write_jib_order(100_000, ["foot", "head"])
  original = scenarios.read_file("order") else panic("it was just written")
  run = start_run([:one], "order --save saved")
  var held: Int? = none, last_end = 0, is_replaced = false
  scenarios.wait(1s)
  for turn in turns + List.filled(if ending is :work_is_done { 6 } else { 0 }, Turn.work) {
    if run.exit_code() is not none { break }
    report = match turn {
      :work => if held.take() is some(piece) { cut(piece) } else { ready }
      :jam => if held.take() is not none { `{"type":"jam"}` } else { continue }
      :ruin => ruin(held.take() else continue)
      :remove_file | :replace_file => {
        is_replaced = turn is :replace_file
        write_file("saved", original)
        if not is_replaced { scenarios.remove_file("saved") }
        continue
      }
    }

    for line in say(:one, report).lines() {
      :section(section) = protocol.Instruction.parse(line) else continue
      held = section.pieces[0].piece
      last_end = section.to
      expect not is_replaced and saved_progress().0 == last_end
    }

    // A run that has hung up may have had its last look at the file, and be about to exit.
    scenarios.wait(100ms)
  }

  if run.exit_code() is none and ending is :ctrl_c { run.signal(:int) }
  expect (run.wait_for_exit(1s) == 3) == is_replaced
  if is_replaced {
    expect run.stderr().count(cannot_save) == 1 and scenarios.read_file("saved") == original
  } else {
    (used, _, states) = saved_progress()
    expect used == last_end and run.stdout().contains("A: {used} mm used")
    expect states.count(state => state is :cut) == run.stdout().count(", roll A, ")
  }
}

test "no section is sent and no run ends well while its file is stale" (turns: List<Turn>)
    with scenarios {
  with_tool(() => check_file_is_never_stale(turns, each(:work_is_done, :ctrl_c)))
}

test "a section that a jam gave back isn't sent while the file is stale" with scenarios {
  with_tool(() => {
    turns: List<Turn> = [:work, :jam, each(:remove_file, :replace_file), :work]
    check_file_is_never_stale(turns, each(:work_is_done, :ctrl_c))
  })
}
