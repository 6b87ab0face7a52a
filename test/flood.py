#!/usr/bin/env python3
# A table repeats a report as fast as it can, from just after Ctrl-C. The run has to cut it off in
# time to print its report. A simulated table can't keep a connection full.
import signal
import time

from one_table import cut, lines, listen, start_run, take_section, write_order

write_order(roll_length=100, panel_length=100, width=100)
flood = lines(cut) * 3000
with listen() as listener, start_run(listener) as (run, table):
    take_section(table)
    table.sendall(lines(cut))
    run.send_signal(signal.SIGINT)
    give_up = time.monotonic() + 30
    try:
        while time.monotonic() < give_up:
            table.sendall(flood)
    except ConnectionError:
        pass
    report, _ = run.communicate(timeout=30)

assert run.returncode == -signal.SIGINT and "foot: piece 1" in report, report
