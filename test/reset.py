#!/usr/bin/env python3
# A table says its last words, and its connection is then reset. A simulated connection can't show
# this.
import signal
import socket
import struct
import time

from one_table import cut, flaw, lines, listen, start_run, take_section, write_order


# Returns the run's exit code and its report.
def reset_after(listener, last_words):
    with start_run(listener) as (run, table):
        take_section(table)
        run.send_signal(signal.SIGSTOP)
        time.sleep(0.2)
        table.sendall(last_words)
        time.sleep(0.5)
        table.setsockopt(socket.SOL_SOCKET, socket.SO_LINGER, struct.pack("ii", 1, 0))
        table.close()
        run.send_signal(signal.SIGCONT)
        report, _ = run.communicate(timeout=30)
    return run.returncode, report


write_order(roll_length=1000, panel_length=100, width=100)
with listen() as listener:
    # The first flaw calls for a skip, which can't be written, but the run still has to read the
    # last. The repeats are more than its inbox holds.
    code, report = reset_after(listener, lines(flaw(5, 0, 1), *[cut] * 2200, flaw(500, 0, 1)))
    assert code == 1 and "flaw at 400-401 mm along" in report, report

    # A line that's been begun marks the piece, unless it's a whole report.
    whole = lines(flaw(5, 0, 1)).strip()
    for size in [0, 1, whole.index(b'"across"'), len(whole) - 1, len(whole)]:
        code, report = reset_after(listener, lines(cut) + whole[:size])
        is_whole = size == len(whole)
        assert code == (1 if is_whole else 0), report
        assert ("it crosses a flaw" in report) == is_whole, report
        assert ("mm across, inspect before sewing\n" in report) == (0 < size < len(whole)), report
        assert "Dropped tables:\n  table 1: " in report, report
