#!/usr/bin/env python3
# A table says its last words, and its connection is then reset. A simulated connection can't show
# this.
import json
import os
import signal
import socket
import struct
import subprocess
import time

program, port = os.environ["PROGRAM"], int(os.environ["PORT"])
panel = {"name": "foot", "length": 100, "width": 100, "thread": "length"}
with open("order", "w") as file:
    rolls = [{"name": "A", "length": 1000, "width": 100}]
    json.dump({"rolls": rolls, "sails": [{"name": "jib", "panels": [panel]}]}, file)


def flaw(along):
    return {"type": "flaw", "roll": "A",
            "area": {"along": along, "across": 0, "length": 1, "width": 1}}


def lines(*reports):
    return "".join(json.dumps(report, separators=",:") + "\n" for report in reports).encode()


# Returns the run's exit code and its report.
def reset_after(listener, last_words):
    with open("log", "w") as log:
        command = [program, "run", "order", "--table", f"127.0.0.1:{port}"]
        run = subprocess.Popen(command, stdout=subprocess.PIPE, stderr=log, text=True)
    try:
        table, _ = listener.accept()
        table.settimeout(30)
        table.sendall(lines({"type": "ready"}))
        assert b'"section"' in table.recv(1000)

        run.send_signal(signal.SIGSTOP)
        time.sleep(0.2)
        table.sendall(last_words)
        time.sleep(0.5)
        table.setsockopt(socket.SOL_SOCKET, socket.SO_LINGER, struct.pack("ii", 1, 0))
        table.close()
        run.send_signal(signal.SIGCONT)
        report, _ = run.communicate(timeout=30)
    finally:
        run.kill()
    return run.returncode, report


cut = {"type": "cut", "piece": 1}
with socket.create_server(("127.0.0.1", port)) as listener:
    listener.settimeout(30)

    # The first flaw calls for a skip, which can't be written, but the run still has to read the
    # last. The repeats are more than its inbox holds.
    code, report = reset_after(listener, lines(flaw(5), *[cut] * 2200, flaw(500)))
    assert code == 1 and "flaw at 400-401 mm along" in report, report

    # A line that's been begun marks the piece, unless it's a whole report.
    whole = lines(flaw(5)).strip()
    for size in [0, 1, whole.index(b'"across"'), len(whole) - 1, len(whole)]:
        code, report = reset_after(listener, lines(cut) + whole[:size])
        is_whole = size == len(whole)
        assert code == (1 if is_whole else 0), report
        assert ("it crosses a flaw" in report) == is_whole, report
        assert ("mm across, inspect before sewing\n" in report) == (0 < size < len(whole)), report
        assert "Dropped tables:\n  table 1: " in report, report
