#!/usr/bin/env python3
# Holds a run up by not reading its log, and has a table report a flaw meanwhile. Whether the run
# then ends by itself or by Ctrl-C, the flawed piece mustn't be listed as good.
import json
import os
import signal
import socket
import subprocess
import time

program, port = os.environ["PROGRAM"], int(os.environ["PORT"])
panel = {"name": "foot", "length": 100, "width": 100, "thread": "length"}
with open("order", "w") as file:
    rolls = [{"name": "A", "length": 100, "width": 100}]
    json.dump({"rolls": rolls, "sails": [{"name": "jib", "panels": [panel]}]}, file)


def say(table, *reports):
    table.sendall("".join(json.dumps(report) + "\n" for report in reports).encode())
    time.sleep(0.5)


def fill(pipe):
    os.set_blocking(pipe, False)
    try:
        while True:
            os.write(pipe, b"\n")
    except BlockingIOError:
        os.set_blocking(pipe, True)


def play(listener, is_interrupted):
    log, log_input = os.pipe()
    command = [program, "run", "order", "--table", f"127.0.0.1:{port}"]
    run = subprocess.Popen(command, stdout=subprocess.PIPE, stderr=log_input, text=True)
    try:
        table, _ = listener.accept()
        table.settimeout(30)
        say(table, {"type": "ready"})
        assert b'"section"' in table.recv(1000)
        fill(log_input)
        say(table, {"type": "cut", "piece": 1}, *([] if is_interrupted else [{"type": "ready"}]))
        area = {"along": 5, "across": 5, "length": 1, "width": 1}
        say(table, {"type": "flaw", "roll": "A", "area": area})
        if is_interrupted:
            run.send_signal(signal.SIGINT)
        os.read(log, 1 << 20)
        report, _ = run.communicate(timeout=30)
    finally:
        run.kill()

    assert "piece 1 (jib/foot): it crosses a flaw" in report, report
    assert run.returncode == (-signal.SIGINT if is_interrupted else 1)


with socket.create_server(("127.0.0.1", port)) as listener:
    listener.settimeout(30)
    for is_interrupted in [False, True]:
        play(listener, is_interrupted)
