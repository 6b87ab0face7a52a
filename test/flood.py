#!/usr/bin/env python3
# A table repeats a report as fast as it can, from just after Ctrl-C. The run has to cut it off in
# time to print its report. A simulated table can't keep a connection full.
import json
import os
import signal
import socket
import subprocess
import time

program, port = os.environ["PROGRAM"], int(os.environ["PORT"])
panel = {"name": "foot", "length": 100, "width": 100, "thread": "length"}
with open("order", "w") as file:
    rolls = [{"name": "A", "length": 100, "width": 100}]
    json.dump({"rolls": rolls, "sails": [{"name": "jib", "panels": [panel]}]}, file)

cut = b'{"type":"cut","piece":1}\n'
with socket.create_server(("127.0.0.1", port)) as listener:
    listener.settimeout(30)
    command = [program, "run", "order", "--table", f"127.0.0.1:{port}"]
    run = subprocess.Popen(command, stdout=subprocess.PIPE, stderr=subprocess.DEVNULL, text=True)
    try:
        table, _ = listener.accept()
        table.settimeout(30)
        table.sendall(b'{"type":"ready"}\n')
        assert b'"section"' in table.recv(1000)
        table.sendall(cut)
        run.send_signal(signal.SIGINT)
        give_up = time.monotonic() + 30
        try:
            while time.monotonic() < give_up:
                table.sendall(cut * 3000)
        except ConnectionError:
            pass
        report, _ = run.communicate(timeout=30)
    finally:
        run.kill()

assert run.returncode == -signal.SIGINT and "foot: piece 1" in report, report
