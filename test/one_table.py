# Helps a script to play the only table of a run, on a real socket. The order has one panel.
import contextlib
import json
import os
import socket
import subprocess

program, port = os.environ["PROGRAM"], int(os.environ["PORT"])
ready, cut = {"type": "ready"}, {"type": "cut", "piece": 1}


def flaw(along, across, side):
    area = {"along": along, "across": across, "length": side, "width": side}
    return {"type": "flaw", "roll": "A", "area": area}


def lines(*reports):
    return "".join(json.dumps(report, separators=",:") + "\n" for report in reports).encode()


# The panel is the jib's foot, and takes the whole width of roll A.
def write_order(roll_length, panel_length, width):
    rolls = [{"name": "A", "length": roll_length, "width": width}]
    panel = {"name": "foot", "length": panel_length, "width": width, "thread": "length"}
    with open("order", "w") as file:
        json.dump({"rolls": rolls, "sails": [{"name": "jib", "panels": [panel]}]}, file)


def listen():
    listener = socket.create_server(("127.0.0.1", port))
    listener.settimeout(30)
    return listener


# Gives the run's process and the table's socket, and kills the run afterward if it's still going.
@contextlib.contextmanager
def start_run(listener, *options, log=subprocess.DEVNULL):
    command = [program, "run", "order", "--table", f"127.0.0.1:{port}", *options]
    run = subprocess.Popen(command, stdout=subprocess.PIPE, stderr=log, text=True)
    try:
        table, _ = listener.accept()
        with table:
            table.settimeout(30)
            yield run, table
    finally:
        run.kill()


def take_section(table):
    table.sendall(lines(ready))
    assert b'"section"' in table.recv(1000)
