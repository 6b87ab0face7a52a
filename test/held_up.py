#!/usr/bin/env python3
# Holds a run up, by not reading its log or by suspending it, and has a table report a flaw
# meanwhile. Whether the run then ends by itself or by Ctrl-C, the flawed piece mustn't be listed as
# good. It also replaces the saved file of a run that's held up, which that has to notice.
import json
import os
import signal
import socket
import subprocess
import time

program, port = os.environ["PROGRAM"], int(os.environ["PORT"])
panel = {"name": "foot", "length": 2000, "width": 900, "thread": "length"}
with open("order", "w") as file:
    rolls = [{"name": "A", "length": 5000, "width": 900}]
    json.dump({"rolls": rolls, "sails": [{"name": "jib", "panels": [panel]}]}, file)


def flaw(along, across, side):
    area = {"along": along, "across": across, "length": side, "width": side}
    return {"type": "flaw", "roll": "A", "area": area}


ready, cut = {"type": "ready"}, {"type": "cut", "piece": 1}
harmless, in_piece = flaw(4000, 0, 10), flaw(5, 5, 5)


class Run:
    def __init__(self, listener, *options):
        self.log, self.log_input = os.pipe()
        command = [program, "run", "order", "--table", f"127.0.0.1:{port}", *options]
        self.process = subprocess.Popen(command, stdout=subprocess.PIPE, stderr=self.log_input,
                                        text=True)
        self.table, _ = listener.accept()
        self.table.setsockopt(socket.IPPROTO_TCP, socket.TCP_NODELAY, 1)
        self.table.settimeout(30)

    def say(self, *reports, then_wait=0.5):
        self.table.sendall("".join(json.dumps(report) + "\n" for report in reports).encode())
        time.sleep(then_wait)

    def fill_log(self):
        os.set_blocking(self.log_input, False)
        try:
            while True:
                os.write(self.log_input, b"\n")
        except BlockingIOError:
            os.set_blocking(self.log_input, True)

    # On a busy machine, this script may be so late that the run has rightly hung up.
    def has_hung_up(self):
        self.table.setblocking(False)
        try:
            return self.table.recv(1, socket.MSG_PEEK) == b""
        except BlockingIOError:
            return False
        finally:
            self.table.settimeout(30)

    # Lets the run go on, cuts whatever it sends, and returns its log and its report.
    def finish(self):
        self.process.send_signal(signal.SIGCONT)
        os.close(self.log_input)
        log = os.read(self.log, 1 << 20)
        for message in map(json.loads, self.table.makefile()):
            if message["type"] == "section":
                piece = message["pieces"][0]["piece"]
                self.say({"type": "cut", "piece": piece}, ready, then_wait=0)
        report, _ = self.process.communicate(timeout=30)
        return (log + os.read(self.log, 1 << 20)).decode(), report


# Each of these holds the run up, and returns the exit code that it should end with.
def log_full_before_the_cut(run):
    run.fill_log()
    run.say(cut, ready)
    return 0


def log_full_and_then_ctrl_c(run):
    run.fill_log()
    run.say(cut)
    run.process.send_signal(signal.SIGINT)
    return -signal.SIGINT


def log_full_after_the_cut(run):
    run.say(cut)
    run.fill_log()
    run.say(ready, then_wait=0.005)
    run.say(harmless, then_wait=1)
    return 0


def ctrl_c_just_before_the_cut(run):
    run.fill_log()
    run.process.send_signal(signal.SIGINT)
    time.sleep(0.005)
    run.say(cut, ready, then_wait=0.005)
    run.say(harmless, then_wait=1)
    return -signal.SIGINT


def suspended_at_the_end(run):
    run.say(cut)
    run.say(ready, then_wait=0.006)
    run.process.send_signal(signal.SIGSTOP)
    run.say(harmless, then_wait=1)
    return 0


# Returns false if the run had hung up before it could be held up.
def play(listener, hold_up, flaw_count):
    run = Run(listener)
    try:
        run.say(ready)
        assert b'"section"' in run.table.recv(1000)
        try:
            exit_code = hold_up(run)
            if run.has_hung_up():
                return False
        except ConnectionError:
            return False
        run.say(in_piece, then_wait=2)
        log, report = run.finish()
    finally:
        run.process.kill()

    assert "piece 1 (jib/foot): it crosses a flaw" in report, (hold_up.__name__, report)
    assert log.count("flaw on roll A") == flaw_count, (hold_up.__name__, log.strip())
    assert run.process.returncode == exit_code, (hold_up.__name__, report)
    return True


# The log's next line is about a section that's to be sent, or is its last before the report.
def replace_file_during_log(listener, is_last_line):
    run = Run(listener, "--save", "saved")
    try:
        if is_last_line:
            run.say(ready)
            assert b'"section"' in run.table.recv(1000)
            run.say(cut)
        run.fill_log()
        run.say({"type": "nonsense"} if is_last_line else ready, then_wait=1)
        with open("saved", "w") as file:
            file.write("my edit")
        os.read(run.log, 1 << 20)
        assert run.table.recv(1000) == b""
        run.process.communicate(timeout=30)
    finally:
        run.process.kill()

    with open("saved") as file:
        assert run.process.returncode == 3 and file.read() == "my edit"
    os.remove("saved")


with socket.create_server(("127.0.0.1", port)) as listener:
    listener.settimeout(30)
    for hold_up in [log_full_before_the_cut, log_full_and_then_ctrl_c]:
        assert play(listener, hold_up, flaw_count=1)
    for hold_up in [log_full_after_the_cut, ctrl_c_just_before_the_cut, suspended_at_the_end]:
        assert any(play(listener, hold_up, flaw_count=2) for _ in range(10))
    for is_last_line in [False, True]:
        replace_file_during_log(listener, is_last_line)
