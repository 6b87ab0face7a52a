#!/usr/bin/env python3
# Holds a run up, by not reading its log or by suspending it, and has a table report a flaw
# meanwhile. Whether the run then ends by itself or by Ctrl-C, the flawed piece mustn't be listed as
# good. It also replaces the saved file of a run that's held up, which that has to notice.
import contextlib
import json
import os
import signal
import socket
import time

from one_table import cut, flaw, lines, listen, ready, start_run, take_section, write_order

harmless, in_piece = flaw(4000, 0, 10), flaw(5, 5, 5)


# Starts a run whose log is a pipe that nothing reads yet.
@contextlib.contextmanager
def piped_run(listener, *options):
    log, log_input = os.pipe()
    with start_run(listener, *options, log=log_input) as (process, table):
        table.setsockopt(socket.IPPROTO_TCP, socket.TCP_NODELAY, 1)
        yield Run(process, table, log, log_input)


class Run:
    def __init__(self, process, table, log, log_input):
        self.process, self.table, self.log, self.log_input = process, table, log, log_input

    def say(self, *reports, then_wait=0.5):
        self.table.sendall(lines(*reports))
        time.sleep(then_wait)

    def fill_log(self):
        os.set_blocking(self.log_input, False)
        try:
            while True:
                os.write(self.log_input, b"\n")
        except BlockingIOError:
            os.set_blocking(self.log_input, True)

    # On a busy machine, this script may be so late that the run has rightly hung up.
    def has_hung_up(self):
        self.table.setblocking(False)
        try:
            return self.table.recv(1, socket.MSG_PEEK) == b""
        except BlockingIOError:
            return False
        finally:
            self.table.settimeout(30)

    # Lets the run go on, cuts whatever it sends, and returns its log and its report.
    def finish(self):
        self.process.send_signal(signal.SIGCONT)
        os.close(self.log_input)
        log = os.read(self.log, 1 << 20)
        for message in map(json.loads, self.table.makefile()):
            if message["type"] == "section":
                piece = message["pieces"][0]["piece"]
                self.say({"type": "cut", "piece": piece}, ready, then_wait=0)
        report, _ = self.process.communicate(timeout=30)
        return (log + os.read(self.log, 1 << 20)).decode(), report


# Each of these holds the run up, and returns the exit code that it should end with.
def log_full_before_the_cut(run):
    run.fill_log()
    run.say(cut, ready)
    return 0


def log_full_and_then_ctrl_c(run):
    run.fill_log()
    run.say(cut)
    run.process.send_signal(signal.SIGINT)
    return -signal.SIGINT


def log_full_after_the_cut(run):
    run.say(cut)
    run.fill_log()
    run.say(ready, then_wait=0.005)
    run.say(harmless, then_wait=1)
    return 0


def ctrl_c_just_before_the_cut(run):
    run.fill_log()
    run.process.send_signal(signal.SIGINT)
    time.sleep(0.005)
    run.say(cut, ready, then_wait=0.005)
    run.say(harmless, then_wait=1)
    return -signal.SIGINT


def suspended_at_the_end(run):
    run.say(cut)
    run.say(ready, then_wait=0.006)
    run.process.send_signal(signal.SIGSTOP)
    run.say(harmless, then_wait=1)
    return 0


# Returns false if the run had hung up before it could be held up.
def play(listener, hold_up, flaw_count):
    with piped_run(listener) as run:
        take_section(run.table)
        try:
            exit_code = hold_up(run)
            if run.has_hung_up():
                return False
        except ConnectionError:
            return False
        run.say(in_piece, then_wait=2)
        log, report = run.finish()

    assert "piece 1 (jib/foot): it crosses a flaw" in report, (hold_up.__name__, report)
    assert log.count("flaw on roll A") == flaw_count, (hold_up.__name__, log.strip())
    assert run.process.returncode == exit_code, (hold_up.__name__, report)
    return True


# The log's next line is about a section that's to be sent, or is its last before the report.
def replace_file_during_log(listener, is_last_line):
    with piped_run(listener, "--save", "saved") as run:
        if is_last_line:
            take_section(run.table)
            run.say(cut)
        run.fill_log()
        run.say({"type": "nonsense"} if is_last_line else ready, then_wait=1)
        with open("saved", "w") as file:
            file.write("my edit")
        os.read(run.log, 1 << 20)
        assert run.table.recv(1000) == b""
        run.process.communicate(timeout=30)

    with open("saved") as file:
        assert run.process.returncode == 3 and file.read() == "my edit"
    os.remove("saved")


write_order(roll_length=5000, panel_length=2000, width=900)
with listen() as listener:
    for hold_up in [log_full_before_the_cut, log_full_and_then_ctrl_c]:
        assert play(listener, hold_up, flaw_count=1)
    for hold_up in [log_full_after_the_cut, ctrl_c_just_before_the_cut, suspended_at_the_end]:
        assert any(play(listener, hold_up, flaw_count=2) for _ in range(10))
    for is_last_line in [False, True]:
        replace_file_during_log(listener, is_last_line)
