#!/usr/bin/env python3
# Runs the commands of README.md's first run, and checks that they print what it shows.
import os
import pathlib
import subprocess
import textwrap

project = pathlib.Path(__file__).resolve().parent.parent
readme = (project / "README.md").read_text()


def start(arguments):
    assert f"\n    tmp/main {arguments}" in readme, arguments
    words = arguments.replace("7001", os.environ["PORT"]).split()
    return subprocess.Popen([os.environ["PROGRAM"], *words], cwd=project, text=True,
                            stdout=subprocess.PIPE, stderr=subprocess.DEVNULL)


def check_output(arguments):
    process = start(arguments)
    try:
        output, _ = process.communicate(timeout=60)
    finally:
        process.kill()
    assert process.returncode == 0 and f"\n\n{textwrap.indent(output, '    ')}\n" in readme, output


check_output("plan examples/order.json")
table = start("table --listen 127.0.0.1:7001 --flaws examples/flaws.json")
try:
    check_output("run examples/order.json --table 127.0.0.1:7001")
finally:
    table.kill()
