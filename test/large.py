#!/usr/bin/env python3
# Cuts a large order on four stand-in tables, with too little cloth for all of it, and checks the
# printed report against the rules. Then it does so again, in a saved run that's killed partway and
# goes on, and once more with two cloths. An argument sets the number of sails.
import contextlib
import json
import os
import random
import re
import subprocess
import sys

program, first_port = os.environ["PROGRAM"], int(os.environ["PORT"])
sail_count = int(sys.argv[1]) if len(sys.argv) > 1 else 100
rng = random.Random(1)


def make_panel(number):
    along, across = rng.randint(300, 4000), rng.randint(100, 900)
    if rng.random() < 0.5:
        return {"name": f"p{number}", "length": along, "width": across, "thread": "length"}
    return {"name": f"p{number}", "length": across, "width": along, "thread": "width"}


def make_flaw(roll):
    area = {"along": rng.randrange(roll["length"]), "across": rng.randrange(roll["width"]),
            "length": rng.randint(1, 200), "width": rng.randint(1, 200)}
    return {"roll": roll["name"], "area": area}


rolls = [{"name": f"r{n}", "length": 100_000, "width": rng.choice([910, 1400])}
         for n in range(sail_count // 5)]
sails = [{"name": f"s{n}", "panels": [make_panel(p) for p in range(20)],
          "pairs": [["p0", "p1"], ["p2", "p3"]]} for n in range(sail_count)]
flaws = [make_flaw(roll) for roll in rolls for _ in range(8)]


def write(name, contents):
    with open(name, "w") as file:
        json.dump(contents, file)


write("order", {"rolls": rolls, "sails": sails})
write("flaws", flaws)


@contextlib.contextmanager
def stand_ins():
    tables, addresses = [], []
    try:
        for port in range(first_port, first_port + 4):
            address = f"127.0.0.1:{port}"
            habits = ["--flaws", "flaws", "--jam-every", "50", "--pace", "1ms"]
            tables.append(subprocess.Popen([program, "table", "--listen", address, *habits]))
            addresses += ["--table", address]
        yield tables, addresses
    finally:
        for table in tables:
            table.kill()
            table.wait()


def cut(*arguments):
    with stand_ins() as (tables, addresses):
        command = [program, "run", *arguments, *addresses]
        run = subprocess.run(command, capture_output=True, text=True, timeout=300)
        assert [table.wait(10) for table in tables] == [0] * 4
    return run


# Returns the log of a saved run that's killed once it has cut a quarter of the panels.
def cut_until_killed():
    with stand_ins() as (_, addresses):
        command = [program, "run", "order", "--save", "saved", *addresses]
        run = subprocess.Popen(command, stderr=subprocess.PIPE, text=True)
        log = ""
        try:
            while log.count("cut piece") < 5 * sail_count:
                line = run.stderr.readline()
                assert line, log[-1000:]
                log += line
        finally:
            run.kill()
        return log + run.stderr.read()


def check_report(run):
    assert run.returncode == 1 and "dropped" not in run.stderr, run.stderr[-1000:]
    ready, rest = run.stdout.split("Incomplete:\n")
    incomplete, rest = rest.split("Scrap, not to be sewn:\n")
    assert "missing" not in ready and "stopped early" not in incomplete
    assert len(re.findall(r"^  s\d+$", ready, re.M)) > sail_count // 2

    # Each piece is a roll and then its bounds, along and across.
    pieces = {}
    for line in (ready + incomplete).splitlines():
        if match := re.match(r"  (s\d+)", line):
            sail = match[1]
        elif match := re.fullmatch(r"    (\w+): piece \d+, roll (\w+), (\d+)-(\d+) mm along, "
                                   r"(\d+)-(\d+) mm across", line):
            pieces[sail, match[1]] = (match[2], *map(int, match.groups()[2:]))
    assert len(pieces) + incomplete.count("missing") == 20 * sail_count

    cloths = {roll["name"]: roll.get("cloth") for roll in rolls}
    for sail in sails:
        for panel in sail["panels"]:
            if piece := pieces.get((sail["name"], panel["name"])):
                assert cloths[piece[0]] == panel.get("cloth")
                sides = (piece[2] - piece[1], piece[4] - piece[3])
                assert sides[0] == panel[panel["thread"]]
                assert sorted(sides) == sorted([panel["length"], panel["width"]])
        for pair in sail["pairs"]:
            halves = [pieces[sail["name"], p] for p in pair if (sail["name"], p) in pieces]
            assert len({half[0] for half in halves}) <= 1

    for roll in rolls:
        title = roll["name"] + (f" ({roll['cloth']})" if "cloth" in roll else "")
        lengths = re.search(rf" {re.escape(title)}: (\d+) mm used \+ (\d+) mm", rest)
        used, left = map(int, lengths.groups())
        assert used + left == roll["length"]
        areas = [flaw["area"] for flaw in flaws if flaw["roll"] == roll["name"]]
        taken = [(a["along"], a["along"] + a["length"], a["across"], a["across"] + a["width"])
                 for a in areas]
        for _, start, end, near, far in (p for p in pieces.values() if p[0] == roll["name"]):
            assert end <= used and far <= roll["width"]
            assert not any(start < t[1] and t[0] < end and near < t[3] and t[2] < far
                           for t in taken)
            taken.append((start, end, near, far))


check_report(cut("order"))

first_log = cut_until_killed()
assert os.stat("saved").st_mode == os.stat("order").st_mode
with open("saved") as file:
    saved = json.load(file)
for number in re.findall(r"cut piece (\d+)", first_log):
    assert saved["pieces"][int(number) - 1]["state"] in ["cut", "scrap"]

second = cut("saved", "--save", "saved")
check_report(second)
sections = r"section \d+, roll (\w+) at (\d+)-(\d+) mm"
first_sections = re.findall(sections, first_log)
for roll, start, _ in re.findall(sections, second.stderr):
    assert all(int(end) <= int(start) for old, _, end in first_sections if old == roll)

for entry in rolls[::2] + [panel for sail in sails for panel in sail["panels"][2:12]]:
    entry["cloth"] = "heavy"
write("mixed", {"rolls": rolls, "sails": sails})
check_report(cut("mixed"))
