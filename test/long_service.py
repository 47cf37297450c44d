#!/usr/bin/env python3
"""Rehearses 1,000 tables with the built program, and checks what it prints against the plan."""
import os
import re
import subprocess

TABLES = 1000
MENU = {
    "grill": [("sear", 240, 360), ("carve", 45, 75), ("steak", 30, 60)],
    "sauces": [("reduce", 180, 240), ("bearnaise", 120, 180)],
    "fish": [("fry", 180, 240), ("sole", 30, 60)],
}
GAPS = [("sear", "carve", 300, 480), ("carve", "steak", 0, 30), ("bearnaise", "steak", 0, 45)]

lines = []
limits = []  # (line number, earlier event, later event, least, most)


def write(line, earlier, later, least, most):
    lines.append(line)
    limits.append((len(lines), earlier, later, least, most))


for cook, steps in MENU.items():
    lines.append(f"cook {cook}")
    free = "service"
    for table in range(TABLES):
        for name, least, most in steps:
            step = f"{name}{table}"
            write(f"step {step} {least}s..{most}s", f"{step}.start", f"{step}.end", least, most)
            limits.append((len(lines), free, f"{step}.start", 0, float("inf")))
            free = f"{step}.end"

for table in range(TABLES):
    for first, second, least, most in GAPS:
        earlier, later = f"{first}{table}.end", f"{second}{table}.start"
        write(f"gap {earlier} -> {later} {least}s..{most}s", earlier, later, least, most)
    steak, sole, due = f"steak{table}", f"sole{table}", 740 * (table + 1)
    write(f"gap service -> {steak}.end ..{due}s", "service", f"{steak}.end", 0, due)
    lines.append(f"together 20s {steak} {sole}")
    limits.append((len(lines), f"{steak}.end", f"{sole}.end", float("-inf"), 20))
    limits.append((len(lines), f"{sole}.end", f"{steak}.end", float("-inf"), 20))


def seconds(clock):
    return sum(int(part) * 60**power for power, part in enumerate(reversed(clock.split(":"))))


def rehearse(*options):
    """Checks one rehearsal, and returns the lines whose limits it gave up."""
    command = [os.environ["PROGRAM"], "run", "-", *options]
    run = subprocess.run(command, input="\n".join(lines), capture_output=True, text=True)
    times = {"service": 0}
    row = r"^ *([\d:]+) +\w+ +(start|end)s (\w+) +([\d:]+)\.\.([\d:]*)"
    for time, side, step, opens, closes in re.findall(row, run.stdout, re.M):
        assert f"{step}.{side}" not in times, f"{step} {side}s twice"
        assert seconds(opens) <= seconds(time) <= seconds(closes or time), f"{step} missed its window"
        times[f"{step}.{side}"] = seconds(time)

    reported = {int(line) for line in re.findall(r"Gave up line (\d+):", run.stdout)}
    assert run.returncode == (1 if reported else 0), run.stderr
    for line, earlier, later, least, most in limits:
        assert times[later] - times[earlier] >= least, f"line {line} lost its minimum"
        assert times[later] - times[earlier] <= most or line in reported, f"line {line} broke silently"
    return reported


assert not rehearse()
assert rehearse("--seed", "1", "--delay", "bearnaise500=10m", "--delay", "sole900=1h")
