#!/usr/bin/env python3
"""Gives the built program banquets, whose hundreds of plates share one `together` line."""
import os
import subprocess


def plates(command, lines):
    words = [os.environ["PROGRAM"], command, "-"]
    return subprocess.run(words, input="\n".join(lines), capture_output=True, text=True, timeout=15)


def kitchen(count, grills, sear="30s..1m", plate="5s..20s", wait="..2h"):
    """Returns all but the `together` line. Each grill has its own cook at the pass."""
    lines = []
    for grill in range(grills):
        portions = range(grill, count, grills)
        lines += [f"cook grill{grill}", *(f"step sear{n} {sear}" for n in portions)]
        lines += [f"cook pass{grill}", *(f"step plate{n} {plate}" for n in portions)]
    return lines + [f"gap sear{n} -> plate{n} {wait}" for n in range(count)]


def together(spread, portions):
    return f"together {spread} {' '.join(f'plate{n}' for n in portions)}"


for command in ["check", "run"]:
    assert plates(command, kitchen(600, 4) + [together("20m", range(600))]).returncode == 0
    assert plates(command, kitchen(400, 4) + [together("8m", range(400))]).returncode == 3
