#!/usr/bin/env python3
"""Gives the built program banquets, whose hundreds of plates share one `together` line."""
import os
import random
import re
import subprocess


def plates(command, lines):
    words = [os.environ["PROGRAM"], command, "-"]
    return subprocess.run(words, input="\n".join(lines), capture_output=True, text=True, timeout=15)


def kitchen(count, grills, sear="30s..1m", plate="5s..20s", wait="..2h"):
    """Returns all but the `together` line. Each grill has its own cook at the pass."""
    lines = []
    for grill in range(grills):
        portions = range(grill, count, grills)
        lines += [f"cook grill{grill}", *(f"step sear{n} {sear}" for n in portions)]
        lines += [f"cook pass{grill}", *(f"step plate{n} {plate}" for n in portions)]
    return lines + [f"gap sear{n} -> plate{n} {wait}" for n in range(count)]


def together(spread, portions):
    return f"together {spread} {' '.join(f'plate{n}' for n in portions)}"


def windows(lines):
    """Returns the exit code of `check`, and the windows that it prints."""
    answer = plates("check", lines)
    return answer.returncode, re.findall(r" to [\d:]+ +(\S+) +(\S+)$", answer.stdout, re.M)


for command in ["check", "run"]:
    assert plates(command, kitchen(600, 4) + [together("20m", range(600))]).returncode == 0
    assert plates(command, kitchen(400, 4) + [together("8m", range(400))]).returncode == 3

# A cook's plates land in order, so a short line for each cook's first and each cook's last allows
# just the same timings as the long one. Some spreads are too tight, and none is loose.
rng, exit_codes = random.Random(1), []
for _ in range(12):
    count, grills = rng.randint(300, 700), rng.randint(2, 12)
    sear, plate = rng.randint(20, 60), rng.randint(2, 10)
    wait = rng.choice(["..2h", "..3h", "1m..4h"])
    lines = kitchen(count, grills, f"{sear}s..{2 * sear}s", f"{plate}s..{4 * plate}s", wait)
    lines.append(f"gap service -> plate{count - 1}.end ..9h")
    spread = f"{int(count / grills * plate * rng.choice([0.8, 1.1, 2]))}s"
    firsts, lasts = range(grills), range(count - grills, count)
    short = [together(spread, [first, last]) for first in firsts for last in lasts]
    exit_code, expected = windows(lines + short)
    assert len(expected) == (2 * count if exit_code == 0 else 0)

    lines.append(together(spread, rng.sample(range(count), count)))
    assert windows(lines) == (exit_code, expected)
    assert plates("run", lines).returncode == exit_code
    exit_codes.append(exit_code)

assert exit_codes.count(0) >= 3 and exit_codes.count(3) >= 3
