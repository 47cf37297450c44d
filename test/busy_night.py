#!/usr/bin/env python3
"""Plans nights of 40 tables with the built program, and checks the plans against the orders."""
import itertools
import os
import random
import re
import subprocess

COOKS = ["grill", "sauces", "fish", "garnish"]


def plates(command, text, *options):
    words = [os.environ["PROGRAM"], command, "-", *options]
    run = subprocess.run(words, input=text, capture_output=True, text=True, timeout=30)
    assert run.returncode == 0, run.stderr
    return run.stdout


def dish(rng, chance_of_maximum):
    """Returns the lines of a dish of three to five steps, each of which waits for the last."""
    home, names = rng.choice(COOKS), [f"s{n}" for n in range(rng.randint(2, 4))] + ["plate"]
    by_cook, gaps = {"pass": ["step plate 15s..30s"]}, []
    for name, following in zip(names, names[1:]):
        length, rest = rng.randint(20, 300), rng.choice([0, 0, 60, 300])
        cook = rng.choice([home, rng.choice(COOKS)])
        by_cook.setdefault(cook, []).append(f"step {name} {length}s..{2 * length}s")
        most = f"{rest + rng.choice([120, 600])}s" if rng.random() < chance_of_maximum else ""
        gaps.append(f"gap {name} -> {following} {rest}s..{most}")
    by_cook.setdefault(home, []).append("step wipe 30s")
    return [line for cook, steps in by_cook.items() for line in [f"cook {cook}", *steps]] + gaps


def seconds(clock):
    return sum(int(part) * 60**power for power, part in enumerate(reversed(clock.split(":"))))


def length(time):
    return sum(int(count) * 60 ** "smh".index(unit) for count, unit in re.findall(r"(\d+)(.)", time))


def landings(plan):
    return {name: seconds(clock) for name, clock in re.findall(r"# (\w+) can land at ([\d:]+)", plan)}


def checked_landings(plan, ordered):
    """Returns when each table can land, by the windows that `check` prints."""
    may_end = dict(re.findall(r" (\S+)/plate .* ([\d:]+)\.\.[\d:]*$", plates("check", plan), re.M))
    return {
        table: max(seconds(may_end[f"{table}/{name}"]) for name in dishes)
        for table, dishes in ordered.items()
    }


for seed, (chance_of_maximum, pace) in enumerate(itertools.product([0, 0.5, 1], [0, 180, 600])):
    rng = random.Random(seed)
    menu = {f"d{n}": dish(rng, chance_of_maximum) for n in range(10)}
    ordered = {f"t{n}": rng.sample(list(menu), 4) for n in range(40)}
    lines = [line for name, recipe in menu.items() for line in [f"dish {name}", *recipe]]
    for n, (table, dishes) in enumerate(ordered.items()):
        lines.append(f"table {table} at {n * pace}s together 15m {' '.join(dishes)}")

    plan = plates("plan", "\n".join(lines))
    assert sorted(re.findall(r"^  step (.+)", plan, re.M)) == sorted(
        f"{table}/{name}/{line[5:]}"
        for table, dishes in ordered.items()
        for name in dishes
        for line in menu[name]
        if line.startswith("step")
    )

    # Each table can land just when the plan says.
    assert landings(plan) == checked_landings(plan, ordered)

    # The first 20 tables can land no sooner without the rest.
    assert landings(plates("plan", "\n".join(lines[:-20]))).items() <= landings(plan).items()

    # One promise is just met by half of the tables, and the other by all of them.
    waits = {table: landings(plan)[table] - n * pace for n, table in enumerate(ordered)}
    for promise in sorted(waits.values())[19::20]:
        promised = plates("plan", "\n".join(lines), "--promise", f"{promise}s")
        assert re.sub(r", and is due .+|gap service -> \S+\.end .+\n", "", promised) == plan
        assert checked_landings(promised, ordered) == landings(plan)
        deadlines = re.findall(r"gap service -> (\S+)/plate\.end \.\.(.+)", promised)
        assert [(plate, length(time)) for plate, time in deadlines] == [
            (f"{table}/{name}", n * pace + max(promise, waits[table]))
            for n, (table, dishes) in enumerate(ordered.items())
            for name in dishes
        ]
