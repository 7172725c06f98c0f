#!/usr/bin/env python3
"""Kills the built program at random moments, as it commits, compacts and recovers."""
import os
import random
import subprocess
import time

from program import PROGRAM, run

PADDING = "x" * 4000  # Long titles make the log compact often.
rng = random.Random(1)


def transaction(n):
    """Moves exclusive case 0 along and adds case n where it began, beside uncommitted work."""
    return (
        f"bob begin\nbob add {10**9 + n} parcel {10**9} open Uncommitted\n"
        f"ann begin\nann change 0 parcel {n + 1}..{n + 5}\n"
        f"ann add {n} parcel {n} open\nann change 0 title {PADDING}\nann commit\nbob abort\n"
    )


def state_after(n):
    counter = [f"case 0 parcel {n + 1}..{n + 5} exclusive open {PADDING}"]
    return counter + [f"case {i} parcel {i} open" for i in range(1, n + 1)]


def run_and_kill(seconds, *arguments):
    with open("out", "w") as out:
        process = subprocess.Popen([PROGRAM, *arguments], stdout=out)
        time.sleep(seconds)
        process.kill()
        assert process.wait() in (0, -9), process.returncode
    with open("out") as out:
        return out.read()


run("run", "db", script=f"ann begin\nann add 0 parcel 1..5 exclusive open {PADDING}\nann commit\n")
committed = 0
for _ in range(40):
    with open("script", "w") as script:
        script.writelines(transaction(committed + i) for i in range(1, 1001))
    output = run_and_kill(rng.uniform(0, 0.2), "run", "db", "script")
    acknowledged = committed + output.count("ann commit -> committed")
    for _ in range(3):
        run_and_kill(rng.uniform(0, 0.01), rng.choice(["list", "compact"]), "db")

    # One commit may have been saved just before the kill, and never acknowledged.
    listed = run("list", "db").splitlines()
    committed = len(listed) - 1
    assert committed in (acknowledged, acknowledged + 1), (committed, acknowledged)
    assert listed == state_after(committed)

    by_parcel = run("run", "db", script=f"a begin\na search parcels 0..{10**9}\na commit\n")
    assert sorted(line[2:] for line in by_parcel.splitlines()[2:-1]) == sorted(listed)

assert committed > 0

# A kill can tear a commit, whose bytes are then kept. Nothing else is left behind.
names = set(os.listdir("db"))
kept = {f"cases.dropped.{number + 1}" for number in range(len(names) - 2)}
assert names == {"cases.log", "cases.seal"} | kept, names
print(f"{committed} commits survived")
