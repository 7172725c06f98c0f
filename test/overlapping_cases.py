#!/usr/bin/env python3
"""Checks that steps among a million overlapping cases only go through those that they print."""
from program import timed_run

CASES = 1_000_000
STEPS = 50_000  # Going through every case this many times would outlast the time limit.
WIDEST = f"0..{2**63 - 1}"


def answers_to(title, folder, steps):
    """Runs the steps as one transaction, and returns their answers."""
    lines = [f"a {step}" for step in ["begin", *steps, "commit"]]
    output = timed_run(title, "run", folder, lines=lines)
    return [line.split(" -> ")[1] for line in output.splitlines() if " -> " in line][1:-1]


def file_all(title, folder, cases):
    steps = [f"add {number} parcel {case}" for number, case in enumerate(cases)]
    assert answers_to(title, folder, steps) == ["ok"] * len(steps)


def repeat(title, folder, answers):
    """Each time, the steps get a new case number, and the parcels of one more case."""
    keys = [{"new": 2 * CASES + i, "taken": i * 60, "free": i * 60 + 2} for i in range(STEPS)]
    steps = [step.format(**key) for key in keys for step in answers]
    assert answers_to(title, folder, steps) == list(answers.values()) * STEPS


small = [f"{i * 3}..{i * 3 + i % 2} open" for i in range(CASES)]
file_all("small cases under the widest one", "wide", [f"{WIDEST} open"] + small)
repeat("steps under it", "wide", {
    "search parcels {taken}": "found 2",
    "search parcels {free}": "found 1",
    "add {new} parcel {free} exclusive open": "refused: open cases are in the way",
    "add {new} parcel {free} open": "ok",
    "change 0 title Survey {new}": "ok",
})
repeat("reverts of the widest one", "wide", {"delete 0": "ok", "revert 0": "ok"})

pile = ["100..120 open", "200..220 exclusive closed"] * (CASES // 2)
file_all("two piles of cases", "piles", pile)
repeat("steps beside and over them", "piles", {
    "search parcels 121..199": "found 0",
    "add {new} parcel 121..300 exclusive open": "ok",
    "change {new} status closed": "ok",
    "change {new} parcel 200": "ok",
})

deletes, reverts = ([f"{word} {number}" for number in range(CASES)] for word in ["delete", "revert"])
steps = deletes + reverts + ["search parcels 100"]
answers = answers_to("both piles deleted and reverted", "piles", steps)
assert answers == ["ok"] * (2 * CASES) + [f"found {CASES // 2}"]
