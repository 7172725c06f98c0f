#!/usr/bin/env python3
"""Runs large scripts through the built program: many cases, many locks and many clerks."""
from program import timed_run

CASES = 1_000_000
CLERKS = 1000


def each_clerk(step):
    return [f"c{i} {step(i)}" for i in range(CLERKS)]


begin_all, commit_all = each_clerk(lambda _: "begin"), each_clerk(lambda _: "commit")

# Ann's cases are on even parcels, and Bob searches the odd ones between them.
lines = ["ann begin", "bob begin"]
for i in range(CASES):
    lines.append(f"ann add {i} parcel {i * 7919 % CASES * 2} open Case {i}")
    if i % 10 == 0:
        lines.append(f"bob search parcels {i * 2 + 1}")
lines += ["ann commit", "bob commit"]
output = timed_run("one large transaction", "run", "big", lines=lines)
assert "waits" not in output and output.count("-> committed") == 2

timed_run("compact", "compact", "big")
assert timed_run("list", "list", "big").count("\n") == CASES
lines = ["a begin", f"a search parcels 0..{2 * CASES}", "a commit"]
output = timed_run("search", "run", "big", lines=lines)
assert f"-> found {CASES}\n" in output

lines = ["a begin", "a add 0 parcel 0 open", "a commit"] + begin_all
lines += each_clerk(lambda i: f"change 0 parcel {i}") + commit_all[::-1]
output = timed_run("a line for one case", "run", "line", lines=lines)
assert output.count("-> committed") == CLERKS + 1
assert timed_run("list", "list", "line") == f"case 0 parcel {CLERKS - 1} open\n"

lines = begin_all + each_clerk(lambda i: f"add {i} parcel {i} open")
lines += each_clerk(lambda i: f"read {(i + 1) % CLERKS}") + commit_all
output = timed_run("a ring of waits", "run", "ring", lines=lines)
assert output.count("deadlock") == 1 and output.count("-> committed") == CLERKS - 1

lines = begin_all + each_clerk(lambda _: "search parcels 1..5000")
lines += each_clerk(lambda i: f"add {i} parcel {i + 1} open") + commit_all
output = timed_run("everyone files in the same gap", "run", "gap", lines=lines)
assert output.count("deadlock") == CLERKS - 1 and output.count("-> committed") == 1

lines = ["w begin", "w add 0 parcel 0 open"] + begin_all + each_clerk(lambda i: f"read {i + 1}")
lines += each_clerk(lambda _: "read 0") + commit_all
lines += ["far begin", "far search parcels 50..60", "far commit"] * 2000 + ["w commit"]
output = timed_run("distant work beside a crowd", "run", "crowd", lines=lines)
assert output.count("-> committed") == CLERKS + 2001 and output.count("waits") == CLERKS
