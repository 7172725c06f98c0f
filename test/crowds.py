#!/usr/bin/env python3
"""Checks that a crowd of waiting clerks doesn't make the steps of those who can run slow."""
import random
import resource
import subprocess
import tempfile

from program import PROGRAM

CLERKS = 600
MAX_RATIO = 5


def cpu_seconds(lines):
    """Stops the script with a bad line, so that ending the open transactions isn't timed."""
    start = resource.getrusage(resource.RUSAGE_CHILDREN).ru_utime
    with tempfile.TemporaryDirectory(dir=".") as folder:
        script = "\n".join(lines + ["stop"])
        run = subprocess.run([PROGRAM, "run", folder], input=script, text=True, capture_output=True)
    assert run.returncode == 1 and f"line {len(lines) + 1}:" in run.stderr, run.stderr
    return resource.getrusage(resource.RUSAGE_CHILDREN).ru_utime - start


def is_quick(title, crowd, steps):
    """Forming the crowd is the yardstick, so the machine's speed doesn't matter."""
    ratio = cpu_seconds(crowd + steps) / cpu_seconds(crowd)
    print(f"{title}: {ratio:.1f} times as long as forming the crowd")
    return ratio <= MAX_RATIO


def group(name, *steps, first_key=0):
    """Each clerk takes these steps, with a key of their own."""
    keys = range(first_key, first_key + CLERKS)
    return [f"{name}{key} {step.format(key=key)}" for key in keys for step in steps]


SEARCH, ADD = f"search parcels 0..{CLERKS - 1}", "add {key} parcel {key} open"
distant = ["far begin", f"far search parcels {CLERKS}..{2 * CLERKS}"]
distant += group("distant", "begin", ADD, first_key=CLERKS)

results = []
for holders, held, wanted, further in [
    ("searchers", SEARCH, ADD, "search parcels {key}"),
    ("writers", ADD, SEARCH, "change {key} parcel 0"),
]:
    near = group("holder", "begin", held) + group("waiter", "begin", wanted)
    for place, crowd in [("behind", distant + near), ("ahead of", near + distant)]:
        for step in ["commit", "abort", further]:
            title = f"{holders} {step}, {place} a distant crowd"
            results.append(is_quick(title, crowd, group("holder", step)))

turns = [step for pair in zip(group("searcher", SEARCH), group("writer", ADD)) for step in pair]
crowd = group("searcher", "begin") + group("writer", "begin") + turns
steps = group("searcher", "abort") + group("writer", "abort")
results.append(is_quick("searchers and writers take turns", crowd, steps))

# Each filer waits for one narrow search, and for all of the wide ones.
crowd = group("narrow", "begin", "search parcels {key}") + group("wide", "begin", SEARCH)
crowd += group("filer", "begin", ADD)
for first, second in [("narrow", "wide"), ("wide", "narrow")]:
    steps = group(first, "commit") + group(second, "commit")
    results.append(is_quick(f"{first} searchers commit before {second} ones", crowd, steps))


def drawn_order(rng, groups):
    """Takes the groups one after another, in turns or at random, and perhaps backward."""
    groups = rng.sample(groups, len(groups))
    clerks = [clerk for group in rng.choice([groups, zip(*groups)]) for clerk in group]
    return rng.choice([clerks, clerks[::-1], rng.sample(clerks, len(clerks))])


def drawn_crowd(rng):
    """Holders overlap in any way, waiters need them in any mix, and a second line may follow."""
    search, add = "search parcels {low}..{high}", "add {number} parcel {low}..{high} open"
    held, wanted = rng.sample([search, add], 2)
    widths = rng.sample([1, 10, CLERKS // 2, CLERKS], 2)
    layers = [(held, width) for width in widths] + [(wanted, 1), (held, rng.choice([1, CLERKS]))]
    groups = []
    for layer, (step, width) in enumerate(layers[: rng.choice([3, 4])]):
        groups.append([])
        for key in range(CLERKS):
            number, low, high = layer * CLERKS + key, max(key - width + 1, 0), key + width - 1
            groups[-1].append((f"c{number}", step.format(number=number, low=low, high=high)))

    holders, lines = groups[:2], groups[2:]
    clerks = drawn_order(rng, holders) + [it for line in lines for it in drawn_order(rng, [line])]
    crowd = [f"{name} {it}" for name, step in clerks for it in ["begin", step]]
    return crowd, [f"{name} abort" for name, _ in drawn_order(rng, holders)]


for seed in range(24):
    results.append(is_quick(f"drawn crowd {seed}", *drawn_crowd(random.Random(seed))))

assert all(results)
