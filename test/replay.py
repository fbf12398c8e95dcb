#!/usr/bin/env python3
"""Runs the built program on large yards, and follows its printed plan as a crane operator would."""
import os
import random
import subprocess

OVERHANG = 500
STOCK_SIZES = [
    (2500, 1250), (3000, 1500), (4000, 2000), (6000, 2000),
    (6000, 2500), (8000, 2000), (10000, 2500), (12000, 2500),
]


def make_job(stack_count, depth, kind_count, cut_count):
    rng = random.Random(stack_count)
    sizes = {
        f"p{kind}": (rng.randint(5500, 6010), rng.randint(1500, 2010), rng.randint(6, 20))
        for kind in range(kind_count)
    }
    stacks = {f"s{at}": rng.choices(list(sizes), k=depth) for at in range(stack_count)}
    cuts = rng.sample([plate for stack in stacks.values() for plate in stack], cut_count)
    return 20 * depth, sizes, stacks, cuts


def make_mixed_job(seed):
    """Makes a shop's yard of stock sizes, with the longest at the bottom and no empty place."""
    rng = random.Random(seed)
    sizes = {f"p{kind}": (*rng.choice(STOCK_SIZES), rng.randint(6, 20)) for kind in range(60)}
    stacks = {
        f"s{at}": sorted(rng.choices(list(sizes), k=15), key=sizes.get, reverse=True)
        for at in range(12)
    }
    cuts = rng.sample([plate for stack in stacks.values() for plate in stack], 50)
    return 330, sizes, stacks, cuts


def stack_lines(stacks):
    return [" ".join([f"stack {name}:"] + plates) for name, plates in stacks.items()]


def run(height, sizes, stacks, cuts):
    lines = [f"height: {height}", f"overhang: {OVERHANG}"]
    lines += [f"plate {name}: {'x'.join(map(str, size))}" for name, size in sizes.items()]
    lines += stack_lines(stacks) + [f"cut: {' '.join(cuts)}"]
    return subprocess.check_output([os.environ["PROGRAM"]], input="\n".join(lines), text=True)


def fits(height, sizes, plate, stack):
    length, width, thickness = sizes[plate]
    beneath = [sizes[name] for name in stack]
    return sum(size[2] for size in beneath) + thickness <= height and all(
        max(length - size[0], width - size[1]) <= OVERHANG for size in beneath
    )


def old_count(height, sizes, stacks, cuts):
    """Works out what the report should say of the old module, from the rules in NOTES.md."""
    row = [list(stack) for stack in stacks.values()]
    holders = {name: [] for name in sizes}
    for at, stack in enumerate(row):
        for plate in stack:
            holders[plate].append(at)

    lifts = 0
    for cut, wanted in enumerate(cuts):
        _, origin = min((row[at][::-1].index(wanted), at) for at in holders[wanted])
        by_distance = sorted(range(len(row)), key=lambda at: (abs(at - origin), at))[1:]
        while (plate := row[origin].pop()) != wanted:
            to = next((at for at in by_distance if fits(height, sizes, plate, row[at])), None)
            if to is None:
                return f"stuck at cut {cut + 1} of {len(cuts)}"
            row[to].append(plate)
            holders[plate].remove(origin)
            holders[plate].append(to)
            lifts += 1
        holders[wanted].remove(origin)
        lifts += 1
    return str(lifts)


def check(height, sizes, stacks, cuts, is_old_stuck=False):
    expected_old = old_count(height, sizes, stacks, cuts)
    output = run(height, sizes, stacks, cuts)
    lifts, final_stacks, counts = (part.splitlines()[1:] for part in output.split("\n\n"))

    cut = []
    for step, line in enumerate(lifts):
        number, plate, origin, _, destination = line.split()
        assert int(number) == step + 1 and stacks[origin].pop() == plate, line
        if destination == "cutter":
            cut.append(plate)
            continue

        assert fits(height, sizes, plate, stacks[destination]), line
        stacks[destination].append(plate)

    assert cut == cuts
    assert final_stacks == stack_lines(stacks)
    assert counts[0] == f"old module:  {expected_old}", (counts, expected_old)
    new, limit = (int(line.split(":")[1].split(",")[0]) for line in counts[1:])
    assert len(cuts) < limit <= new == len(lifts), counts
    assert expected_old.startswith("stuck") if is_old_stuck else new < int(expected_old), counts


check(*make_job(stack_count=20, depth=25, kind_count=100, cut_count=80))
check(*make_job(stack_count=1000, depth=100, kind_count=10_000, cut_count=10_000))
for seed in range(6):
    check(*make_mixed_job(seed), is_old_stuck=True)

job = make_job(stack_count=10, depth=12, kind_count=40, cut_count=50)
assert run(*job) == run(*job), "the same job got two different plans"
