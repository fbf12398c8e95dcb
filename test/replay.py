#!/usr/bin/env python3
"""Runs the built program on large yards, and follows its printed plan as a crane operator would.

A job's schedule lists its `truck` and `cut` lines in order, as (truck's name or None, plates).
"""
import os
import random
import subprocess

OVERHANG = 500
STOCK_SIZES = [
    (2500, 1250), (3000, 1500), (4000, 2000), (6000, 2000),
    (6000, 2500), (8000, 2000), (10000, 2500), (12000, 2500),
]


def make_job(stack_count, depth, kind_count, cut_count):
    rng = random.Random(stack_count)
    sizes = {
        f"p{kind}": (rng.randint(5500, 6010), rng.randint(1500, 2010), rng.randint(6, 20))
        for kind in range(kind_count)
    }
    stacks = {f"s{at}": rng.choices(list(sizes), k=depth) for at in range(stack_count)}
    cuts = rng.sample([plate for stack in stacks.values() for plate in stack], cut_count)
    return 20 * depth, sizes, stacks, [(None, cuts)]


def make_mixed_job(seed):
    """Makes a shop's yard of stock sizes, with the longest at the bottom and no empty place."""
    rng = random.Random(seed)
    sizes = {f"p{kind}": (*rng.choice(STOCK_SIZES), rng.randint(6, 20)) for kind in range(60)}
    stacks = {
        f"s{at}": sorted(rng.choices(list(sizes), k=15), key=sizes.get, reverse=True)
        for at in range(12)
    }
    cuts = rng.sample([plate for stack in stacks.values() for plate in stack], 50)
    return 330, sizes, stacks, [(None, cuts)]


def with_trucks(job, truck_count, load_size, is_just_in_time=False):
    """Replaces the job's cuts with as many again, among trucks. Some need delivered plates.

    A truck that's just in time has the next cut's plate on its bed.
    """
    height, sizes, stacks, [(_, old_cuts)] = job
    rng = random.Random(truck_count)
    stock = [plate for stack in stacks.values() for plate in stack]
    schedule = []
    for number in range(truck_count):
        load = rng.choices(list(sizes), k=load_size)
        cuts = load[:1] if is_just_in_time else []
        stock += load[len(cuts):]
        while len(cuts) < len(old_cuts) // truck_count:
            cuts.append(stock.pop(rng.randrange(len(stock))))
        schedule += [(f"t{number}", load), (None, cuts)]
    return height, sizes, stacks, schedule


def make_sorted_job(kind_count, truck_count, load_size):
    """Makes a yard with a stack for each kind, where each truck's load is cut before the next."""
    rng = random.Random(kind_count)
    sizes = {f"p{kind}": (*rng.choice(STOCK_SIZES), 10) for kind in range(kind_count)}
    stacks = {f"s{at}": [plate] * 3 for at, plate in enumerate(sizes)}
    schedule = []
    for number in range(truck_count):
        load = rng.choices(list(sizes), k=load_size)
        schedule += [(f"t{number}", load), (None, rng.sample(load, load_size))]
    return 10 * (3 + load_size), sizes, stacks, schedule


def tasks(schedule):
    """Lists each plate in the order that it's due, with its truck, or None if it's to be cut."""
    return [
        (truck, plate) for truck, plates in schedule for plate in (plates[::-1] if truck else plates)
    ]


def could_go_straight(schedule):
    """Counts the delivered plates whose cut is the very next thing that's due."""
    due = tasks(schedule)
    return sum(1 for (truck, plate), then in zip(due, due[1:]) if truck and then == (None, plate))


def stack_lines(stacks):
    return [" ".join([f"stack {name}:"] + plates) for name, plates in stacks.items()]


def run(height, sizes, stacks, schedule):
    lines = [f"height: {height}", f"overhang: {OVERHANG}"]
    lines += [f"plate {name}: {'x'.join(map(str, size))}" for name, size in sizes.items()]
    lines += stack_lines(stacks)
    for truck, plates in schedule:
        lines.append(" ".join([f"truck {truck}:" if truck else "cut:"] + plates))
    return subprocess.check_output([os.environ["PROGRAM"]], input="\n".join(lines), text=True)


def fits(height, sizes, plate, stack):
    length, width, thickness = sizes[plate]
    beneath = [sizes[name] for name in stack]
    return sum(size[2] for size in beneath) + thickness <= height and all(
        max(length - size[0], width - size[1]) <= OVERHANG for size in beneath
    )


def old_count(height, sizes, stacks, schedule):
    """Works out what the report should say of the old module, from the rules in NOTES.md."""
    row = [list(stack) for stack in stacks.values()]
    holders = {name: [] for name in sizes}
    for at, stack in enumerate(row):
        for plate in stack:
            holders[plate].append(at)

    lifts, cut = 0, 0
    cut_count = sum(len(plates) for truck, plates in schedule if not truck)
    for truck, wanted in tasks(schedule):
        if truck:
            to = next((at for at in range(len(row)) if fits(height, sizes, wanted, row[at])), None)
            if to is None:
                return f"stuck at truck {truck}"
            row[to].append(wanted)
            holders[wanted].append(to)
            lifts += 1
            continue

        cut += 1
        _, origin = min((row[at][::-1].index(wanted), at) for at in holders[wanted])
        by_distance = sorted(range(len(row)), key=lambda at: (abs(at - origin), at))[1:]
        while (plate := row[origin].pop()) != wanted:
            to = next((at for at in by_distance if fits(height, sizes, plate, row[at])), None)
            if to is None:
                return f"stuck at cut {cut} of {cut_count}"
            row[to].append(plate)
            holders[plate].remove(origin)
            holders[plate].append(to)
            lifts += 1
        holders[wanted].remove(origin)
        lifts += 1
    return str(lifts)


def can_follow(height, sizes, stacks, moves):
    """Tries these (plate, origin, destination) on a copy of the stacks, and ignores the trucks."""
    yard = {name: list(stack) for name, stack in stacks.items()}
    for plate, origin, destination in moves:
        if origin in yard and (not yard[origin] or yard[origin].pop() != plate):
            return False
        if destination in yard:
            if not fits(height, sizes, plate, yard[destination]):
                return False
            yard[destination].append(plate)
    return True


def check_stacking_is_needed(height, sizes, stacks, lifts):
    """A plate that could go straight is only stacked if the other lifts wouldn't work otherwise."""
    moves = [(words[1], words[2], words[4]) for words in map(str.split, lifts)]
    due = [at for at, (_, origin, to) in enumerate(moves) if origin not in stacks or to == "cutter"]
    for first, then in zip(due, due[1:]):
        (stacked, _, destination), (cut, origin, _) = moves[first], moves[then]
        if stacked == cut and destination in stacks and origin in stacks:
            others = moves[:first] + moves[first + 1:then] + moves[then + 1:]
            assert not can_follow(height, sizes, stacks, others), lifts[first]


def check(height, sizes, stacks, schedule, is_old_stuck=False):
    expected_old = old_count(height, sizes, stacks, schedule)
    output = run(height, sizes, stacks, schedule)
    lifts, final_stacks, counts = (part.splitlines()[1:] for part in output.split("\n\n"))
    check_stacking_is_needed(height, sizes, stacks, lifts)

    done = []
    for step, line in enumerate(lifts):
        number, plate, origin, _, destination = line.split()
        assert int(number) == step + 1, line
        if origin in stacks:
            assert stacks[origin].pop() == plate, line
        else:
            done.append((origin, plate))

        if destination == "cutter":
            done.append((None, plate))
            continue

        assert fits(height, sizes, plate, stacks[destination]), line
        stacks[destination].append(plate)

    assert done == tasks(schedule)
    assert final_stacks == stack_lines(stacks)
    assert counts[0] == f"old module:  {expected_old}", (counts, expected_old)
    new, limit = (int(line.split(":")[1].split(",")[0]) for line in counts[1:])
    assert len(done) - could_go_straight(schedule) < limit <= new == len(lifts), counts
    assert expected_old.startswith("stuck") if is_old_stuck else new < int(expected_old), counts
    return sum(line.split()[2] not in stacks and line.endswith("cutter") for line in lifts)


check(*make_job(stack_count=20, depth=25, kind_count=100, cut_count=80))
check(*make_job(stack_count=1000, depth=100, kind_count=10_000, cut_count=10_000))
for seed in range(6):
    check(*make_mixed_job(seed), is_old_stuck=True)

for is_just_in_time in [False, True]:
    shop = make_job(stack_count=12, depth=15, kind_count=60, cut_count=100)
    started = os.times().children_user
    went_straight = check(*with_trucks(shop, 5, 20, is_just_in_time))
    assert os.times().children_user - started < 10, "a week's plan took more than a few seconds"

    # The first truck's plate is stacked, and one like it is cut from the yard.
    assert went_straight == (4 if is_just_in_time else 0)

large = make_job(stack_count=200, depth=50, kind_count=1000, cut_count=2000)
check(*with_trucks(large, truck_count=100, load_size=20))

large = make_job(stack_count=200, depth=50, kind_count=1000, cut_count=2000)
assert check(*with_trucks(large, truck_count=1000, load_size=2, is_just_in_time=True)) == 1000

large = make_sorted_job(kind_count=30, truck_count=5000, load_size=10)
fewest = len(tasks(large[3])) - could_go_straight(large[3])
assert f"new plan:    {fewest}, the fewest possible" in run(*large)

# With so few kinds, the plan is full of pairs of lifts that might make one straight lift.
height, sizes, stacks, _ = make_job(stack_count=12, depth=15, kind_count=3, cut_count=0)
roomy = (3 * height, sizes, stacks, [(None, range(300_000))])
started = os.times().children_user
run(*with_trucks(roomy, truck_count=100_000, load_size=3, is_just_in_time=True))
assert os.times().children_user - started < 20, "100,000 trucks took more than a few seconds"

job = make_job(stack_count=10, depth=12, kind_count=40, cut_count=50)
assert run(*job) == run(*job), "the same job got two different plans"
