#!/usr/bin/env python3
"""Runs the built program on large yards, and follows its printed plan as a crane operator would.

The rules here are written from NOTES.md and README.md, and share no code with the program. The
cases are at the bottom, and a failure names the one that it's in.
"""
import os
import random
import subprocess
import unittest
from dataclasses import dataclass, replace
from typing import NamedTuple, Optional

OVERHANG = 500
STOCK_SIZES = [
    (2500, 1250), (3000, 1500), (4000, 2000), (6000, 2000),
    (6000, 2500), (8000, 2000), (10000, 2500), (12000, 2500),
]


class Size(NamedTuple):
    length: int
    width: int
    thickness: int


class Line(NamedTuple):
    """A `truck` line of a job, or a `cut` line if `truck` is None."""
    truck: Optional[str]
    plates: list


class Task(NamedTuple):
    """A plate to take off a truck, or to cut if `truck` is None."""
    truck: Optional[str]
    plate: str


@dataclass(frozen=True)
class Job:
    height: int
    sizes: dict     # each plate's Size, by its name
    stacks: dict    # each stack's plates from the ground up, by its name
    schedule: list  # its Lines, in order


class Lift(NamedTuple):
    plate: str
    origin: str
    destination: str


@dataclass(frozen=True)
class Report:
    lifts: list
    stack_lines: list
    count_lines: list
    seconds: float  # of the processor's time


# Making jobs

def plates_in(stacks):
    return [plate for stack in stacks.values() for plate in stack]


def make_job(stack_count, depth, kind_count, cut_count):
    """Makes a yard of plates of about the same size."""
    rng = random.Random(stack_count)
    sizes = {
        f"p{kind}": Size(rng.randint(5500, 6010), rng.randint(1500, 2010), rng.randint(6, 20))
        for kind in range(kind_count)
    }
    stacks = {f"s{at}": rng.choices(list(sizes), k=depth) for at in range(stack_count)}
    return Job(20 * depth, sizes, stacks, [Line(None, rng.sample(plates_in(stacks), cut_count))])


def make_mixed_job(seed):
    """Makes a shop's yard of stock sizes, with the longest at the bottom and no empty place."""
    rng = random.Random(seed)
    sizes = {f"p{kind}": Size(*rng.choice(STOCK_SIZES), rng.randint(6, 20)) for kind in range(60)}
    stacks = {
        f"s{at}": sorted(rng.choices(list(sizes), k=15), key=sizes.get, reverse=True)
        for at in range(12)
    }
    return Job(330, sizes, stacks, [Line(None, rng.sample(plates_in(stacks), 50))])


def with_trucks(yard, truck_count, load_size, cuts_per_truck, is_just_in_time=False):
    """Gives the yard trucks, each with some cuts after it. Some of those need delivered plates.

    A truck that's just in time has the next cut's plate on its bed.
    """
    rng = random.Random(truck_count)
    stock = plates_in(yard.stacks)
    schedule = []
    for number in range(truck_count):
        load = rng.choices(list(yard.sizes), k=load_size)
        cuts = load[:1] if is_just_in_time else []
        stock += load[len(cuts):]
        while len(cuts) < cuts_per_truck:
            cuts.append(stock.pop(rng.randrange(len(stock))))
        schedule += [Line(f"t{number}", load), Line(None, cuts)]
    return replace(yard, schedule=schedule)


def make_sorted_job(kind_count, truck_count, load_size):
    """Makes a yard with a stack for each kind, where each truck's load is cut before the next."""
    rng = random.Random(kind_count)
    sizes = {f"p{kind}": Size(*rng.choice(STOCK_SIZES), 10) for kind in range(kind_count)}
    stacks = {f"s{at}": [plate] * 3 for at, plate in enumerate(sizes)}
    schedule = []
    for number in range(truck_count):
        load = rng.choices(list(sizes), k=load_size)
        schedule += [Line(f"t{number}", load), Line(None, rng.sample(load, load_size))]
    return Job(10 * (3 + load_size), sizes, stacks, schedule)


# Running the program

def stack_lines(stacks):
    return [" ".join([f"stack {name}:"] + plates) for name, plates in stacks.items()]


def output_for(job):
    lines = [f"height: {job.height}", f"overhang: {OVERHANG}"]
    lines += [f"plate {name}: {'x'.join(map(str, size))}" for name, size in job.sizes.items()]
    lines += stack_lines(job.stacks)
    for truck, plates in job.schedule:
        lines.append(" ".join([f"truck {truck}:" if truck else "cut:"] + plates))
    return subprocess.check_output([os.environ["PROGRAM"]], input="\n".join(lines), text=True)


def report_for(job):
    started = os.times().children_user
    output = output_for(job)
    seconds = os.times().children_user - started

    rows, final_stacks, counts = (part.splitlines()[1:] for part in output.split("\n\n"))
    lifts = []
    for step, row in enumerate(rows):
        number, plate, origin, _, destination = row.split()
        assert int(number) == step + 1, row
        lifts.append(Lift(plate, origin, destination))
    return Report(lifts, final_stacks, counts, seconds)


# Models of the rules

def tasks(job):
    """Lists the job's Tasks in the order that they're due."""
    return [
        Task(truck, plate)
        for truck, plates in job.schedule
        for plate in (plates[::-1] if truck else plates)
    ]


def lifts_without_digging(job):
    """Counts the tasks, less the delivered plates whose cut is the very next thing that's due."""
    due = tasks(job)
    return len(due) - sum(
        1 for task, then in zip(due, due[1:]) if task.truck and then == Task(None, task.plate)
    )


def fits(job, plate, stack):
    top = job.sizes[plate]
    beneath = [job.sizes[name] for name in stack]
    return sum(size.thickness for size in beneath) + top.thickness <= job.height and all(
        max(top.length - size.length, top.width - size.width) <= OVERHANG for size in beneath
    )


def old_count(job):
    """Works out what the report should say of the old module."""
    row = [list(stack) for stack in job.stacks.values()]
    holders = {name: [] for name in job.sizes}
    for at, stack in enumerate(row):
        for plate in stack:
            holders[plate].append(at)

    lifts, cut = 0, 0
    cut_count = sum(len(line.plates) for line in job.schedule if not line.truck)
    for truck, wanted in tasks(job):
        if truck:
            to = next((at for at in range(len(row)) if fits(job, wanted, row[at])), None)
            if to is None:
                return f"stuck at truck {truck}"
            row[to].append(wanted)
            holders[wanted].append(to)
            lifts += 1
            continue

        cut += 1
        _, origin = min((row[at][::-1].index(wanted), at) for at in holders[wanted])
        by_distance = sorted(range(len(row)), key=lambda at: (abs(at - origin), at))[1:]
        while (plate := row[origin].pop()) != wanted:
            to = next((at for at in by_distance if fits(job, plate, row[at])), None)
            if to is None:
                return f"stuck at cut {cut} of {cut_count}"
            row[to].append(plate)
            holders[plate].remove(origin)
            holders[plate].append(to)
            lifts += 1
        holders[wanted].remove(origin)
        lifts += 1
    return str(lifts)


class IllegalLift(Exception):
    pass


def stacks_after(job, lifts):
    """Makes the lifts on a copy of the stacks, and ignores the trucks. It may raise IllegalLift."""
    stacks = {name: list(stack) for name, stack in job.stacks.items()}
    for step, lift in enumerate(lifts):
        plate, origin, destination = lift
        if origin in stacks and (not stacks[origin] or stacks[origin].pop() != plate):
            raise IllegalLift(f"lift {step + 1} doesn't take a top plate: {lift}")
        if destination != "cutter":
            if not fits(job, plate, stacks[destination]):
                raise IllegalLift(f"lift {step + 1} breaks a limit: {lift}")
            stacks[destination].append(plate)
    return stacks


def tasks_done(job, lift):
    """A lift does no task if it's between stacks, and two if it goes straight to the cutter."""
    unloading = [] if lift.origin in job.stacks else [Task(lift.origin, lift.plate)]
    return unloading + ([Task(None, lift.plate)] if lift.destination == "cutter" else [])


def straight_lifts(job, report):
    return [lift for lift in report.lifts if len(tasks_done(job, lift)) == 2]


# Checking a report

def check_stacking_is_needed(job, lifts):
    """A plate that could go straight is only stacked if the other lifts wouldn't work otherwise."""
    steps = [step for step, lift in enumerate(lifts) if tasks_done(job, lift)]
    for first, then in zip(steps, steps[1:]):
        stacked, cut = lifts[first], lifts[then]
        if stacked.plate == cut.plate and {stacked.destination, cut.origin} <= job.stacks.keys():
            try:
                stacks_after(job, lifts[:first] + lifts[first + 1:then] + lifts[then + 1:])
            except IllegalLift:
                continue
            raise AssertionError(f"lifts {first + 1} and {then + 1} could be one straight lift")


def check_counts(job, report, is_old_stuck):
    counts, old = report.count_lines, old_count(job)
    assert counts[0] == f"old module:  {old}", (counts, old)
    new, limit = (int(line.split(":")[1].split(",")[0]) for line in counts[1:])
    assert lifts_without_digging(job) < limit <= new == len(report.lifts), counts
    assert old.startswith("stuck") if is_old_stuck else new < int(old), counts


def checked_report(job, is_old_stuck=False):
    """Runs a job that needs some digging, checks the whole Report, and returns it."""
    report = report_for(job)
    assert report.stack_lines == stack_lines(stacks_after(job, report.lifts)), "wrong final stacks"
    done = [task for lift in report.lifts for task in tasks_done(job, lift)]
    assert done == tasks(job), "the cuts and unloadings aren't the job's, in its order"
    check_stacking_is_needed(job, report.lifts)
    check_counts(job, report, is_old_stuck)
    return report


class Cases(unittest.TestCase):
    def test_a_yard_of_500_plates(self):
        checked_report(make_job(stack_count=20, depth=25, kind_count=100, cut_count=80))

    def test_a_yard_of_100_000_plates(self):
        checked_report(make_job(stack_count=1000, depth=100, kind_count=10_000, cut_count=10_000))

    def test_mixed_sizes_get_a_plan_where_the_old_module_is_stuck(self):
        for seed in range(6):
            with self.subTest(seed=seed):
                checked_report(make_mixed_job(seed), is_old_stuck=True)

    def check_week(self, is_just_in_time, straight_count):
        yard = make_job(stack_count=12, depth=15, kind_count=60, cut_count=0)
        job = with_trucks(
            yard, truck_count=5, load_size=20, cuts_per_truck=20, is_just_in_time=is_just_in_time
        )
        report = checked_report(job)
        self.assertLess(report.seconds, 10)
        self.assertEqual(len(straight_lifts(job, report)), straight_count)

    def test_a_week_of_trucks_takes_a_few_seconds(self):
        self.check_week(is_just_in_time=False, straight_count=0)

    def test_a_week_of_trucks_that_are_just_in_time_takes_a_few_seconds(self):
        # The first truck's plate is stacked, and one like it is cut from the yard.
        self.check_week(is_just_in_time=True, straight_count=4)

    def test_100_trucks_in_a_large_yard(self):
        yard = make_job(stack_count=200, depth=50, kind_count=1000, cut_count=0)
        checked_report(with_trucks(yard, truck_count=100, load_size=20, cuts_per_truck=20))

    def test_1000_trucks_each_send_a_plate_straight(self):
        yard = make_job(stack_count=200, depth=50, kind_count=1000, cut_count=0)
        job = with_trucks(
            yard, truck_count=1000, load_size=2, cuts_per_truck=2, is_just_in_time=True
        )
        self.assertEqual(len(straight_lifts(job, checked_report(job))), 1000)

    def test_a_large_sorted_yard_needs_no_digging(self):
        job = make_sorted_job(kind_count=30, truck_count=5000, load_size=10)
        fewest = lifts_without_digging(job)
        self.assertIn(f"new plan:    {fewest}, the fewest possible", report_for(job).count_lines)

    def test_100_000_trucks_take_a_few_seconds(self):
        # With so few kinds, the plan is full of pairs of lifts that might make one straight lift.
        yard = make_job(stack_count=12, depth=15, kind_count=3, cut_count=0)
        roomy = replace(yard, height=3 * yard.height)
        job = with_trucks(
            roomy, truck_count=100_000, load_size=3, cuts_per_truck=3, is_just_in_time=True
        )
        self.assertLess(report_for(job).seconds, 20)

    def test_the_same_job_gets_the_same_plan(self):
        job = make_job(stack_count=10, depth=12, kind_count=40, cut_count=50)
        self.assertEqual(output_for(job), output_for(job))


if __name__ == "__main__":
    unittest.main()
