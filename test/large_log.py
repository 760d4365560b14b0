#!/usr/bin/env python3
"""Runs the built program on a very large log, and compares each row with a slow, exact model."""
import os
import random
import subprocess
from fractions import Fraction

from notation import LABELS, clock, seconds

PROGRAMS = 50_000
PRODUCERS = 500
TITLES = 5_000


def in_any_case(text):
    return "".join(rng.choice([letter.lower(), letter.upper()]) for letter in text)


rng = random.Random(1)
log = ["program,producer,slot,in,out"]
schedule = ["slot,length,tolerance"]
expected = {}
first_spellings = {}
warnings = []
for n in range(PROGRAMS):
    start, frames = rng.randrange(len(LABELS)), rng.randrange(len(LABELS))
    in_point, out_point = LABELS[start], LABELS[(start + frames) % len(LABELS)]
    real = Fraction(frames * 1001, 30_000) * 1000
    shown = int(real + Fraction(1, 2))

    # Each slot puts its program within a millisecond or two of an edge of the tolerance.
    tolerance = rng.randrange(100)
    length = max(0, shown + rng.choice([-tolerance, tolerance]) + rng.randint(-1, 1))
    result = "OVER" if real > length + tolerance else "UNDER" if real < length - tolerance else "ok"
    difference = ("-" if shown < length else "+") + seconds(abs(shown - length))

    # Letter case doesn't tell producers apart, but a dot or a tag does.
    person = rng.choice(["ann{}", "a.nn{}", "ann{}+tv", "ann{}+TX"]).format(rng.randrange(PRODUCERS // 4))
    name = in_any_case(person)
    address = f"{name}@{in_any_case('tv.example')}"
    producer = first_spellings.setdefault(person, f"{name}@tv.example")
    title = f"show{rng.randrange(TITLES)}"
    schedule.append(f"slot{n},{clock(length)},{seconds(tolerance)}")

    # Some slots have no program.
    if rng.randrange(4) == 0:
        schedule.append(f"spare{n},1:00:00,1")
        warnings.append(
            f'runtimes: schedule.csv:{len(schedule)}: warning: no program is logged for slot "spare{n}"'
        )

    # Some rows are logged twice.
    for _ in range(2 if rng.randrange(20) == 0 else 1):
        log.append(f"{title},{address},slot{n},{in_point},{out_point}")
        expected.setdefault(producer, []).append(
            [title, result, f"slot{n}", in_point, out_point, LABELS[frames], str(frames)]
            + [clock(shown), clock(length), difference, seconds(tolerance)]
        )

for name, lines in [("log.csv", log), ("schedule.csv", schedule)]:
    with open(name, "w") as file:
        file.write("\n".join(lines))

command = [os.environ["PROGRAM"], "check", "log.csv", "schedule.csv"]
run = subprocess.run(command, capture_output=True, text=True, check=True)
assert run.stderr.splitlines() == warnings, "the warnings differ"
found = {}
for line in run.stdout.splitlines():
    if line.startswith("To "):
        producer, summary = line[3:].split(": ")
        assert producer not in found, f"{producer} has two reports"
        flagged = sum(row[1] != "ok" for row in expected[producer])
        assert summary == f"{flagged} of {len(expected[producer])} programs flagged.", line
        rows = found[producer] = []
    elif line.startswith("show"):
        rows.append(line.split())

assert list(found) == list(expected), "the producers differ"
for producer, rows in expected.items():
    for got, want in zip(found[producer], rows, strict=True):
        assert got == want, f"expected {want}, but got {got}"
