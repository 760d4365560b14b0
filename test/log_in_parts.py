#!/usr/bin/env python3
"""Runs the built program on large logs in parts, and compares it with a slow, exact model."""
import os
import random
import re
import subprocess
from collections import Counter
from dataclasses import dataclass, replace
from fractions import Fraction

from notation import LABELS, clock, seconds

PROGRAMS = 10_000
DAY = len(LABELS)
LONGEST_BREAK = 12 * 3600 * 30_000 // 1001
SLOTS = {}  # A slot's length and tolerance, in milliseconds.


@dataclass
class Row:
    title: str
    producer: str
    slot: str
    number: int  # This and the total are 0 if the row has no part.
    total: int
    start: int
    frames: int
    line: int = 0

    @property
    def end(self):
        return (self.start + self.frames) % DAY


def real_ms(frames):
    return Fraction(frames * 1001, 30)


def shown_ms(frames):
    return int(real_ms(frames) + Fraction(1, 2))


def programs_of(rows):
    programs = {}
    for row in rows:
        programs.setdefault((row.title, row.slot) if row.total else row.line, []).append(row)
    return programs.values()


def mistake_in(rows):
    first = rows[0]
    for row in rows:
        if row.producer.lower() != first.producer.lower():
            return row.line, f"this part has a different producer than line {first.line}"
    for row in rows:
        if row.total != first.total:
            return row.line, f"this part has a different total than line {first.line}"
    numbered = {}
    for row in rows:
        if numbered.setdefault(row.number, row) is not row:
            return row.line, f"this part repeats line {numbered[row.number].line}"
    for number in range(1, first.total + 1):
        if number not in numbered:
            return first.line, f"part {number} of {first.total} is missing"
    for number in range(1, first.total + 1):
        row = numbered[number]
        if number == 1:
            now = start = row.start
        aired = next(time for time in range(row.start, 3 * DAY, DAY) if time >= now)
        if real_ms(aired - now) > 12 * 3_600_000 or aired + row.frames - start >= DAY:
            return row.line, "this part overlaps another, or is out of order"
        now = aired + row.frames


def lines_for(rows):
    def measures(first, last, frames):
        return [LABELS[first.start], LABELS[last.end], LABELS[frames], str(frames), clock(shown_ms(frames))]

    parts = sorted(rows, key=lambda row: row.number)
    frames = sum(row.frames for row in rows)
    length, tolerance = SLOTS[rows[0].slot]
    excess, shown = real_ms(frames) - length, shown_ms(frames) - length
    result = "OVER" if excess > tolerance else "UNDER" if excess < -tolerance else "ok"
    lines = [
        [rows[0].title, result, rows[0].slot, *measures(parts[0], parts[-1], frames)]
        + [clock(length), ("-" if shown < 0 else "+") + seconds(abs(shown)), seconds(tolerance)]
    ]
    if len(parts) > 1:
        lines += [[f"- part {row.number} of {row.total}", *measures(row, row, row.frames)] for row in parts]
    return lines


def random_programs(slot):
    """Returns the rows of a few programs with one slot, which has the first on its tolerance's edge."""
    total = 99 if rng.randrange(50) == 0 else rng.randint(1, 5)
    producer = f"ann{rng.randrange(2_000)}@tv.example"
    title = f"show{rng.randrange(10)}"
    start = now = rng.randrange(DAY)
    rows = []
    for number in range(1, total + 1):
        frames = rng.choice([0, rng.randrange(20_000), rng.randrange(DAY // total)])
        if number == total > 1 and rng.randrange(5) == 0:
            frames = (start - now - rng.randint(0, 1)) % DAY  # It ends about a day after the start.
        spelling = rng.choice([producer, producer.capitalize()])
        rows.append(Row(title, spelling, slot, number, total, now % DAY, frames))
        is_on_edge = rng.randrange(4 * total) == 0
        now += frames + rng.choice([-1, LONGEST_BREAK, LONGEST_BREAK + 1] if is_on_edge else [0, 5_000])

    tolerance = rng.randrange(100)
    edge = shown_ms(sum(row.frames for row in rows)) + rng.choice([-tolerance, tolerance])
    SLOTS[slot] = (min(max(0, edge + rng.randint(-1, 1)), 86_400_000), tolerance)

    # These look like parts of that program, but aren't.
    others = [replace(rows[0], number=0, total=0)] * rng.choice([0, 0, 1, 2])
    others += [replace(row, title=title.upper()) for row in rows if total == 2]
    for _ in range(rng.choice([0, 0, 1, 3])):
        damage(rows)
    return rows + others


def damage(rows):
    row, other = rng.choice(rows), rng.choice(rows)
    kind = rng.randrange(5)
    if kind == 0:
        row.producer = "bob@tv.example"
    elif kind == 1:
        row.total = rng.randint(row.number, 99)
    elif kind == 2:
        rows.append(replace(row))
    elif kind == 3 and len(rows) > 1:
        rows.remove(row)
    else:
        row.start, other.start = other.start, row.start


def check(rows):
    """Gives each row its line, and runs the program on them."""
    with open("schedule.csv", "w") as file:
        print("slot,length,tolerance", file=file)
        for slot in sorted({row.slot for row in rows}):
            print(slot, clock(SLOTS[slot][0]), seconds(SLOTS[slot][1]), sep=",", file=file)
    with open("log.csv", "w") as file:
        print("program,producer,slot,part,in,out", file=file)
        for line, row in enumerate(rows, 2):
            row.line = line
            part = f"{row.number} of {row.total}" if row.total else ""
            print(row.title, row.producer, row.slot, part, LABELS[row.start], LABELS[row.end], sep=",", file=file)
    command = [os.environ["PROGRAM"], "check", "log.csv", "schedule.csv"]
    return subprocess.run(command, capture_output=True, text=True)


def expect_same(found, expected):
    for got, want in zip(found, expected, strict=True):
        assert got == want, f"expected {want}, but got {got}"


rng = random.Random(1)
log = [replace(row) for n in range(PROGRAMS) for row in random_programs(f"slot{n}")]
rng.shuffle(log)

run = check(log)
mistakes = sorted(filter(None, map(mistake_in, programs_of(log))))
kinds = Counter(re.sub(r"\d+", "", message) for _, message in mistakes)
assert len(kinds) == 5 and min(kinds.values()) > 100, kinds
assert (run.returncode, run.stdout) == (1, "")
expect_same(run.stderr.splitlines(), [f"runtimes: log.csv:{line}: {message}" for line, message in mistakes])

# Without the programs that had mistakes, the same log gives reports.
good = [row for rows in programs_of(log) if not mistake_in(rows) for row in rows]
good.sort(key=lambda row: row.line)
run = check(good)
assert (run.returncode, run.stderr) == (0, "")
reports = {}
for rows in programs_of(good):
    reports.setdefault(rows[0].producer.lower(), []).append(rows)

expected = []
for programs in reports.values():
    lines = [lines_for(rows) for rows in programs]
    flagged = sum(own[0][1] != "ok" for own in lines)
    noun = "program" if len(programs) == 1 else "programs"
    expected.append([f"To {programs[0][0].producer}: {flagged} of {len(programs)} {noun} flagged."])
    expected += [line for own in lines for line in own]
    if any(len(rows) > 1 for rows in programs):
        expected.append(["A program in parts is the exact sum of its parts, without the breaks."])

starts = ("To ", "show", "SHOW", "- ", "A program")
expect_same([re.split("  +", line) for line in run.stdout.splitlines() if line.startswith(starts)], expected)
