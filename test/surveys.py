#!/usr/bin/env python3
"""Checks surveys by the built program, $PROGRAM, against its ordinary searches and plain counts."""
import random
import signal
from fractions import Fraction
from math import isqrt

from exact import run, simplicity
from program import LARGEST, output_of, started

CEILING = 1_000_000

# What's waited for takes a small fraction of a second.
PATIENCE = 20


def survey(first, limit, last):
    """Checks the lines around the verdicts, and returns each area's."""
    heading, *lines = output_of(first, limit, "--to", last).splitlines()
    assert heading == f"Areas {first} to {last}, searched within {limit:,}."
    verdicts = {}
    for area, line in zip(range(first, last + 1), lines):
        number, verdicts[area] = line.split(": ", 1)
        assert number == str(area), line
        if line[len(number) + 2].isdigit():
            a, b, c = map(Fraction, verdicts[area].partition(" (")[0].split(", "))
            assert verdicts[area].startswith(f"{a}, {b}, {c}"), (line, "not in lowest terms")
            assert 0 < a < b and a * a + b * b == c * c and a * b == 2 * area, line

    totals, *rest = lines[last - first + 1 :]
    kinds = ["shown" if words[0].isdigit() else words.split()[0] for words in verdicts.values()]
    shown, impossible, still_open = map(kinds.count, ["shown", "impossible", "open"])
    assert totals == f"{shown} with a triangle, {impossible} impossible, {still_open} open."
    assert len(rest) == (1 if still_open else 0)
    return verdicts


def plain_counts(core):
    weight, total = (2, core) if core % 2 else (4, core // 2)
    counts = [0, 0]
    for z in range(-isqrt(total // 8), isqrt(total // 8) + 1):
        reach = isqrt((total - 8 * z * z) // weight)
        for x in range(-reach, reach + 1):
            rest = total - 8 * z * z - weight * x * x
            if isqrt(rest) ** 2 == rest:
                counts[z % 2] += 2 if rest else 1
    return counts


def expected(area, limit):
    scale = max(k for k in range(1, isqrt(area) + 1) if area % (k * k) == 0)
    core = area // scale**2
    even, odd = plain_counts(core)
    own = run(area, limit, 0)[1]
    candidates = own | {tuple(scale * side for side in sides) for sides in run(core, limit, 0)[1]}
    if even != odd:
        assert not candidates, area
        return f"impossible by Tunnell's theorem (core {core}: {even} even, {odd} odd)"
    if not candidates:
        return "open"
    sides = min(candidates, key=simplicity)
    note = "" if sides in own else f" (area {core} scaled by {scale})"
    return ", ".join(map(str, sides)) + note


def check(first, limit, last):
    for area, verdict in survey(first, limit, last).items():
        assert verdict == expected(area, limit), (area, limit, verdict)


check(1, 10**10, 1000)
check(CEILING - 7, 10**12, CEILING)
check(103, LARGEST, 103)
check(103 * 98**2, LARGEST, 103 * 98**2)

rng = random.Random(1)
for core in [5, 6, 34, 41, 210, 1254, 29274]:
    for _ in range(12):
        area = core * rng.randint(2, isqrt(CEILING // core)) ** 2
        check(area, rng.randint(1, 10 ** rng.randint(1, 9)), area)

verdicts = survey(1, 10**6, 10_000)
for area in rng.sample(range(1, 10_001), 100):
    assert verdicts[area] == expected(area, 10**6), area

# Whatever the limit, the first lines don't wait for the searches after them.
for limit in [10**6, LARGEST]:
    with started(1, limit, "--to", CEILING, patience=PATIENCE) as program:
        lines = [program.stdout.readline() for _ in range(6)]
        program.stdout.close()
        code = program.wait()
    assert lines[5] == "5: 3/2, 20/3, 41/6\n", (limit, lines)
    assert code == -signal.SIGPIPE, code  # A shell shows this as 141.
