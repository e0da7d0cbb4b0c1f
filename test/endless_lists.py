#!/usr/bin/env python3
"""Checks that a list that's too long ever to finish still starts, as it has to for `| less`."""
import random

from program import started

# It takes a small fraction of a second.
PATIENCE = 30
START_SIZE = 20_000


def start_of_list(area, limit, more):
    """Returns the first bytes after the opening lines, and ends the program there."""
    with started(area, limit, "--more", more, patience=PATIENCE) as program:
        output = program.stdout.read(2 * START_SIZE)
    assert len(output) == 2 * START_SIZE, (program.args, f"printed only {len(output)} bytes")
    return output.partition("\n\n")[2][:START_SIZE]


for area in [6, 24]:
    assert start_of_list(area, 100, 100_000) == start_of_list(area, 100, 100), area

# These have from one to seven independent points. Each is tried with square factors too.
rng = random.Random(1)
for core in [5, 7, 34, 210, 1254, 29274, 48272239, 6611719866, 797507543735]:
    for scale in [1, rng.randint(2, 12), rng.randint(13, 300)]:
        area, limit = core * scale**2, 10 * core * scale**2
        assert start_of_list(area, limit, 100_000) == start_of_list(area, limit, 2000), area
