#!/usr/bin/env python3
"""Checks lists with --digits against the same runs without it, and that they come quickly."""
import random
import re

from program import LARGEST, output_of

# These runs take under a second. Some took 20 s or more while the slow arithmetic settled ties.
PATIENCE = 10


def parts_of(output):
    """Returns the opening lines, and then each triangle's lines."""
    return re.split(r"(?=\n#)", output)


def length(triangle):
    return len(re.search(r"hypotenuse +(\d+)", triangle)[1])


def kept(triangles, digits):
    return [each for each in triangles if length(each) <= digits or "found at" in each]


def ending(count, digits):
    triangles = "triangle" if count == 1 else "triangles"
    unit = "digit" if digits == 1 else "digits"
    return f"\nLeft out {count} {triangles} with more than {digits} {unit}.\n" if count else ""


def check_cuts(area, limit, more, rng):
    """Cuts the list at some of its triangles' lengths, and just below them."""
    opening, *triangles = parts_of(output_of(area, limit, "--more", more, patience=PATIENCE))
    lengths = sorted({length(triangle) for triangle in triangles})
    chosen = lengths[:3] + rng.sample(lengths, min(len(lengths), 3)) + lengths[-1:]
    for digits in {1, 1_000_000, *chosen, *(each - 1 for each in chosen)} - {0}:
        shown = kept(triangles, digits)
        expected = opening + "".join(shown) + ending(len(triangles) - len(shown), digits)
        arguments = [area, limit, "--more", more, "--digits", digits]
        assert output_of(*arguments, patience=PATIENCE) == expected, arguments


rng = random.Random(1)
for area in range(1, 170):
    check_cuts(area, rng.choice([100, 1000, 10**10]), rng.randint(0, 20), rng)

# These have long sides, many independent points, a large square factor or a line that names a
# later triangle.
for area, limit, more in [
    (6, 10, 300),
    (34, 100, 1000),
    (29274, 10**10, 3000),
    (797507543735, 10**14, 3000),
    (6 * 720720**2, LARGEST, 40),
    (210 * 60**2, 10**8, 300),
    (66942299725290, 17757046099350, 12),
]:
    check_cuts(area, limit, more, rng)

# These are far too long to print whole, but they start as a shorter list does. From 41 on, each has
# two very long triangles whose estimated sizes are too close to put in order.
for area in [6, 24, 34, 41, 219, 609, 1393]:
    opening, *triangles = parts_of(output_of(area, 10**9, "--more", 100, patience=PATIENCE))
    shown = kept(triangles, 30)
    assert length(triangles[-1]) > 30, area
    left_out = len(triangles) - 100 + 100_000 - len(shown)
    expected = opening.replace("100 more", "100000 more") + "".join(shown) + ending(left_out, 30)
    output = output_of(area, 10**9, "--more", 100_000, "--digits", 30, patience=PATIENCE)
    assert output == expected, area
