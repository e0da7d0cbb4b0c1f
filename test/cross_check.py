#!/usr/bin/env python3
"""Checks what the built program, $PROGRAM, prints against Python's own exact arithmetic."""
import random
from fractions import Fraction
from math import isqrt

from exact import least_height, run, simplicity, sums, triangle_at
from program import LARGEST


def plain_search(area, limit):
    """Tries every numerator over every square denominator, with no sieve."""
    for root in range(1, isqrt(limit) + 1):
        for top in range(-limit, limit + 1):
            value = top**3 - area * area * top * root**4
            if value > 0 and isqrt(value) ** 2 == value:
                yield triangle_at(area, Fraction(top, root**2), Fraction(isqrt(value), root**3))


# These are all the areas up to 100 that have a triangle (OEIS A003273).
KNOWN = [
    5, 6, 7, 13, 14, 15, 20, 21, 22, 23, 24, 28, 29, 30, 31, 34, 37, 38, 39, 41, 45, 46, 47, 52, 53,
    54, 55, 56, 60, 61, 62, 63, 65, 69, 70, 71, 77, 78, 79, 80, 84, 85, 86, 87, 88, 92, 93, 94, 95, 96,
]
for area in range(1, 101):
    limits = [10**7, 2 * 10**9] if area in KNOWN else [10**7]
    assert any(run(area, limit, 2)[1] for limit in limits) == (area in KNOWN), area

for area in [5, 6, 34, 41, 210, 600, 1254, 29274]:
    triangles, found = run(area, 3000, 20)
    assert found == set(plain_search(area, 3000)), area

    # No chord or tangent through the listed triangles gives a simpler one that was passed over.
    made = {triangle for p in triangles for q in triangles for triangle in sums(area, p, q)}
    assert set(triangles) - found == set(sorted(made - found, key=simplicity)[:20]), area

# Sides with thousands of digits.
assert run(6, 10, 80)[0][-1][2].numerator > 10**4000

# Hundreds of triangles, on curves with many independent points.
for area, count in [(1254, 44), (29274, 69), (48272239, 6), (6611719866, 4)]:
    assert len(run(area, 10**10, 300)[1]) == count

# This area is near the largest, and has a point at x = -2, since 2 * (area² - 4) is a square.
smaller, area = 2, 6
while 6 * area - smaller < 2**63:
    smaller, area = area, 6 * area - smaller
expected = triangle_at(area, Fraction(-2), isqrt(2 * (area * area - 4)))
assert expected in run(area, 10**9, 3)[1]

# The largest limit. 103's simplest triangle is within it, and 157's is still far beyond.
assert len(run(103, LARGEST, 2)[1]) == 1 and not run(157, LARGEST, 2)[1]
for area in [5, 34, 600, 1254, 614889782588491410, LARGEST]:
    run(area, LARGEST, 100 if area > 5 else 10)

# Any two numbers give a triangle and its area. It's found at its own height, and not below that.
rng = random.Random(1)
for _ in range(150):
    p, q = sorted(rng.sample(range(1, 2 ** rng.randint(3, 15)), 2), reverse=True)
    area, scale = p * q * (p * p - q * q), Fraction(1)
    for prime in [2, 3, 5, 7]:
        while area % prime**2 == 0 and rng.random() < 0.8:
            area, scale = area // prime**2, scale / prime
    expected = tuple(sorted(side * scale for side in (p * p - q * q, 2 * p * q, p * p + q * q)))
    height = least_height(area, expected)
    assert expected in run(area, height, 3)[1], (area, height)
    assert expected not in run(area, height - 1, 0)[1], (area, height)
