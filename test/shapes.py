#!/usr/bin/env python3
"""Checks that a list takes about as long as another of its size, whatever its triangles' shapes."""
import random
import re
from decimal import Decimal
from fractions import Fraction
from math import atan, atan2, cos, gcd, pi, sin, sqrt

from pace import check_pace
from program import output_of

# The last triangle then has about 200,000 digits.
COUNT = 150
LARGEST_P = 60_000

# A shape is the ratio of the shorter leg to the longer.
THIN, EQUAL_LEGS = 0, 1


def angle_of(ratio):
    """Returns the angle, in quarter turns, of the point whose Euclid's numbers have this q/p.

    The nth multiple has n times the angle. Its legs are nearly equal if that's near an odd number,
    and it's very thin if that's near an even one.
    """
    amplitude, a, b = atan2(sqrt(ratio), sqrt(1 - ratio)), 1, sqrt(2)
    for _ in range(4):
        s, c = sin(amplitude), cos(amplitude)
        amplitude = 2 * amplitude + atan((b - a) * s * c / (a * c * c + b * s * s))
        a, b = (a + b) / 2, sqrt(a * b)
    return amplitude / (4 * pi)


def ratio_at(angle):
    low, high = 0, 1
    for _ in range(50):
        middle = (low + high) / 2
        low, high = (middle, high) if angle_of(middle) < angle else (low, middle)
    return Fraction(low).limit_denominator(LARGEST_P)


def search_for(p, q):
    """Returns an area and a limit that find just the triangle of p and q, or else None."""
    if gcd(p, q) > 1 or (p + q) % 2 == 0:
        return None
    search = f"{p * q * (p * p - q * q)} {min(q * q * (p * p - q * q), p * q * (p - q) ** 2)}"
    return search if "Found 1 triangle." in output_of(f"{search} --more 0") else None


def draw(rng, places, shape, gap):
    """Returns p and q whose multiple at one of these places is within about `gap` of the shape."""
    while True:
        place = rng.choice(places)
        wanted = 2 * rng.randrange(place) + shape
        ratio = ratio_at((wanted + rng.uniform(-gap, gap)) / place)
        p, q = ratio.denominator, ratio.numerator
        if p > LARGEST_P // 6 and abs(place * angle_of(ratio) - wanted) < gap and search_for(p, q):
            return p, q, place


def ratio_of_legs(search, place):
    legs = re.findall(r"leg +(\d+)/?(\d*)", output_of(f"{search} --more {place - 1}"))[-2:]
    short, long = (Decimal(top) / Decimal(bottom or 1) for top, bottom in legs)
    return short / long


# If an early triangle has a shape, then so do many of its multiples. A late one is alone.
early, late = range(1, 4), range(COUNT - 21, COUNT, 2)
cases = [(early, EQUAL_LEGS, digits) for digits in range(2, 9)]
cases += [(late, shape, digits) for shape in [EQUAL_LEGS, THIN] for digits in [3, 5, 7, 8, 9]]

rng = random.Random(1)
for places, shape, digits in cases:
    p, q, place = draw(rng, places, shape, gap=10**-digits)
    search = search_for(p, q)
    assert abs(ratio_of_legs(search, place) - shape) < 10 ** (1 - digits), search

    # With the same p, the triangles are about as long.
    while not (neighbor := search_for(p, rng.randrange(1, p))):
        pass
    check_pace(f"{search} --more {COUNT - 1}", f"{neighbor} --more {COUNT - 1}")
