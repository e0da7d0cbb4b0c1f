"""Runs the built program, $PROGRAM, and checks what it prints with exact fractions."""
import re
import sys
from fractions import Fraction

from program import LARGEST, output_of

if hasattr(sys, "set_int_max_str_digits"):
    sys.set_int_max_str_digits(0)

ENTRY = re.compile(r"#\d+, (.*)\n  leg +(\S+)\n  leg +(\S+)\n  hypotenuse +(\S+)\n")


def run(area, limit, more):
    """Checks each triangle, and returns them all, and then those that the search found."""
    arguments = f"{area} {limit} --more {more}"
    triangles, found = [], set()
    entries = ENTRY.findall(output_of(arguments))
    for origin, *sides in entries:
        a, b, c = triangle = tuple(map(Fraction, sides))
        assert [str(side) for side in triangle] == sides, (arguments, "not in lowest terms")
        assert 0 < a < b < c and a * a + b * b == c * c and a * b == 2 * area, (arguments, sides)
        triangles.append(triangle)
        if origin.startswith("found"):
            found.add(triangle)

        # If a triangle that had to be made has a point within the limit, the search missed it.
        assert (triangle in found) == (least_height(area, triangle) <= limit), (arguments, sides)
    assert triangles == sorted(set(triangles), key=simplicity), (arguments, "out of order")
    assert len(triangles) == (len(found) + more if found else 0), arguments
    for (origin, *_), triangle in zip(entries, triangles):
        assert comes_from(area, origin, triangle, triangles), (arguments, origin)
    return triangles, found


def comes_from(area, origin, triangle, triangles):
    """Says whether the x, the tangent or the chord that a triangle's line names leads to it."""
    if origin.startswith("found"):
        lowest = [x for x in xs_of(area, triangle) if height(x) == least_height(area, triangle)]
        return origin.split()[-1] in map(str, lowest)
    named = [triangles[int(number) - 1] for number in re.findall(r"#(\d+)", origin)]
    assert len(set(named)) == (1 if "tangent" in origin else 2) and triangle not in named, origin
    return triangle in sums(area, named[0], named[-1])


def simplicity(triangle):
    return triangle[2].numerator, triangle[2].denominator


def triangle_at(area, x, y):
    sides = (x * x - area * area, 2 * area * x, x * x + area * area)
    return tuple(sorted(abs(side / y) for side in sides))


def point_of(area, triangle):
    a, b, c = triangle
    return area * b / (c - a), 2 * area * area / (c - a)


def xs_of(area, triangle):
    a, b, c = triangle
    return [area * p / (sign * c - q) for p, q in [(a, b), (b, a)] for sign in [1, -1]]


def height(x):
    return max(abs(x.numerator), x.denominator)


def least_height(area, triangle):
    return min(map(height, xs_of(area, triangle)))


def sums(area, first, second):
    """Yields the triangles that the textbook's formulas for a chord and a tangent give."""
    (x1, y1), (x2, y2) = point_of(area, first), point_of(area, second)
    if first == second:
        slopes = [(3 * x1 * x1 - area * area) / (2 * y1)]
    else:
        slopes = [(y2 - y1) / (x2 - x1), (-y2 - y1) / (x2 - x1)]
    for slope in slopes:
        x = slope * slope - x1 - x2
        yield triangle_at(area, x, y1 + slope * (x - x1))


def check_hard_areas(limit, more):
    """Tries the areas that lean most on estimated sizes, and on formulas that take no gcd."""
    # These have five, six and seven independent points, so many triangles are close in size.
    for area in [48272239, 6611719866, 797507543735]:
        assert len(run(area, limit, more)[0]) > more, area

    # How much of a square factor cancels differs from one side to the next.
    for core, scale, count in [
        (5, 2**28, 30),
        (6, 720720, 40),
        (6, 999999937, 15),
        (34, 3**17, 100),
        (210, 2**5 * 3**3 * 5**2 * 7**2 * 11, 100),
        (29274, 510510, more),
        (48272239, 360, more),
        (6611719866, 210, more),
        (797507543735, 12, more),
    ]:
        area = core * scale**2
        assert len(run(area, min(limit * scale**2, LARGEST), count)[0]) > count, area
