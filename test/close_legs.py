#!/usr/bin/env python3
"""Checks that nearly equal legs don't slow a list or change its digits. slow/ has two more."""
from pace import check_pace

# Each list is timed against a neighbor of about its size. In the first two, one late triangle has
# such legs. In the others, every second triangle does.
for arguments, neighbor, digest in [
    (
        "24854966590566 100000000000000000 --more 259",
        "24854966590566 100000000000000000 --more 258",
        "fa9a7a68f86ffe2b81f0edc685dc5e56",
    ),
    (
        "24854966590566 100000000000000000 --more 300 --digits 480000",
        "24854966590566 100000000000000000 --more 300 --digits 470000",
        "1fbcbc304426dbada02d0a1861a42140",
    ),
    (
        "122261486084598 1000000000000000 --more 200",
        "372759573255306 1000000000000000 --more 225",
        "a134578c4dbb26b37a03c8be55c9e792",
    ),
    (
        "43869141307765893 9223372036854775807 --more 200",
        "372759573255306 1000000000000000 --more 225",
        "01aced897d761fc523374dc44ccc9600",
    ),
]:
    assert check_pace(arguments, neighbor).startswith(digest), arguments
