#!/usr/bin/env python3
"""Checks lists of over a gigabyte that have nearly equal legs near the end, which takes minutes.

    stet build -o tmp/triangles && PROGRAM=tmp/triangles slow/close_legs.py
"""
import sys
from pathlib import Path

sys.path.insert(0, str(Path(__file__).resolve().parent.parent / "test"))
from pace import check_pace

for search, more, fewer, digest in [
    ("7586567040 1000000000000", 623, 622, "9b9d46cea8a2b0e02a24d4a9d149c2d4"),
    ("2502724674840 100000000000000000", 519, 517, "10a278a8646bb5e30b6da1e92d1d061e"),
]:
    arguments = f"{search} --more {more}"
    assert check_pace(arguments, f"{search} --more {fewer}").startswith(digest), arguments
