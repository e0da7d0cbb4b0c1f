#!/usr/bin/env python3
"""Checks long lists and very long sides in full, which takes minutes.

    stet build -o tmp/triangles && PROGRAM=tmp/triangles slow/long_lists.py
"""
import sys
from pathlib import Path

sys.path.insert(0, str(Path(__file__).resolve().parent.parent / "test"))
from exact import check_hard_areas, run
from program import LARGEST

check_hard_areas(limit=LARGEST, more=2000)
assert run(6, 10, 200)[0][-1][2].numerator > 10**30000
assert run(6 * 60**2, 10**6, 150)[0][-1][2].numerator > 10**15000
