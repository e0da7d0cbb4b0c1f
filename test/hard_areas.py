#!/usr/bin/env python3
"""Checks areas with many independent points or a large square factor. slow/ goes further."""
from exact import check_hard_areas

check_hard_areas(limit=10**14, more=400)
