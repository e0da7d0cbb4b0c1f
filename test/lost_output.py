#!/usr/bin/env python3
"""Checks the exit code of the built program, $PROGRAM, when its output can't be written."""
import subprocess


def run(line):
    return subprocess.run(f'exec "$PROGRAM" {line}', shell=True, capture_output=True, text=True)


for line in ["--help > /dev/full", "-h > /dev/full", "--help >&-"]:
    done = run(line)
    assert done.returncode == 3, (line, done.returncode)
    assert done.stderr.startswith("triangles: the output is incomplete: "), (line, done.stderr)
