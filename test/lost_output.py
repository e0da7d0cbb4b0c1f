#!/usr/bin/env python3
"""Checks the exit code of the built program, $PROGRAM, when its output can't be written."""
import os
import random
import shlex
import signal
import subprocess

from program import command


def run(arguments, redirection="", stdout=subprocess.PIPE):
    line = f"exec {shlex.join(command(arguments))} {redirection}"
    return subprocess.run(line, shell=True, stdout=stdout, stderr=subprocess.PIPE, text=True)


def check(arguments):
    """Returns whether the command prints anything. If it does, it has to notice losing that."""
    usual = run(arguments)
    for redirection in ["> /dev/full", ">&-", "1< /dev/null"]:
        done = run(arguments, redirection)
        if usual.stdout:
            assert done.returncode == 3, (done.args, done.returncode)
            assert done.stderr.startswith("triangles: the output is incomplete: "), done
            assert done.stderr.count("\n") == 1, done
        else:
            assert (done.returncode, done.stderr) == (2, usual.stderr), done

    if usual.stdout:
        reader, writer = os.pipe()
        os.close(reader)
        done = run(arguments, stdout=writer)
        os.close(writer)
        assert (done.returncode, done.stderr) == (-signal.SIGPIPE, ""), done  # A shell shows 141.

    assert usual.returncode == (0 if usual.stdout else 2), usual
    return bool(usual.stdout)


for arguments in ["--help", "-h", "5 100", "1 100", "6 10 -m 99", "5 9 --digits 1", "1 9 --to 8"]:
    assert check(arguments), arguments

# Any mix of words, whether or not it makes sense.
OPERANDS = ["", "5", "5 100", "1 100", "34 1000", "0 10"]
OPTIONS = ["--help", "-h", "help", "--version", "--more 40", "-m x", "--digits 9", "--to 40", "--"]
rng = random.Random(1)
for _ in range(200):
    words = [rng.choice(OPERANDS), *rng.sample(OPTIONS, rng.randint(0, 3))]
    check(" ".join(rng.sample(words, len(words))))
