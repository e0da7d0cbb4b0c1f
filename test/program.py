"""Runs the built program, $PROGRAM, for the other scripts.

Arguments can be numbers or text, and text is split at its spaces. So `output_of(5, 100, "-m", 2)`
and `output_of("5 100 -m 2")` are the same run.
"""
import hashlib
import os
import subprocess
import threading
from contextlib import contextmanager

# The largest area, and the largest limit.
LARGEST = 2**63 - 1


def command(*arguments):
    return [os.environ["PROGRAM"], *(word for each in arguments for word in str(each).split())]


def output_of(*arguments, patience=None):
    """Returns what a run prints. It has to exit with 0, and within `patience` seconds if given."""
    done = subprocess.run(
        command(*arguments), check=True, capture_output=True, text=True, timeout=patience
    )
    return done.stdout


@contextmanager
def started(*arguments, patience):
    """Starts a run whose output is read as it comes. It's killed after `patience` seconds, or at
    the end of the block."""
    with subprocess.Popen(command(*arguments), stdout=subprocess.PIPE, text=True) as program:
        timer = threading.Timer(patience, program.kill)
        timer.start()
        try:
            yield program
        finally:
            timer.cancel()
            program.kill()


def time_and_digest(*arguments):
    """Returns the processor time that a run takes, and the SHA-256 sum of what it prints."""
    program = subprocess.Popen(command(*arguments), stdout=subprocess.PIPE)
    digest = hashlib.sha256()
    with program.stdout as output:
        while piece := output.read(1 << 20):
            digest.update(piece)
    _, program.returncode, usage = os.wait4(program.pid, 0)
    assert program.returncode == 0, arguments
    return usage.ru_utime + usage.ru_stime, digest.hexdigest()
