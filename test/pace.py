"""Times lists by the built program, $PROGRAM, against one another."""
import hashlib
import os
import subprocess

# A busy machine can slow any one run, so a list that seems slow is timed again.
TRIES = 3


def measure(arguments):
    """Returns the processor time that a run takes, and the SHA-256 sum of what it prints."""
    program = subprocess.Popen([os.environ["PROGRAM"], *arguments.split()], stdout=subprocess.PIPE)
    digest = hashlib.sha256()
    with program.stdout as output:
        while piece := output.read(1 << 20):
            digest.update(piece)
    _, program.returncode, usage = os.wait4(program.pid, 0)
    assert program.returncode == 0, arguments
    return usage.ru_utime + usage.ru_stime, digest.hexdigest()


def check_pace(arguments, neighbor):
    """Checks that a run takes at most twice as long as its neighbor. Returns its output's sum."""
    own, usual = [], []
    for _ in range(TRIES):
        seconds, digest = measure(arguments)
        own.append(seconds)
        usual.append(measure(neighbor)[0])
        if min(own) <= 2 * min(usual):
            return digest
    raise AssertionError(f"{arguments} took {min(own):.2f} s, and {neighbor} {min(usual):.2f} s")
