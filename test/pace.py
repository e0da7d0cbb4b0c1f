"""Times lists by the built program, $PROGRAM, against one another."""
from program import time_and_digest

# A busy machine can slow any one run, so a list that seems slow is timed again.
TRIES = 3


def check_pace(arguments, neighbor):
    """Checks that a run takes at most twice as long as its neighbor. Returns its output's sum."""
    own, usual = [], []
    for _ in range(TRIES):
        seconds, digest = time_and_digest(arguments)
        own.append(seconds)
        usual.append(time_and_digest(neighbor)[0])
        if min(own) <= 2 * min(usual):
            return digest
    raise AssertionError(f"{arguments} took {min(own):.2f} s, and {neighbor} {min(usual):.2f} s")
