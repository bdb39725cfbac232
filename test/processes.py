# Helpers for scripts that look at real processes.
import contextlib
import ctypes

from files import read

PR_SET_CHILD_SUBREAPER = 36


# Makes this script the parent of any process below it whose own parent ends.
def adopt_orphans():
    ctypes.CDLL(None).prctl(PR_SET_CHILD_SUBREAPER, 1, 0, 0, 0)


def children_of(pid):
    return [int(child) for child in read(f"/proc/{pid}/task/{pid}/children").split()]


def is_running(pid):
    with contextlib.suppress(FileNotFoundError, ProcessLookupError):
        return read(f"/proc/{pid}/stat").rpartition(")")[2].split()[0] != "Z"
    return False
