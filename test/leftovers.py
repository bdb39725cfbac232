#!/usr/bin/env python3
# Kills both of the built program's processes, so that a real service outlives them.
import atexit
import contextlib
import ctypes
import os
import signal
import sys

from hub import CONTROLLER, Hub

# Adopts orphans, so as to leave none running, whatever fails.
PR_SET_CHILD_SUBREAPER = 36
ctypes.CDLL(None).prctl(PR_SET_CHILD_SUBREAPER, 1, 0, 0, 0)


@atexit.register
def kill_children():
    while children := read(f"/proc/self/task/{os.getpid()}/children").split():
        os.kill(int(children[0]), signal.SIGKILL)
        os.waitpid(int(children[0]), 0)


def read(path):
    with open(path) as file:
        return file.read()


def kill_both(hub):
    hub.wrapper.send_signal(signal.SIGSTOP)  # So that neither sees the other die.
    os.kill(hub.tracker_pid(), signal.SIGKILL)
    hub.wrapper.kill()


def is_running(pid):
    with contextlib.suppress(FileNotFoundError, ProcessLookupError):
        return read(f"/proc/{pid}/stat").rpartition(")")[2].split()[0] != "Z"
    return False


def controller_under_script():
    def script(radio):
        return ["sh", "-c", f'RADIO={radio} "$@"; echo ended >&2', "sh", sys.executable, CONTROLLER]

    hub, other = Hub("hub"), Hub("other")
    other.submit("radio")
    with other.running(service=script("other-radio")):
        with hub.running(service=script("radio")):
            for number in [1, 2]:
                hub.submit(f"radio-{number}")
                hub.wait_for_standing(number, "trusted")
            leftover = hub.service_pid()
            kill_both(hub)

        assert is_running(leftover)
        with open("log", "w") as log, hub.running(service=script("radio"), log=log):
            hub.wait_until(lambda: len(hub.launches()) == 3)
            assert not is_running(leftover)
            hub.withdraw(2)
            hub.wait_until(lambda: len(hub.launches()) == 4)
        assert hub.launches()[2:] == ["radio-2", "radio-1"] and "exited" not in read("log")
        assert other.launches() == ["radio"] and is_running(other.service_pid())


controller_under_script()
