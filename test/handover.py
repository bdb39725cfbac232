#!/usr/bin/env python3
# Checks that each launch of the service by the built program ends cleanly before the next begins.
import ctypes
import os
import signal
import time

from hub import Hub

# Adopts orphans, since the system would continue one that's stopped.
PR_SET_CHILD_SUBREAPER = 36
ctypes.CDLL(None).prctl(PR_SET_CHILD_SUBREAPER, 1, 0, 0, 0)


def parent_of(pid):
    with open(f"/proc/{pid}/status") as status:
        return next(int(line.split()[1]) for line in status if line.startswith("PPid"))


# A service takes a while to die with its wrapper. To make that a second, this holds up the process
# that kills it.
def restart_after_kill():
    hub = Hub("killed")
    hub.trust_first_version()
    hub.submit("radio")
    with hub.running("--probation 1h"):
        hub.wait_until(lambda: len(hub.launches()) == 2)
        killer = parent_of(hub.service_pid())
        os.kill(killer, signal.SIGSTOP)
    with hub.running():
        time.sleep(1)
        os.kill(killer, signal.SIGCONT)
        hub.wait_until(lambda: "version 2 (killed.conf): unproven" not in hub.history())
    assert "trial 2: passed" in hub.history(), hub.history()


restart_after_kill()
