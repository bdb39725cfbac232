#!/usr/bin/env python3
# Checks that each launch of the service by the built program ends cleanly before the next begins.
import ctypes
import fcntl
import os
import re
import signal
import time

from hub import Hub

# Adopts orphans, since the system would continue one that's stopped.
PR_SET_CHILD_SUBREAPER = 36
ctypes.CDLL(None).prctl(PR_SET_CHILD_SUBREAPER, 1, 0, 0, 0)


def read(path):
    with open(path) as file:
        return file.read()


def parent_of(pid):
    return int(re.search(r"PPid:\s*(\d+)", read(f"/proc/{pid}/status"))[1])


def wait_for_radio():
    with open("radio") as radio:
        fcntl.flock(radio, fcntl.LOCK_EX)


# A service takes a while to die with its wrapper. To make that a second, this holds up the process
# that kills it.
def restart_after_kill(behavior, standing):
    hub = Hub(f"killed-{behavior}-{standing}")
    hub.submit(behavior)
    with hub.running("--probation 0.2s" if standing == "trusted" else "--probation 1h"):
        hub.wait_until(hub.launches)
        hub.wait_for_standing(1, standing)
        killer = parent_of(hub.service_pid())
        os.kill(killer, signal.SIGSTOP)

    with open("log", "w") as log, hub.running(log=log):
        time.sleep(1)
        os.kill(killer, signal.SIGCONT)
        hub.wait_until(lambda: re.search("exited|has been healthy", read("log")))
    assert "exited" not in read("log"), read("log")
    wait_for_radio()


# A service that's asked to stop gets to finish, however much it has to say.
def talkative_stop(cause):
    hub = Hub(f"talkative-{cause}")
    hub.submit("talkative")
    with hub.running():
        hub.wait_for_standing(1, "trusted")
        if cause == "shutdown":
            hub.wrapper.terminate()
            hub.wrapper.wait()
        else:
            if cause == "update":
                hub.submit("good")
            else:
                os.kill(hub.service_pid(), signal.SIGUSR2)
            hub.wait_until(lambda: len(hub.launches()) > 1)
    assert hub.launches()[:2] == ["talkative", "saved"], (cause, hub.launches())


for cause in ["update", "complaint", "shutdown"]:
    talkative_stop(cause)
for behavior in ["radio", "radio-in-helper"]:
    for standing in ["unproven", "trusted"]:
        restart_after_kill(behavior, standing)
