#!/usr/bin/env python3
# Checks that each launch of the service by the built program ends cleanly before the next begins.
import fcntl
import os
import re
import signal
import time

from files import read
from hub import Hub
from processes import adopt_orphans

adopt_orphans()  # Otherwise the system would continue one that's stopped.


def wait_for_radio():
    with open("radio") as radio:
        fcntl.flock(radio, fcntl.LOCK_EX)


# A service takes a while to die with its wrapper. To make that a second, this holds up the process
# that kills it.
def restart_after_kill(behavior, standing):
    hub = Hub(f"killed-{behavior}-{standing}")
    hub.submit(behavior)
    with hub.running("--probation 0.2s" if standing == "trusted" else "--probation 1h"):
        hub.wait_until(hub.launches)
        hub.wait_for_standing(1, standing)
        tracker = hub.tracker_pid()
        os.kill(tracker, signal.SIGSTOP)

    with open("log", "w") as log, hub.running(log=log):
        time.sleep(1)
        os.kill(tracker, signal.SIGCONT)
        hub.wait_until(lambda: re.search("exited|has been healthy", read("log")))
    assert "exited" not in read("log"), read("log")
    wait_for_radio()


# A service that's asked to stop gets to finish, however much it has to say.
def talkative_stop(cause):
    hub = Hub(f"talkative-{cause}")
    hub.submit("talkative")
    with hub.running():
        hub.wait_for_standing(1, "trusted")
        if cause == "shutdown":
            hub.wrapper.terminate()
            hub.wrapper.wait()
        else:
            if cause == "update":
                hub.submit("good")
            else:
                os.kill(hub.service_pid(), signal.SIGUSR2)
            hub.wait_for_launches(2)
    assert hub.launches()[:2] == ["talkative", "saved"], (cause, hub.launches())


for cause in ["update", "complaint", "shutdown"]:
    talkative_stop(cause)
for behavior in ["radio", "radio-in-helper"]:
    for standing in ["unproven", "trusted"]:
        restart_after_kill(behavior, standing)
