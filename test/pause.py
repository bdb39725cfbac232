#!/usr/bin/env python3
# Stops and continues the built program, $PROGRAM, while a real service sends it messages. The
# service sends those signals itself, so they fall in the right places even on a busy machine.
import os
import re
import signal
import sys
import time

from files import read, write
from health_socket import connect
from hub import Hub


# The settings have the steps to follow.
def serve(settings):
    notify = connect()
    while not os.path.exists("wrapper.pid"):
        time.sleep(0.01)
    wrapper = int(read("wrapper.pid"))
    for step in read(settings).split():
        if step.startswith("SIG"):
            os.kill(wrapper, signal.Signals[step])
        elif "=" in step:
            notify.send(step.encode())
        else:
            time.sleep(float(step))


def check(name, options, script, outcome):
    hub = Hub(name)
    hub.submit(script)
    with hub.running(options, service=[sys.executable, __file__]):
        write("draft.pid", str(hub.wrapper.pid))
        os.rename("draft.pid", "wrapper.pid")
        hub.wait_until(lambda: re.search("trial 1: (?!no result)", hub.history()))
    os.remove("wrapper.pid")
    assert f"trial 1: {outcome}" in hub.history(), hub.history()


if len(sys.argv) > 1:
    serve(sys.argv[1])
else:
    # It complains halfway through the probation, just after a heartbeat.
    check(
        "complaint",
        "--watchdog 10s --probation 3s",
        "READY=1 1.5 SIGSTOP 0.1 WATCHDOG=1 WATCHDOG=trigger 2 SIGCONT 60",
        "said it was unhealthy",
    )

    # It's silent for more than a watchdog period, and exits before it has made up for that.
    check(
        "silence",
        "--watchdog 4s --probation 8s",
        "READY=1 0.2 WATCHDOG=1 0.03 SIGSTOP 0.03 WATCHDOG=1 3 SIGCONT 1.5" + " WATCHDOG=1 0.2" * 28,
        "exited with code 0",
    )

    # With no pause, it passes, though it exits just after its last heartbeat.
    check(
        "brief",
        "--watchdog 4s --probation 1s",
        "READY=1" + " 0.1 WATCHDOG=1" * 15,
        "passed its probation",
    )
