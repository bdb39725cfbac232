#!/usr/bin/env python3
# Runs the built program on one core, with a real service that exits as soon as it has complained.
import os
import socket
import subprocess
import sys
import time

from hub import PROGRAM, Hub


def connect(address):
    notify = socket.socket(socket.AF_UNIX, socket.SOCK_DGRAM)
    notify.connect("\0" + address[1:])
    return notify


def serve(last_words):
    notify = connect(os.environ["NOTIFY_SOCKET"])
    notify.send(b"READY=1")
    print(os.environ["NOTIFY_SOCKET"], flush=True)
    time.sleep(0.3)
    notify.send(b"STATUS=bad lamp id")
    notify.send(last_words.encode())
    os._exit(1)


def every_trial_reads(last_words, outcome, trials, meanwhile=lambda hub: None):
    hub = Hub(f"{last_words}-{trials}")
    subprocess.run([PROGRAM, hub.name, "submit", __file__, "--trials", str(trials)], check=True)
    options = "--watchdog 2s --probation 6s --retry-after 100ms"
    with hub.running(options, service=[sys.executable, __file__, last_words]):
        meanwhile(hub)
        hub.wait_until(lambda: hub.history().count("not judged") == trials)
    assert hub.history().count(f": {outcome}; not judged") == trials, hub.history()


# This process outlives the service, and keeps the socket full until the wrapper closes it.
def flood(hub):
    hub.wait_until(hub.launches)
    give_up = time.monotonic() + 5
    try:
        notify = connect(hub.launches()[0])
        while time.monotonic() < give_up:
            notify.send(b"hello")
    except OSError:
        return
    sys.exit("the flood held the wrapper up")


if len(sys.argv) > 1:
    serve(sys.argv[1])
every_trial_reads("STOPPING=1", "said it was unhealthy (bad lamp id)", 1, flood)
every_trial_reads("hello", "exited with code 1", 1, flood)
os.sched_setaffinity(0, [max(os.sched_getaffinity(0))])
every_trial_reads("STOPPING=1", "said it was unhealthy (bad lamp id)", 10)
