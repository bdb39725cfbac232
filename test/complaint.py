#!/usr/bin/env python3
# Runs the built program on one core, with a real service that exits as soon as it has complained.
import os
import sys
import time

from health_socket import connect
from hub import Hub


def serve(last_words):
    notify = connect()
    notify.send(b"READY=1")
    print(os.environ["NOTIFY_SOCKET"], flush=True)
    time.sleep(0.3)
    notify.send(b"STATUS=bad lamp id")
    notify.send(last_words.encode())
    os._exit(1)


def every_trial_reads(last_words, outcome, trials, meanwhile=lambda hub: None):
    hub = Hub(f"{last_words}-{trials}")
    hub.submit("unread", trials=trials)
    options = "--watchdog 2s --probation 6s --retry-after 100ms"
    with hub.running(options, service=[sys.executable, __file__, last_words]):
        meanwhile(hub)
        hub.wait_until(lambda: hub.history().count("not judged") == trials)
    assert hub.history().count(f": {outcome}; not judged") == trials, hub.history()


# This process outlives the service, and keeps the socket full until the wrapper closes it.
def flood(hub):
    hub.wait_until(hub.launches)
    give_up = time.monotonic() + 5
    try:
        notify = connect(hub.launches()[0])
        while time.monotonic() < give_up:
            notify.send(b"hello")
    except OSError:
        return
    sys.exit("the flood held the wrapper up")


if len(sys.argv) > 1:
    serve(sys.argv[1])
every_trial_reads("STOPPING=1", "said it was unhealthy (bad lamp id)", 1, flood)
every_trial_reads("hello", "exited with code 1", 1, flood)
os.sched_setaffinity(0, [max(os.sched_getaffinity(0))])
every_trial_reads("STOPPING=1", "said it was unhealthy (bad lamp id)", 10)
