#!/usr/bin/env python3
# Runs the built program with a log that takes no more.
import contextlib
import os

from hub import Hub


# Writes until there's no more room.
def fill(log):
    os.set_blocking(log, False)
    with contextlib.suppress(BlockingIOError):
        while True:
            os.write(log, b"x")
    os.set_blocking(log, True)
    return log


def unread_pipe():
    _reader, writer = os.pipe()
    return fill(writer)


hub = Hub("unread_pipe")
hub.trust_first_version()
hub.submit("crash")
with hub.running(log=unread_pipe()):
    hub.wait_for_standing(2, "rejected")
assert hub.launches() == ["good", "crash", "good"], hub.launches()
