#!/usr/bin/env python3
# Runs the built program on real services whose health socket is never quiet.
import time

from hub import Hub

OPTIONS = "--watchdog 2s --probation 6s"


def is_promoted_on_time(behavior):
    hub = Hub(behavior)
    hub.submit(behavior)
    with hub.running(OPTIONS):
        hub.wait_until(hub.launches)  # It sends READY=1 just after that.
        ready = time.monotonic()
        hub.wait_for_standing(1, "trusted")
        took = time.monotonic() - ready
        assert 5 < took < 8, f"{behavior} was trusted after {took} s"

        # The messages don't keep the wrapper from hearing a signal either.
        hub.wrapper.terminate()
        hub.wrapper.wait(10)
    assert hub.launches() == [behavior], hub.launches()


def fails_without_heartbeats(behavior):
    hub = Hub(behavior)
    hub.submit(behavior)
    with hub.running(OPTIONS):
        hub.wait_until(lambda: "trial 1: stopped reporting its health" in hub.history())
    assert "unproven" in hub.history(), hub.history()


fails_without_heartbeats("distracted")
is_promoted_on_time("busy")
is_promoted_on_time("heckled")
