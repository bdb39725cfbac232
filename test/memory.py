#!/usr/bin/env python3
# Tells the built program that the hub has little memory, and checks that it keeps within that. On a
# real hub, a wrapper that didn't would be killed.
import os

from hub import Hub

MEMORY = 64 << 20
os.environ["STET_MEMORY"] = str(MEMORY)


def oversized_update():
    hub = Hub("oversized")
    hub.trust_first_version()
    hub.submit("crash", MEMORY // 5, check=False)
    with hub.running():
        hub.wait_until(lambda: hub.launches()[1:].count("good") == 1)
        assert hub.peak_memory() < MEMORY, hub.peak_memory()


oversized_update()
