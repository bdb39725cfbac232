#!/usr/bin/env python3
# Withdraws real services under the built program, with the largest settings that a small hub
# accepts in the current version, both reserves and a candidate.
import os
import shutil
import time

from hub import SMALL_MEMORY, full_hub

hub = full_hub()
with hub.running("--probation 1h"):
    hub.wait_until(lambda: len(hub.launches()) == 4)
    for number in [4, 3, 2]:
        service, earlier = hub.service_pid(), len(hub.launches())
        assert hub.withdraw(number).stdout == f"version {number} is withdrawn\n"
        saved = time.monotonic()
        hub.wait_until(lambda: not os.path.exists(f"/proc/{service}"))
        assert time.monotonic() - saved < 3, time.monotonic() - saved
        hub.wait_for_launches(earlier + 1)

    refusal = hub.withdraw(1)
    assert refusal.returncode == 1 and refusal.stdout == "", refusal
    assert hub.peak_memory() < SMALL_MEMORY, hub.peak_memory()
assert "".join(hub.launches()) == "abc" + "dcba", hub.launches()
listing = hub.history()
assert listing.count("): withdrawn\n") == 3, listing

shutil.copy("older.json", "hub/history.json")
assert hub.history() == listing
assert hub.boot_once() == "a"
