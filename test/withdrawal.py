#!/usr/bin/env python3
# Withdraws real services under the built program, with the largest settings that a small hub
# accepts in the current version, both reserves and a candidate.
import os
import shutil
import time

from hub import Hub

MEMORY = 64 << 20
SIZE = MEMORY // 64
os.environ["STET_MEMORY"] = str(MEMORY)
hub = Hub("hub")

with hub.running():
    for number, key in enumerate("abc", 1):
        hub.submit(key, SIZE)
        hub.wait_for_standing(number, "trusted")

hub.submit("d", SIZE)
shutil.copy("hub/history.json", "older.json")
with hub.running("--probation 1h"):
    hub.wait_until(lambda: len(hub.launches()) == 4)
    for number in [4, 3, 2]:
        service, earlier = hub.service_pid(), len(hub.launches())
        assert hub.withdraw(number).stdout == f"version {number} is withdrawn\n"
        saved = time.monotonic()
        hub.wait_until(lambda: not os.path.exists(f"/proc/{service}"))
        assert time.monotonic() - saved < 3, time.monotonic() - saved
        hub.wait_until(lambda: len(hub.launches()) > earlier)

    refusal = hub.withdraw(1)
    assert refusal.returncode == 1 and refusal.stdout == "", refusal
    assert hub.peak_memory() < MEMORY, hub.peak_memory()
assert "".join(hub.launches()) == "abc" + "dcba", hub.launches()
listing = hub.history()
assert listing.count("): withdrawn\n") == 3, listing

shutil.copy("older.json", "hub/history.json")
assert hub.history() == listing
with hub.running():
    hub.wait_until(lambda: len(hub.launches()) > 7)
assert hub.launches()[7:] == ["a"]
