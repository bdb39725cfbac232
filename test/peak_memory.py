#!/usr/bin/env python3
# Tells the built program that the hub has little memory, and checks that it keeps within that. On a
# real hub, a wrapper that didn't would be killed.
import glob
import os
from unittest import mock

from hub import SMALL_MEMORY as MEMORY
from hub import Hub

os.environ["STET_MEMORY"] = str(MEMORY)


# Whatever is accepted can be promoted, and fallen back on from another version that's as large,
# beside two reserves that are too.
def update(size):
    hub = Hub(f"update-{size}")
    hub.trust(["good"])
    before = hub.history()
    submission = hub.submit("good", size, check=False)
    if submission.returncode != 0:
        assert size > MEMORY // 64, f"{size} bytes were refused: {submission.stderr}"
        assert submission.returncode == 1 and "too large" in submission.stderr, submission
        assert hub.history() == before
        return

    with hub.running():
        hub.wait_for_standing(2, "trusted")
        fill_reserves_and_fall_back(hub, [3, 4], size)


def fill_reserves_and_fall_back(hub, numbers, size):
    for number in numbers:
        hub.submit("good", size)
        hub.wait_for_standing(number, "trusted")
    hub.submit("crash", size)
    hub.wait_for_standing(numbers[-1] + 1, "rejected")
    assert hub.history().count("kept in reserve") == 2
    assert hub.peak_memory() < MEMORY, f"{size} bytes took {hub.peak_memory()}"


# A release without reserves accepted twice as much, for a trusted version and a candidate.
def large_older_versions():
    hub = Hub("older")
    for number in [1, 2]:
        for record in glob.glob("older/memory*.json"):
            os.remove(record)  # Nor did it record the wrapper's memory.
        with mock.patch.dict(os.environ, STET_MEMORY=str(2 * MEMORY)):
            hub.submit("good", MEMORY // 32)
        with hub.running():
            hub.wait_for_standing(number, "trusted")
    with hub.running():
        fill_reserves_and_fall_back(hub, [3], MEMORY // 64)


# The service has written a great deal to its settings file, and then the power failed.
def swollen_working_copy():
    hub = Hub("swollen")
    hub.trust(["good"])
    hub.submit("good")
    with hub.running("--probation 1h"):
        hub.wait_until(lambda: len(hub.launches()) == 2)
    os.truncate("swollen/working-copies/2/swollen.conf", 2 * MEMORY)
    with hub.running():
        hub.wait_for_standing(2, "trusted")
        assert hub.peak_memory() < MEMORY, hub.peak_memory()


def swollen_record(name):
    hub = Hub(f"swollen-{name}")
    hub.trust(["good"])
    record = f"{hub.name}/{name}"
    size = os.path.getsize(record)
    os.truncate(record, 2 * MEMORY)
    with hub.running():
        hub.wait_until(lambda: len(hub.launches()) == 2)
        assert hub.peak_memory() < MEMORY, hub.peak_memory()
    assert os.path.getsize(record) == size


swollen_working_copy()
swollen_record("history.json")
swollen_record("history.spare.json")
large_older_versions()
for size in [MEMORY // 128, MEMORY // 64, MEMORY // 64 + 1, MEMORY // 32, MEMORY // 5, MEMORY]:
    update(size)
