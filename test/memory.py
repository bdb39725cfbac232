#!/usr/bin/env python3
# Tells the built program that the hub has little memory, and checks that it keeps within that. On a
# real hub, a wrapper that didn't would be killed.
import os

from hub import Hub

MEMORY = 64 << 20
os.environ["STET_MEMORY"] = str(MEMORY)


# Whatever is accepted can be promoted, and fallen back on from another version that's as large.
def update(size):
    hub = Hub(f"update-{size}")
    hub.trust_first_version()
    before = hub.history()
    submission = hub.submit("good", size, check=False)
    if submission.returncode != 0:
        assert size > MEMORY // 32, f"{size} bytes were refused: {submission.stderr}"
        assert submission.returncode == 1 and "too large" in submission.stderr, submission
        assert hub.history() == before
        return

    with hub.running():
        hub.wait_for_standing(2, "trusted")
        hub.submit("crash", size)
        hub.wait_for_standing(3, "rejected")
        assert hub.peak_memory() < MEMORY, f"{size} bytes took {hub.peak_memory()}"


# The service has written a great deal to its settings file, and then the power failed.
def swollen_working_copy():
    hub = Hub("swollen")
    hub.trust_first_version()
    hub.submit("good")
    with hub.running("--probation 1h"):
        hub.wait_until(lambda: len(hub.launches()) == 2)
    os.truncate("swollen/working-copies/2/swollen.conf", 2 * MEMORY)
    with hub.running():
        hub.wait_for_standing(2, "trusted")
        assert hub.peak_memory() < MEMORY, hub.peak_memory()


def swollen_record(name):
    hub = Hub(f"swollen-{name}")
    hub.trust_first_version()
    record = f"{hub.name}/{name}"
    size = os.path.getsize(record)
    os.truncate(record, 2 * MEMORY)
    with hub.running():
        hub.wait_until(lambda: len(hub.launches()) == 2)
        assert hub.peak_memory() < MEMORY, hub.peak_memory()
    assert os.path.getsize(record) == size


swollen_working_copy()
swollen_record("history.json")
swollen_record("history.spare.json")
for size in [MEMORY // 64, MEMORY // 32, MEMORY // 32 + 1, MEMORY // 16, MEMORY // 5, MEMORY]:
    update(size)
