#!/usr/bin/env python3
# Has the built program demote two real versions, with the largest settings that a small hub accepts
# in the current version, both reserves and a candidate.
import os
import shutil

from files import read_bytes
from hub import LARGEST_SIZE, SMALL_MEMORY, full_hub

hub = full_hub()
os.truncate("hub/working-copies/1/hub.conf", LARGEST_SIZE // 2)
for key in "bcd":
    open(f"{key}.expired", "w").close()

with hub.running():
    for number, standing in [(3, "demoted"), (2, "demoted"), (4, "rejected")]:
        hub.wait_for_standing(number, standing)
    assert hub.peak_memory() < SMALL_MEMORY, hub.peak_memory()
assert "".join(hub.launches()[3:]) == "d" + "cccbaca" + "bbbaba" + "da", hub.launches()
listing = hub.history()
assert listing.count("demoted: exited with code 3, while version 1 ran well before and after") == 2

shutil.copy("older.json", "hub/history.json")
assert hub.history() == listing
earlier = len(hub.launches())
with hub.running():
    hub.wait_for_launches(earlier + 1)
    assert hub.peak_memory() < SMALL_MEMORY, hub.peak_memory()
assert hub.launches()[earlier:] == ["a"]
assert read_bytes("hub/working-copies/1/hub.conf") == b"a\n".ljust(LARGEST_SIZE, b"#")
