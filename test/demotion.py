#!/usr/bin/env python3
# Has the built program demote two real versions, with the largest settings that a small hub accepts
# in the current version, both reserves and a candidate.
import os
import shutil

from hub import Hub

MEMORY = 64 << 20
SIZE = MEMORY // 64
os.environ["STET_MEMORY"] = str(MEMORY)

hub = Hub("hub")
with hub.running():
    for number, key in enumerate("abc", 1):
        hub.submit(key, SIZE)
        hub.wait_for_standing(number, "trusted")

hub.submit("d", SIZE)
shutil.copy("hub/history.json", "older.json")
os.truncate("hub/working-copies/1/hub.conf", SIZE // 2)
for key in "bcd":
    open(f"{key}.expired", "w").close()

with hub.running():
    for number, standing in [(3, "demoted"), (2, "demoted"), (4, "rejected")]:
        hub.wait_for_standing(number, standing)
    assert hub.peak_memory() < MEMORY, hub.peak_memory()
assert "".join(hub.launches()[3:]) == "d" + "cccbaca" + "bbbaba" + "da", hub.launches()
listing = hub.history()
assert listing.count("demoted: exited with code 3, while version 1 ran well before and after") == 2

shutil.copy("older.json", "hub/history.json")
assert hub.history() == listing
earlier = len(hub.launches())
with hub.running():
    hub.wait_until(lambda: len(hub.launches()) > earlier)
    assert hub.peak_memory() < MEMORY, hub.peak_memory()
assert hub.launches()[earlier:] == ["a"]
with open("hub/working-copies/1/hub.conf", "rb") as settings:
    assert settings.read() == b"a\n".ljust(SIZE, b"#")
