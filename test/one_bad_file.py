#!/usr/bin/env python3
# Spoils real files under the built program, one at a time.
import os

from files import flip_bit, read_bytes
from hub import Hub


def cut_in_half(path):
    os.truncate(path, os.path.getsize(path) // 2)


hub = Hub("hub")
hub.trust(["good"])
listing = hub.history()
paths = [os.path.join(folder, name) for folder, _, names in os.walk("hub") for name in names]
sound = {path: read_bytes(path) for path in paths if read_bytes(path)}
assert len(sound) == 5, sound

for path in sound:
    for spoil in [flip_bit, cut_in_half, os.remove]:
        spoil(path)
        assert hub.history() == listing
        assert hub.boot_once() == "good" and read_bytes(path) == sound[path]

earlier = len(hub.launches())
with hub.running():
    hub.wait_for_launches(earlier + 1)
    for path in sound:
        flip_bit(path)
        hub.wait_until(lambda: read_bytes(path) == sound[path])
assert hub.launches()[earlier:] == ["good"] and hub.history() == listing
