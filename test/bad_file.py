#!/usr/bin/env python3
# Spoils real files under the built program, one at a time.
import os

from hub import Hub


def read(path):
    try:
        with open(path, "rb") as file:
            return file.read()
    except FileNotFoundError:
        return None


# As flash does, this leaves the file's size and time as they were.
def flip_bit(path):
    before = os.stat(path)
    with open(path, "r+b") as file:
        file.seek(before.st_size // 2)
        file.write(bytes([read(path)[before.st_size // 2] ^ 1]))
    os.utime(path, ns=(before.st_atime_ns, before.st_mtime_ns))


def cut_in_half(path):
    os.truncate(path, os.path.getsize(path) // 2)


hub = Hub("hub")
hub.trust_first_version()
listing = hub.history()
paths = [os.path.join(folder, name) for folder, _, names in os.walk("hub") for name in names]
sound = {path: read(path) for path in paths if read(path)}
assert len(sound) == 5, sound

for path in sound:
    for spoil in [flip_bit, cut_in_half, os.remove]:
        spoil(path)
        assert hub.history() == listing
        earlier = len(hub.launches())
        with hub.running():
            hub.wait_until(lambda: len(hub.launches()) > earlier)
        assert read(path) == sound[path] and hub.launches()[earlier:] == ["good"]

earlier = len(hub.launches())
with hub.running():
    hub.wait_until(lambda: len(hub.launches()) > earlier)
    for path in sound:
        flip_bit(path)
        hub.wait_until(lambda: read(path) == sound[path])
assert hub.launches()[earlier:] == ["good"] and hub.history() == listing
