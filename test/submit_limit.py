#!/usr/bin/env python3
# Gives the built program's wrapper less memory than the shell that submits to it, and checks the
# size of the largest file that's accepted.
import os
import pathlib
import shutil
from unittest import mock

from files import flip_bit
from hub import Hub

MB = 1 << 20


def memory(size):
    return mock.patch.dict(os.environ, STET_MEMORY=str(size))


def boot(hub, size):
    with memory(size):
        return hub.boot_once()


def assert_refused(hub, size):
    before = hub.history()
    submission = hub.submit("large", size, check=False)
    assert submission.returncode == 1 and "too large" in submission.stderr, (size, submission)
    assert hub.history() == before


def small_wrapper():
    hub = Hub("small")
    with memory(64 * MB):
        hub.trust(["good"])
    assert_refused(hub, MB + 1)
    assert_refused(hub, 14_000_000)
    assert boot(hub, 64 * MB) == "good"
    with mock.patch.dict(os.environ, STET_MEMORY="64M"), hub.running():
        del os.environ["STET_MEMORY"]
        hub.wait_until(lambda: len(hub.launches()) == 3)
        assert_refused(hub, MB + 1)
        assert hub.submit("large", MB).stdout == "version 2 is submitted\n"
        hub.wait_for_standing(2, "trusted")


def raised_memory():
    hub = Hub("raised")
    with memory(64 * MB):
        hub.trust(["good"])
    boot(hub, 512 * MB)
    assert_refused(hub, 8 * MB + 1)
    hub.submit("large", 8 * MB)


# In a record of the memory, that changes the figure, and leaves the JSON well formed.
def flip_last_digit(path, _older):
    flip_bit(path, at=-3)


def remove(path, _older):
    path.unlink()


def put_back(path, older):
    shutil.copy(older, path)


def link_to_older(path, older):
    path.unlink()
    path.symlink_to(older.absolute())


# Whichever file goes bad, and however, the largest file that's accepted is a 64th of the smaller
# of the last wrapper's memory and the submitter's.
def exact_limit(earlier, last, own):
    hub = Hub(f"{earlier}-{last}-{own}")
    with memory(earlier * MB):
        hub.trust(["good"])
    older = shutil.copytree(hub.name, pathlib.Path(f"{hub.name}-older"))
    boot(hub, last * MB)
    sound = shutil.copytree(hub.name, pathlib.Path(f"{hub.name}-sound"))
    limit = min(last, own) * MB // 64
    for name in [path.relative_to(sound) for path in sound.rglob("*") if path.is_file()]:
        for spoil in [flip_last_digit, remove, put_back, link_to_older]:
            shutil.rmtree(hub.name)
            shutil.copytree(sound, hub.name)
            spoil(hub.name / name, older / name)
            with memory(own * MB):
                assert_refused(hub, limit + 1)
                hub.submit("large", limit)


# A wrapper that's still waiting for its first version counts too.
def empty_folder():
    hub = Hub("empty")
    with memory(64 * MB), hub.running():
        hub.wait_until(lambda: os.path.exists("empty/memory.spare.json"))
    assert_refused(hub, MB + 1)


for sizes in [(128, 64, 256), (64, 128, 256), (64, 128, 96)]:
    exact_limit(*sizes)
empty_folder()
small_wrapper()
raised_memory()
