#!/usr/bin/env python3
# Gives the built program's wrapper less memory than the shell that submits to it.
import os
from unittest import mock

from hub import Hub

MB = 1 << 20


def memory(size):
    return mock.patch.dict(os.environ, STET_MEMORY=str(size))


def boot(hub, size):
    earlier = len(hub.launches())
    with memory(size), hub.running():
        hub.wait_until(lambda: len(hub.launches()) > earlier)
    return hub.launches()[earlier]


def assert_refused(hub, size):
    before = hub.history()
    submission = hub.submit("large", size, check=False)
    assert submission.returncode == 1 and "too large" in submission.stderr, (size, submission)
    assert hub.history() == before


def small_wrapper():
    hub = Hub("small")
    with memory(64 * MB):
        hub.trust_first_version()
    assert_refused(hub, MB + 1)
    assert_refused(hub, 14_000_000)
    assert boot(hub, 64 * MB) == "good"
    with mock.patch.dict(os.environ, STET_MEMORY="64M"), hub.running():
        del os.environ["STET_MEMORY"]
        hub.wait_until(lambda: len(hub.launches()) == 3)
        assert_refused(hub, MB + 1)
        assert hub.submit("large", MB).stdout == "version 2 is submitted\n"
        hub.wait_for_standing(2, "trusted")


def raised_memory():
    hub = Hub("raised")
    with memory(64 * MB):
        hub.trust_first_version()
    boot(hub, 512 * MB)
    assert_refused(hub, 8 * MB + 1)
    hub.submit("large", 8 * MB)


small_wrapper()
raised_memory()
