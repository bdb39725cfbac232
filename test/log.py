#!/usr/bin/env python3
# Runs the built program with each kind of log that takes no more. It still has to fall back.
import contextlib
import os
import socket
import termios

from hub import Hub


# Writes until there's no more room.
def fill(log):
    os.set_blocking(log, False)
    with contextlib.suppress(BlockingIOError):
        while True:
            os.write(log, b"x")
    os.set_blocking(log, True)
    return log


def unread_pipe():
    _reader, writer = os.pipe()
    return fill(writer)


def closed_pipe():
    reader, writer = os.pipe()
    os.close(reader)
    return writer


# This is what systemd's journal gives a service.
def unread_socket():
    _reader, writer = (end.detach() for end in socket.socketpair())
    return fill(writer)


# As after Ctrl-S on a serial console.
def stopped_terminal():
    _keyboard, screen = os.openpty()
    termios.tcflow(screen, termios.TCOOFF)
    return screen


def full_disk():
    return os.open("/dev/full", os.O_WRONLY)


for open_log in [unread_pipe, closed_pipe, unread_socket, stopped_terminal, full_disk]:
    hub = Hub(open_log.__name__)
    hub.trust(["good"])
    hub.submit("crash")
    log = open_log()
    with hub.running(log=log):
        hub.wait_for_standing(2, "rejected")
        assert os.get_blocking(log), "the service shares the log, and its writes would fail"
    assert hub.launches() == ["good", "crash", "good"], hub.launches()
