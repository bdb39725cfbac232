#!/usr/bin/env python3
# Kills both of the built program's processes, so that a real service outlives them.
import atexit
import os
import shutil
import signal
import subprocess
import sys
import time

from files import read
from hub import CONTROLLER, Hub
from processes import adopt_orphans, children_of, is_running

adopt_orphans()  # So as to leave none running, whatever fails.


@atexit.register
def kill_children():
    while children := children_of(os.getpid()):
        os.kill(children[0], signal.SIGKILL)
        os.waitpid(children[0], 0)


def kill_both(hub):
    hub.wrapper.send_signal(signal.SIGSTOP)  # So that neither sees the other die.
    os.kill(hub.tracker_pid(), signal.SIGKILL)
    hub.wrapper.kill()


def controller_under_script():
    def script(radio):
        return ["sh", "-c", f'RADIO={radio} "$@"; echo ended >&2', "sh", sys.executable, CONTROLLER]

    hub, other = Hub("hub"), Hub("other")
    other.submit("radio")
    with other.running(service=script("other-radio")):
        with hub.running(service=script("radio")):
            for number in [1, 2]:
                hub.submit(f"radio-{number}")
                hub.wait_for_standing(number, "trusted")
            leftover = hub.service_pid()
            kill_both(hub)

        assert is_running(leftover)
        with open("log", "w") as log, hub.running(service=script("radio"), log=log):
            hub.wait_until(lambda: len(hub.launches()) == 3)
            assert not is_running(leftover)
            hub.withdraw(2)
            hub.wait_until(lambda: len(hub.launches()) == 4)
        assert hub.launches()[2:] == ["radio-2", "radio-1"] and "exited" not in read("log")
        assert other.launches() == ["radio"] and is_running(other.service_pid())


HOLDERS = [sys.executable, os.path.join(os.path.dirname(CONTROLLER), "holders.py")]


def expect_free_devices(hub, launches):
    hub.wait_until(lambda: len(hub.launches()) == launches)
    assert set(hub.launches()) == {"0"}, hub.launches()


# Whatever is killed, no launch finds a device held by an earlier one.
def hidden_helpers():
    hub = Hub("hidden")
    hub.submit("good")
    with hub.running(service=HOLDERS):
        hub.wait_for_standing(1, "trusted")
        os.kill(hub.tracker_pid(), signal.SIGKILL)
        expect_free_devices(hub, 2)
        kill_both(hub)

    with hub.running(service=HOLDERS):
        expect_free_devices(hub, 3)
        kill_both(hub)

    for ending in ["", ".out"]:
        os.rename(f"hidden{ending}", f"moved{ending}")
    hub.name = "moved"
    with hub.running(service=HOLDERS):
        expect_free_devices(hub, 4)


def removed_lock():
    hub = Hub("unlocked")
    hub.submit("radio")
    with hub.running():
        hub.wait_for_standing(1, "trusted")
        kill_both(hub)
    os.remove("unlocked/service.lock")
    with open("log", "w") as log, hub.running(log=log):
        hub.wait_until(lambda: len(hub.launches()) == 2)
    assert "exited" not in read("log"), read("log")


# Each of these has something in common with a launch, but no launch from this folder started it.
def bystanders():
    hub, twin = Hub("watched"), Hub("twin")
    hub.submit("good")
    with hub.running():
        hub.wait_for_standing(1, "trusted")
        shutil.copytree(hub.name, twin.name)
        variables = read(f"/proc/{hub.service_pid()}/environ").split("\0")
        hub.wrapper.terminate()
        hub.wrapper.wait()

    documented = ("PROBATION_SETTINGS=", "PROBATION_VERSION=", "NOTIFY_SOCKET=", "WATCHDOG_USEC=")
    imitation = [variable for variable in variables if variable.startswith(documented)]
    commands = [
        ["env", *imitation, "sleep", "300"],
        ["sh", "-c", "cd watched; exec sleep 300 3<> service.lock"],
        ["sh", "-c", "exec 3<> watched/service.lock; flock 3; touch locked; exec sleep 300"],
    ]
    strangers = [subprocess.Popen(command) for command in commands]
    with twin.running():
        twin.wait_until(lambda: twin.launches() and os.path.exists("locked"))
        began = time.monotonic()
        with open("log", "w") as log, hub.running(log=log):
            hub.wait_until(lambda: len(hub.launches()) == 2)
        assert time.monotonic() - began > 10 and "may still be running" in read("log")
        assert twin.launches() == ["good"] and is_running(twin.service_pid())
    assert all(stranger.poll() is None for stranger in strangers)


hidden_helpers()
removed_lock()
bystanders()
controller_under_script()
