#!/usr/bin/env python3
# Tries the built program's commands with real signals, a linked folder and lost output.
import os
import signal
import subprocess
import time

from files import read, write
from hub import PROGRAM, Hub

OPTIONS = "--watchdog 2s --probation 6s"


# The controller prints "saved" when it gets SIGTERM.
def each_signal_cuts_a_trial_short():
    hub = Hub("signaled")
    hub.submit("talkative")
    for earlier, sent in enumerate([signal.SIGINT, signal.SIGHUP]):
        signal.signal(sent, signal.SIG_DFL)  # The wrapper would inherit it if it were ignored.
        with hub.running(OPTIONS):
            hub.wait_for_launches(2 * earlier + 1)
            time.sleep(2)
            hub.wrapper.send_signal(sent)
            assert hub.wrapper.wait(30) == -sent, hub.wrapper.returncode
    assert hub.launches() == ["talkative", "saved"] * 2, hub.launches()
    assert "unproven, with 1 trial left" in hub.history()
    assert hub.history().count("no result (still running, or cut short)") == 2, hub.history()


def folder_may_be_a_link():
    os.mkdir("elsewhere")
    os.symlink("elsewhere", "linked")
    hub = Hub("linked")
    with open("log", "w") as log:
        with hub.running(log=log):
            for number, key in enumerate("ab", 1):
                assert hub.submit(key).stderr == ""
                hub.wait_for_standing(number, "trusted")
        with hub.running(OPTIONS, log=log):
            hub.wait_until(lambda: len(hub.launches()) == 3)
            time.sleep(3)
            assert hub.withdraw(2).stderr == ""
            hub.wait_until(lambda: len(hub.launches()) == 4)
    assert hub.launches()[2:] == ["b", "a"], hub.launches()
    assert "repaired" not in read("log") and os.path.islink("linked")


def lost_output_loses_no_submission():
    hub = Hub("unheard")
    hub.submit("a")
    write("b.conf", "b")
    with open("/dev/full", "w") as full:
        for command in [["history"], ["submit", "b.conf"]]:
            assert subprocess.run([PROGRAM, hub.name, *command], stdout=full).returncode == 101
    assert "version 2 (b.conf): unproven, with 3 trials left" in hub.history(), hub.history()


each_signal_cuts_a_trial_short()
folder_may_be_a_link()
lost_output_loses_no_submission()
