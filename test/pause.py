#!/usr/bin/env python3
# Stops and continues the built program, $PROGRAM, while a real service sends it messages. The
# service sends those signals itself, so they fall in the right places even on a busy machine.
import os
import signal
import socket
import subprocess
import sys
import time


def serve(script):
    notify = socket.socket(socket.AF_UNIX, socket.SOCK_DGRAM)
    notify.connect("\0" + os.environ["NOTIFY_SOCKET"][1:])
    while not os.path.exists(script + ".pid"):
        time.sleep(0.01)
    wrapper = int(open(script + ".pid").read())
    for step in open(script).read().split():
        if step.startswith("SIG"):
            os.kill(wrapper, signal.Signals[step])
        elif "=" in step:
            notify.send(step.encode())
        else:
            time.sleep(float(step))


# Returns the history once the first trial has an outcome.
def first_trial(name, options, script):
    program = os.environ["PROGRAM"]
    with open(name + ".conf", "w") as settings:
        settings.write(script)
    subprocess.run([program, name, "submit", name + ".conf"], check=True)
    service = [sys.executable, os.path.abspath(__file__), name + ".conf"]
    wrapper = subprocess.Popen([program, name, "run", *options.split(), *service])
    try:
        with open("pid", "w") as pid:
            pid.write(str(wrapper.pid))
        os.rename("pid", name + ".conf.pid")
        for _ in range(600):
            history = subprocess.check_output([program, name, "history"], text=True)
            if "trial 1:" in history and "no result" not in history:
                return history
            time.sleep(0.1)
        sys.exit(f"{name} never had an outcome")
    finally:
        wrapper.kill()
        wrapper.wait()


def check(name, options, script, outcome):
    history = first_trial(name, options, script)
    assert f"trial 1: {outcome}" in history, history


if len(sys.argv) > 1:
    serve(sys.argv[1])
else:
    # It complains halfway through the probation, just after a heartbeat.
    check(
        "complaint",
        "--watchdog 10s --probation 3s",
        "READY=1 1.5 SIGSTOP 0.1 WATCHDOG=1 WATCHDOG=trigger 2 SIGCONT 60",
        "said it was unhealthy",
    )

    # It's silent for more than a watchdog period, and exits before it has made up for that.
    check(
        "silence",
        "--watchdog 4s --probation 8s",
        "READY=1 0.2 WATCHDOG=1 0.03 SIGSTOP 0.03 WATCHDOG=1 3 SIGCONT 1.5" + " WATCHDOG=1 0.2" * 28,
        "exited with code 0",
    )

    # With no pause, it passes, though it exits just after its last heartbeat.
    check(
        "brief",
        "--watchdog 4s --probation 1s",
        "READY=1" + " 0.1 WATCHDOG=1" * 15,
        "passed its probation",
    )
