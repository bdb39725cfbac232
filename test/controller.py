# A real service for the scripts to supervise. The first line of its settings says how it behaves.
import contextlib
import fcntl
import os
import signal
import subprocess
import sys
import time

from health_socket import connect

with open(sys.argv[1], "rb") as settings:
    behavior = settings.readline().strip().decode()

# Only one controller at a time can have the radio.
devices = []
if behavior.startswith("radio"):
    devices = [os.open(os.environ.get("RADIO", "radio"), os.O_CREAT)]
    fcntl.flock(devices[0], fcntl.LOCK_EX | fcntl.LOCK_NB)

has_expired = os.path.exists(f"{behavior}.expired")
os.chdir("/")
assert os.path.exists(os.environ["PROBATION_SETTINGS"])
assert int(os.environ["WATCHDOG_USEC"]) >= 2_000_000 and "WATCHDOG_PID" not in os.environ

notify = connect()

# It leaves a helper outside its own session, as a careless service might.
helper = subprocess.Popen(["sleep", "300"], start_new_session=True, pass_fds=devices)
if behavior == "radio-in-helper":
    os.close(devices[0])
print(behavior, os.getpid(), helper.pid, flush=True)

if has_expired:
    sys.exit(3)
if behavior == "crash":
    os.kill(os.getpid(), signal.SIGUSR1)


# Reports on each lamp as it shuts down, which is more than a socket's queue holds.
def save_lamps(*_):
    for lamp in range(2000):
        notify.send(f"STATUS=saving lamp {lamp}".encode())
    print("saved", flush=True)
    sys.exit()


if behavior == "talkative":
    signal.signal(signal.SIGTERM, save_lamps)
    signal.signal(signal.SIGUSR2, lambda *_: notify.send(b"WATCHDOG=trigger"))
notify.send(b"READY=1")
if behavior == "stuck":
    signal.signal(signal.SIGTERM, signal.SIG_IGN)
    time.sleep(300)

ready = time.monotonic()
give_up = ready + 300
if behavior == "heckled" and os.fork() == 0:
    while time.monotonic() < give_up:
        notify.send(b"hello")
    sys.exit()

while time.monotonic() < give_up:
    if behavior == "flood":
        notify.send(b"STATUS=" + b"x" * 1000)
    elif behavior in ["busy", "distracted"]:
        is_beating = behavior == "busy" or time.monotonic() < ready + 3
        notify.send(b"WATCHDOG=1" if is_beating else b"STATUS=busy")
        time.sleep(0.0005)
    else:
        with contextlib.suppress(OSError):  # It carries on if the wrapper has gone.
            notify.send(b"WATCHDOG=1")
        time.sleep(0.1)
