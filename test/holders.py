# A service for leftovers.py, whose helpers each hold a device, and hide in every way but the one
# that README.md says can escape. It prints how many devices an earlier launch still held.
import fcntl
import itertools
import os
import signal
import time

from health_socket import connect

signal.signal(signal.SIGTERM, signal.SIG_IGN)


def hold(device, keeps_variables, keeps_descriptor, leaves_session):
    if leaves_session:
        os.setsid()
    if not keeps_descriptor:
        os.close(3)
    os.set_inheritable(device, True)
    os.execvpe("sleep", ["sleep", "300"], os.environ if keeps_variables else {})


# Returns once the helper has hidden, and its parent has ended or is waiting for it.
def start_helper(device, is_orphan, *ways):
    hidden, hiding = os.pipe()
    parent = os.fork()
    if parent == 0:
        if os.fork() == 0:
            hold(device, *ways)
        os.close(hiding)
        if not is_orphan:
            os.wait()
        os._exit(0)
    os.close(hiding)
    os.read(hidden, 1)
    if is_orphan:
        os.waitpid(parent, 0)


still_held = 0
for index, ways in enumerate(itertools.product([False, True], repeat=4)):
    is_orphan, keeps_variables, keeps_descriptor, _ = ways
    if is_orphan and not keeps_variables and not keeps_descriptor:
        continue
    device = os.open(f"device-{index}", os.O_CREAT)
    try:
        fcntl.flock(device, fcntl.LOCK_EX | fcntl.LOCK_NB)
    except BlockingIOError:
        still_held += 1
    start_helper(device, *ways)
    os.close(device)
print(still_held, os.getpid(), flush=True)

notify = connect()
for _ in range(3000):
    notify.send(b"READY=1\nWATCHDOG=1")
    time.sleep(0.1)
