# Helpers for scripts that run the built program, $PROGRAM, on controller.py.
import contextlib
import os
import shutil
import subprocess
import sys
import time

from processes import children_of

PROGRAM = os.environ["PROGRAM"]
CONTROLLER = os.path.join(os.path.dirname(os.path.abspath(__file__)), "controller.py")

# The memory of a small hub, and the largest settings that it accepts.
SMALL_MEMORY = 64 << 20
LARGEST_SIZE = SMALL_MEMORY // 64


# A folder with a history. The controller lists its launches in a file beside it.
class Hub:
    def __init__(self, name):
        self.name = name
        self.wrapper = None
        open(f"{name}.out", "w").close()

    # `behavior` is one of those in controller.py. The file is padded to `size` bytes.
    def submit(self, behavior, size=0, check=True, trials=None):
        with open(f"{self.name}.conf", "wb") as settings:
            settings.write(f"{behavior}\n".encode().ljust(size, b"#"))
        command = [PROGRAM, self.name, "submit", f"{self.name}.conf", "--again"]
        command += ["--trials", str(trials)] if trials else []
        return subprocess.run(command, check=check, capture_output=True, text=True)

    def withdraw(self, number):
        command = [PROGRAM, self.name, "withdraw", str(number)]
        return subprocess.run(command, capture_output=True, text=True)

    def history(self):
        return subprocess.check_output([PROGRAM, self.name, "history"], text=True)

    # The behavior that the controller saw at each launch.
    def launches(self):
        with open(f"{self.name}.out") as output:
            return [line.split()[0] for line in output]

    def service_pid(self):
        with open(f"{self.name}.out") as output:
            return int(output.readlines()[-1].split()[1])

    @contextlib.contextmanager
    def running(self, options="--probation 0.2s", log=None, service=(sys.executable, CONTROLLER)):
        command = [PROGRAM, self.name, "run", *options.split(), *service]
        with open(f"{self.name}.out", "a") as output:
            self.wrapper = subprocess.Popen([*command, "{settings}"], stdout=output, stderr=log)
        try:
            yield
        finally:
            self.wrapper.kill()
            self.wrapper.wait()

    # The wrapper's second process, which kills the service's if the first dies.
    def tracker_pid(self):
        [tracker] = children_of(self.wrapper.pid)
        return tracker

    # The most memory that the wrapper has held so far, in bytes.
    def peak_memory(self):
        with open(f"/proc/{self.wrapper.pid}/status") as status:
            return next(int(line.split()[1]) << 10 for line in status if line.startswith("VmHWM"))

    # Waits up to half a minute, in which the wrapper mustn't end.
    def wait_until(self, is_done):
        for _ in range(600):
            assert self.wrapper.poll() is None, f"the wrapper ended with {self.wrapper.returncode}"
            if is_done():
                return
            time.sleep(0.05)
        sys.exit(f"{self.name} is stuck after launching {self.launches()}:\n{self.history()}")

    # Waits until there have been at least this many launches in all.
    def wait_for_launches(self, count):
        self.wait_until(lambda: len(self.launches()) >= count)

    def wait_for_standing(self, number, standing):
        line = f"version {number} ({self.name}.conf): {standing}"
        self.wait_until(lambda: line in self.history())

    # Submits the first versions, which have these behaviors, and lets each pass. No wrapper is left
    # running.
    def trust(self, behaviors, size=0):
        with self.running():
            for number, behavior in enumerate(behaviors, 1):
                self.submit(behavior, size)
                self.wait_for_standing(number, "trusted")

    # Runs a wrapper until its first launch, and returns that launch's behavior.
    def boot_once(self):
        earlier = len(self.launches())
        with self.running():
            self.wait_for_launches(earlier + 1)
        [behavior] = self.launches()[earlier:]
        return behavior


# A small hub whose three trusted versions, "a" to "c", and whose candidate, "d", are as large as it
# accepts. Its history.json is copied to older.json.
def full_hub():
    os.environ["STET_MEMORY"] = str(SMALL_MEMORY)
    hub = Hub("hub")
    hub.trust(["a", "b", "c"], LARGEST_SIZE)
    hub.submit("d", LARGEST_SIZE)
    shutil.copy("hub/history.json", "older.json")
    return hub
