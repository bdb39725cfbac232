# Helpers for scripts that run the built program, $PROGRAM, on controller.py.
import contextlib
import os
import subprocess
import sys
import time

PROGRAM = os.environ["PROGRAM"]
CONTROLLER = os.path.join(os.path.dirname(os.path.abspath(__file__)), "controller.py")


# A folder with a history. The controller lists its launches in a file beside it.
class Hub:
    def __init__(self, name):
        self.name = name
        self.wrapper = None
        open(f"{name}.out", "w").close()

    # `behavior` is one of those in controller.py. The file is padded to `size` bytes.
    def submit(self, behavior, size=0, check=True):
        with open(f"{self.name}.conf", "wb") as settings:
            settings.write(f"{behavior}\n".encode().ljust(size, b"#"))
        command = [PROGRAM, self.name, "submit", f"{self.name}.conf", "--again"]
        return subprocess.run(command, check=check, capture_output=True, text=True)

    def withdraw(self, number):
        command = [PROGRAM, self.name, "withdraw", str(number)]
        return subprocess.run(command, capture_output=True, text=True)

    def history(self):
        return subprocess.check_output([PROGRAM, self.name, "history"], text=True)

    # The behavior that the controller saw at each launch.
    def launches(self):
        with open(f"{self.name}.out") as output:
            return [line.split()[0] for line in output]

    def service_pid(self):
        with open(f"{self.name}.out") as output:
            return int(output.readlines()[-1].split()[1])

    @contextlib.contextmanager
    def running(self, options="--probation 0.2s", log=None, service=(sys.executable, CONTROLLER)):
        command = [PROGRAM, self.name, "run", *options.split(), *service]
        with open(f"{self.name}.out", "a") as output:
            self.wrapper = subprocess.Popen([*command, "{settings}"], stdout=output, stderr=log)
        try:
            yield
        finally:
            self.wrapper.kill()
            self.wrapper.wait()

    # The wrapper's second process, which kills the service's if the first dies.
    def tracker_pid(self):
        with open(f"/proc/{self.wrapper.pid}/task/{self.wrapper.pid}/children") as children:
            return int(children.read())

    # The most memory that the wrapper has held so far, in bytes.
    def peak_memory(self):
        with open(f"/proc/{self.wrapper.pid}/status") as status:
            return next(int(line.split()[1]) << 10 for line in status if line.startswith("VmHWM"))

    # Waits up to half a minute, in which the wrapper mustn't end.
    def wait_until(self, is_done):
        for _ in range(600):
            assert self.wrapper.poll() is None, f"the wrapper ended with {self.wrapper.returncode}"
            if is_done():
                return
            time.sleep(0.05)
        sys.exit(f"{self.name} is stuck after launching {self.launches()}:\n{self.history()}")

    def wait_for_standing(self, number, standing):
        line = f"version {number} ({self.name}.conf): {standing}"
        self.wait_until(lambda: line in self.history())

    # Leaves version 1, with the behavior "good", trusted and not running.
    def trust_first_version(self):
        self.submit("good")
        with self.running():
            self.wait_for_standing(1, "trusted")
