#!/usr/bin/env python3
# Runs the built program on a folder that an earlier release saved, in which every field of the
# history is used. The saved form mustn't change when a name in the code does.
import os
import pathlib
import time

from files import read
from hub import Hub

HISTORY = pathlib.Path(__file__).with_name("earlier_history.json").read_text()
MEMORY = '{"crc32":"8727eb28","history":{"serial":1,"bytes":67108864}}'
FILES = {
    "history.json": HISTORY,
    "history.spare.json": HISTORY,
    "memory.json": MEMORY,
    "memory.spare.json": MEMORY,
    "service.lock": "",
    "working-copies/1/hub.conf": "a",
    "working-copies/2/hub.conf": "b",
    "working-copies/4/hub.conf": "d",
    "working-copies/5/hub.conf": "e",
}
LISTING = """\
version 1 (hub.conf): trusted, and kept in reserve
  2027-01-07T16:54:22Z  submitted
  2027-01-07T16:54:22Z  trial 1: passed its probation
version 2 (hub.conf): trusted, and the one to fall back on
  2027-01-07T16:54:31Z  submitted
  2027-01-07T16:54:31Z  trial 1: passed its probation
version 3 (hub.conf): demoted
  2027-01-07T16:54:40Z  submitted
  2027-01-07T16:54:40Z  trial 1: passed its probation
  2027-01-07T16:55:11Z  demoted: exited with code 3, while version 2 ran well before and after
version 4 (hub.conf): withdrawn
  2027-01-07T16:55:15Z  submitted
  2027-01-07T16:55:15Z  trial 1: passed its probation
  2027-01-07T16:55:26Z  withdrawn
version 5 (hub.conf): rejected
  2027-01-07T16:55:24Z  submitted
  2027-01-07T16:55:24Z  trial 1: exited with code 3; rejected, as version 2 then ran well
"""

os.environ["STET_MEMORY"] = "64M"
folder = pathlib.Path("hub")
(folder / "history.lock").mkdir(parents=True)
for name, contents in FILES.items():
    (folder / name).parent.mkdir(parents=True, exist_ok=True)
    (folder / name).write_text(contents)

hub = Hub("hub")
assert hub.history() == LISTING, hub.history()
with open("log", "w") as log, hub.running("--watchdog 2s --probation 6s", log=log):
    hub.wait_until(hub.launches)
    time.sleep(3)  # The wrapper reads its files again after 2 s.
assert hub.launches() == ["b"], hub.launches()
assert "repaired" not in read("log")

# A repeat saves the history again, so that also shows that it's written as it was read.
assert hub.withdraw(4).stdout == "version 4 is withdrawn\n"
found = [path for path in folder.rglob("*") if path.is_file()]
assert {str(path.relative_to(folder)): path.read_text() for path in found} == FILES
