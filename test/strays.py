#!/usr/bin/env python3
# Puts a real link, file or folder in place of each thing in a folder, under the built program, whose
# limits treat links in ways that the simulated machine doesn't.
import os
import pathlib
import shutil
from concurrent.futures import ThreadPoolExecutor

from hub import Hub

RECORDS = ["history.json", "history.spare.json"]

original = Hub("original")
original.trust(["a", "b"])
listing = original.history()
outside = pathlib.Path("outside").absolute()
outside.mkdir()
(outside / "original.conf").write_text("other")


def plant(stray, path):
    if stray == "file":
        path.write_text("stray")
    elif stray == "folder":
        path.mkdir()
    elif stray == "outside":
        path.symlink_to(outside)
    else:
        path.symlink_to(os.path.abspath(f"{path.parts[0]}/{stray}"))


def update_despite(index, name, stray):
    hub = Hub(f"hub{index}")
    shutil.copytree("original", hub.name)
    path = pathlib.Path(hub.name, name)
    shutil.rmtree(path) if path.is_dir() else path.unlink()
    plant(stray, path)
    assert hub.history() == listing, (name, stray)
    with hub.running():
        hub.wait_until(hub.launches)
        assert hub.withdraw(2).returncode == 0, (name, stray)
        hub.wait_until(lambda: len(hub.launches()) == 2)
        hub.submit("c")
        hub.wait_until(lambda: len(hub.launches()) == 3)
    assert hub.launches() == ["b", "a", "c"], (name, stray, hub.launches())
    assert not any(left.is_symlink() for left in pathlib.Path(hub.name).rglob("*")), (name, stray)


names = [str(path.relative_to("original")) for path in pathlib.Path("original").rglob("*")]
strays = ["file", "folder", "outside", *RECORDS]
cases = [(name, stray) for name in names for stray in strays if name != stray]
with ThreadPoolExecutor(5) as pool:
    list(pool.map(lambda index: update_despite(index, *cases[index]), range(len(cases))))
assert [(path.name, path.read_text()) for path in outside.iterdir()] == [("original.conf", "other")]
