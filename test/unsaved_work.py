#!/usr/bin/env python3
"""Ends runs that have unsaved changes, on real terminals and under the program's real limits."""
import json
import os
import pathlib
import shutil
import signal
import time

from on_terminal import Window

EXAMPLE = pathlib.Path(__file__).resolve().parent.parent / "examples/cedar-county.json"

# The worksheets are outside the working folder, where narrower limits would deny a copy.
LEVIES = pathlib.Path("levies").resolve()
LEVIES.mkdir()
os.mkdir("elsewhere")
os.chdir("elsewhere")


def with_unsaved_change(name):
    shutil.copy(EXAMPLE, LEVIES / name)
    window = Window([LEVIES / name])
    (LEVIES / name).write_text(EXAMPLE.read_text().replace("22.5", "25"))
    window.type("]")
    window.wait_for("SAVED")
    return window


def check_copy(name):
    assert sorted(path.name for path in LEVIES.glob(f"*{name}*")) == [name, f"{name}.unsaved-1"]
    kept = json.loads((LEVIES / f"{name}.unsaved-1").read_text())
    assert kept["cap"] == 22.5 and kept["districts"][0]["name"] == "Valley Fire"
    assert json.loads((LEVIES / name).read_text())["cap"] == 25


with with_unsaved_change("closed.json") as window:
    window.close()
    assert window.program.wait(60) == -signal.SIGHUP
check_copy("closed.json")
with Window([LEVIES / "closed.json"]) as window:
    window.wait_for("closed.json.unsaved-1")

# However long the end is held up after a signal, her changes are kept.
with with_unsaved_change("frozen.json") as window:
    window.freeze()
    window.program.terminate()
    time.sleep(6)
    window.close()
    assert window.program.wait(60) == -signal.SIGTERM
check_copy("frozen.json")

# What w writes over is kept first, whatever its size or its bytes, in a file like any new one.
os.umask(0o022)
with with_unsaved_change("private.json") as window:
    theirs = bytes(range(256)) * 40_000
    (LEVIES / "private.json").write_bytes(theirs)
    (LEVIES / "private.json").chmod(0o600)
    window.type("wq")
    while window.read():
        pass
    assert window.program.wait(60) == 0
kept = LEVIES / "private.json.unsaved-1"
assert kept.read_bytes() == theirs and kept.stat().st_mode & 0o777 == 0o644
assert json.loads((LEVIES / "private.json").read_text())["districts"][0]["name"] == "Valley Fire"
