#!/usr/bin/env python3
"""Opens the example county in the built program."""
import pathlib
import shutil

import on_terminal

shutil.copy(pathlib.Path(__file__).parent.parent / "examples/cedar-county.json", "county.json")
exit_code, drawn = on_terminal.run(["county.json"], "q")
assert exit_code == 0 and "Library" in drawn, drawn
