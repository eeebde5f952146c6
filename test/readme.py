#!/usr/bin/env python3
"""Runs README.md's `sh` blocks, and finds each `text` block in what the one before it printed."""
import os
import pathlib
import re
import subprocess

project = pathlib.Path(__file__).resolve().parent.parent
blocks = re.findall(r"^```(sh|text)\n(.*?)^```$", (project / "README.md").read_text(), re.M | re.S)
assert {kind for kind, _ in blocks} == {"sh", "text"}

# This starts in an empty folder, and the program is already built.
os.mkdir("tmp")
os.symlink(os.environ["PROGRAM"], "tmp/main")
os.symlink(project / "example", "example")

# A reader may well go through the example again.
for kind, text in blocks * 2:
    if kind == "sh":
        commands = text.replace("stet build\n", "")
        printed = subprocess.check_output(["sh", "-e", "-c", commands], text=True)
    else:
        assert text in printed, f"README.md shows:\n{text}\nbut the command printed:\n{printed}"
