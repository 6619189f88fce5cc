#!/usr/bin/env python3
"""Runs the examples in README.md in order, and expects the output that it shows.

A csv block is saved under the last file name that the text before it gives."""
import os
import re
import shlex
import subprocess
from pathlib import Path

readme = (Path(__file__).resolve().parent.parent / "README.md").read_text(encoding="utf-8")
Path("family").mkdir()
commands = []
for before, kind, block in re.findall(r"(.*?)```(\w+)\n(.*?)```", readme, re.DOTALL):
    if kind == "csv":
        Path(re.findall(r"`(family/\w+\.csv)`", before)[-1]).write_text(block, encoding="utf-8")
        continue
    for example in block.split("$ giftdraw ")[1:]:
        line, shown = example.split("\n", 1)
        arguments = shlex.split(line)
        printed = subprocess.check_output([os.environ["PROGRAM"], *arguments], encoding="utf-8")
        assert printed == shown, f"giftdraw {line} printed:\n{printed}"
        commands.append(arguments[0])

assert set(commands) >= {"draw", "bought", "mend", "details"}
