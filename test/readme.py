#!/usr/bin/env python3
"""Runs each command that README.md shows after a `$`, and compares its output with the lines below it."""
import os
import re
import subprocess
import textwrap
from pathlib import Path

PROJECT = Path(__file__).resolve().parent.parent

examples = re.findall(r"^    \$ (.*)\n((?:    .*\n)*)", (PROJECT / "README.md").read_text(), re.MULTILINE)
assert any("--after" in command for command, _ in examples), "no later round is shown"

for command, shown in examples:
    arguments = [os.environ["PROGRAM"] if word == "tmp/main" else word for word in command.split()]
    printed = subprocess.check_output(arguments, cwd=PROJECT, text=True)
    assert printed == textwrap.dedent(shown), f"{command} printed:\n{printed}"
