#!/usr/bin/env python3
"""Runs each of README.md's console examples in a shell, and expects the output that it shows."""
import os
import re
import subprocess
from pathlib import Path

project = Path(__file__).resolve().parent.parent
os.symlink(project / "examples", "examples")
os.mkdir("tmp")
os.symlink(os.environ["PROGRAM"], "tmp/main")

examples = re.findall(r"```console\n\$ (.*?)\n(.*?)```", (project / "README.md").read_text(), re.DOTALL)
assert examples
for command, shown in examples:
    printed = subprocess.getoutput(command) + "\n"
    assert printed == shown, f"{command} printed:\n{printed}"
