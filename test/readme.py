#!/usr/bin/env python3
"""Runs each example in README.md that shows its output, and compares the two."""
import os
import re
import subprocess
from pathlib import Path

README = (Path(__file__).parent.parent / "README.md").read_text()

os.mkdir("bin")
os.symlink(os.environ["PROGRAM"], "bin/counters")
os.environ["PATH"] = f"{Path.cwd()}/bin:{os.environ['PATH']}"

examples = re.findall(r"^```sh\n([^`]*)^```\n```text\n([^`]*)^```", README, re.M)
assert examples, "README.md has no example"
for commands, shown in examples:
    printed = subprocess.check_output(["sh", "-ec", commands], text=True)
    assert printed == shown, (commands, printed)
