#!/usr/bin/env python3
"""Backs up and restores real stores with the very commands that README.md gives."""
import json
import os
import re
import subprocess
import tempfile
from pathlib import Path

PROGRAM = os.environ["PROGRAM"]
TOP = Path.cwd()
README = (Path(__file__).parent.parent / "README.md").read_text()
MAX_LABELS = 3

section = re.search(r"^### Backing up and restoring\n(.*?)^##", README, re.M | re.S)
assert section, "README.md doesn't say how to back up a store"
SCRIPT, BACK_UP, RESTORE = re.findall(r"^```\w+\n(.*?)^```", section[1], re.M | re.S)


def install(path, text):
    path.parent.mkdir(exist_ok=True)
    path.write_text(text)
    path.chmod(0o755)


def run(*arguments, lines=""):
    return subprocess.run(
        [PROGRAM, *arguments], input=lines, text=True, stdout=subprocess.PIPE, check=True
    ).stdout


def record(*labels, store="figures"):
    run("record", store, lines="".join(f"count signup {label}\n" for label in labels))


def counts(store="figures"):
    steps = json.loads(run("report", store, "--json"))["steps"]
    return {row["label"]: row["count"] for step in steps for row in step["labels"]}


def succeeds(commands):
    return subprocess.run(["sh", "-ec", commands]).returncode == 0


def start_afresh():
    """Moves to a new folder that has just an empty store."""
    os.chdir(tempfile.mkdtemp(prefix="a folder ", dir=TOP))
    run("init", "figures", "--max-labels", str(MAX_LABELS))


def check_second_backup_counts_nothing_twice():
    start_afresh()
    record("pix 5")
    assert succeeds(BACK_UP)
    run("fold", "figures")
    record("pix")
    run("fold", "figures")

    # It's never mixed with the first.
    assert not succeeds(BACK_UP)
    assert counts("backup") == {"pix": 5} and sorted(os.listdir()) == ["backup", "figures"]

    os.rename("backup", "earlier")
    assert succeeds(BACK_UP)
    record("pix 10")
    assert succeeds(RESTORE)
    assert counts() == {"pix": 6}


install(TOP / "bin/copy-store", SCRIPT)
os.environ["PATH"] = f"{TOP}/bin:{os.environ['PATH']}"
check_second_backup_counts_nothing_twice()
