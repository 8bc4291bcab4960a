#!/usr/bin/env python3
"""Changes the limit under real writers that keep running, and kills some of the runs partway."""
import json
import os
import random
import subprocess
import time

PROGRAM = os.environ["PROGRAM"]
WRITERS = 4
ROUNDS = 40


def run(*arguments):
    return subprocess.run([PROGRAM, *arguments], text=True, capture_output=True)


def has_limit(limit):
    return run("init", "store", "--max-labels", str(limit)).returncode == 0


def send(lines):
    """Gives each writer these lines, with its own number in place of WRITER."""
    for number, writer in enumerate(writers):
        writer.stdin.write(lines.replace("WRITER", str(number)))
        writer.stdin.flush()


def rows_once_counted(count):
    """Waits for the step's count to reach this, and returns each row's count and operations."""
    deadline = time.monotonic() + 30
    while True:
        for step in json.loads(run("report", "store", "--json").stdout)["steps"]:
            if step["count"] == count:
                return {row["label"]: (row["count"], row["under_way"]) for row in step["labels"]}
        assert time.monotonic() < deadline, count
        time.sleep(0.005)


assert run("init", "store", "--max-labels", "0").returncode == 0
writers = [
    subprocess.Popen([PROGRAM, "record", "store"], stdin=subprocess.PIPE, text=True)
    for _ in range(WRITERS)
]
last = {}
for limit in range(1, ROUNDS + 1):
    # The step is full, so these go to overflow, unless the raise comes first.
    send(f"begin signup label{limit}-WRITER\n")
    raising = subprocess.Popen([PROGRAM, "limit", "store", str(limit)])
    time.sleep(random.uniform(0, 0.005))
    raising.kill()
    if raising.wait() != 0:
        assert has_limit(limit - 1) or has_limit(limit)
        assert run("limit", "store", str(limit)).returncode == 0

    # One of these gets the new place, unless lowering the limit comes first.
    send(f"count signup label{limit}-WRITER\n")
    lowered = run("limit", "store", str(limit - 1)).returncode
    rows = rows_once_counted((2 * limit - 1) * WRITERS)
    assert lowered in (0, 3)
    limit_now = limit - 1 if lowered == 0 else limit
    assert has_limit(limit_now) and len(rows.keys() - {"(overflow)"}) == limit_now, rows

    assert run("limit", "store", str(limit)).returncode == 0
    send(f"end signup label{limit}-WRITER\ncount signup label{limit}-WRITER\n")
    rows = rows_once_counted(2 * limit * WRITERS)
    assert len(rows.keys() - {"(overflow)"}) == limit, rows
    assert all(under_way == 0 for _, under_way in rows.values()), rows
    assert all(rows[label] >= figures for label, figures in last.items()), (last, rows)
    last = rows

for writer in writers:
    writer.stdin.close()
    assert writer.wait() == 0
