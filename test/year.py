#!/usr/bin/env python3
"""Runs an ordinary year through each command: 5 steps of 20 labels, with every figure every day."""
import json
import os
import resource
import subprocess
from collections import Counter
from datetime import date, timedelta

PROGRAM = os.environ["PROGRAM"]
DAYS = [date(2025, 1, 1) + timedelta(number) for number in range(365)]
NAMES = [f"step{step} label{label}" for step in range(5) for label in range(20)]
MILLISECONDS = [5, 20, 40, 90, 200, 400, 900, 2000, 4000, 9000, 20000, 40000]

# Each command takes under 1 s on a small machine. This leaves room for one that's slow and busy.
MAX_CPU_SECONDS = 4


def cpu_seconds():
    usage = resource.getrusage(resource.RUSAGE_CHILDREN)
    return usage.ru_utime + usage.ru_stime


def run(command, *options, lines=""):
    before = cpu_seconds()
    output = subprocess.check_output([PROGRAM, command, "store", *options], input=lines, text=True)
    spent = cpu_seconds() - before
    assert spent < MAX_CPU_SECONDS, (command, options, spent)
    return output


def expect_days(steps, days):
    assert len(steps) == 5
    for step in steps:
        assert len(step["labels"]) == 20 and step["count"] == 20 * 3 * days
        for row in step["labels"]:
            assert row["count"] == 3 * days
            assert [timing["times"] for timing in row["timings"]] == [days] * 12


one_day = [f"count {name} 3" for name in NAMES]
one_day += [f"time {name} {ms}ms" for name in NAMES for ms in MILLISECONDS]

run("init")
for days in (DAYS[1:], DAYS[:1]):  # The second fold starts from a full total.
    lines = "".join(f"at {day}T23:59:59-03:00 {line}\n" for day in days for line in one_day)
    run("record", lines=lines)
    run("fold")

expect_days(json.loads(run("report", "--json"))["steps"], 365)
expect_days(json.loads(run("report", "--json", "--from", "2025-12-01"))["steps"], 31)

for unit, name_of in [
    ("day", str),
    ("week", lambda day: str(day - timedelta(day.weekday()))),
    ("month", lambda day: str(day)[:7]),
]:
    sizes = Counter(map(name_of, DAYS))
    periods = json.loads(run("report", "--json", "--by", unit))["periods"]
    assert [period["period"] for period in periods] == sorted(sizes)
    for period in periods:
        expect_days(period["steps"], sizes[period["period"]])

    # Two headings, a blank line, and 13 lines for each label and each step's (all).
    assert run("report", "--by", unit).count("\n") == 3 + len(sizes) * 13 * 105
