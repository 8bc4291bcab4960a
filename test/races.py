#!/usr/bin/env python3
"""Runs real writers, folds and reports at once, and kills most of the folds partway."""
import json
import os
import random
import subprocess
import threading
import time
from concurrent.futures import ThreadPoolExecutor

PROGRAM = os.environ["PROGRAM"]
SCRIPTS = 4
WRITERS_PER_SCRIPT = 200
MAX_LABELS = 5

# Each script has only its own items to change.
started = [0] * SCRIPTS
finished = [0] * SCRIPTS
done = threading.Event()


def run(*arguments, lines=""):
    return subprocess.run(
        [PROGRAM, *arguments], input=lines, text=True, stdout=subprocess.PIPE, check=True
    ).stdout


def figures():
    """Returns the count for each label, and for "(all)"."""
    counts = {"(all)": 0}
    for step in json.loads(run("report", "store", "--json"))["steps"]:
        counts = {row["label"]: row["count"] for row in step["labels"]}
        assert sum(counts.values()) == step["count"], step
        assert len(counts.keys() - {"(overflow)"}) <= MAX_LABELS, step
        counts["(all)"] = step["count"]
    return counts


def figures_by_day():
    """Returns the count for each day and label."""
    periods = json.loads(run("report", "store", "--json", "--by", "day"))["periods"]
    return {
        (period["period"], row["label"]): row["count"]
        for period in periods
        for row in period["steps"][0]["labels"]
    }


def day_of(script):
    return f"2026-12-0{script + 1}"


def write(script):
    for number in range(WRITERS_PER_SCRIPT):
        line = f"at {day_of(script)}T12:00:00Z count signup label{script}-{number % 3}\n"
        started[script] += 1
        run("record", "store", lines=line)
        finished[script] += 1


def fold():
    while not done.is_set():
        process = subprocess.Popen([PROGRAM, "fold", "store"])
        if random.random() < 0.8:
            time.sleep(random.uniform(0, 0.01))
            process.kill()
        assert process.wait() in (0, -9)


def report():
    last = {}
    while not done.is_set():
        least = sum(finished)
        counts = figures()
        most = sum(started)
        assert least <= counts["(all)"] <= most, (least, counts, most)
        assert all(counts.get(label, 0) >= count for label, count in last.items()), (last, counts)
        last = counts


def report_by_day():
    last = {}
    while not done.is_set():
        least = list(finished)
        counts = figures_by_day()
        for script in range(SCRIPTS):
            count = sum(count for (day, _), count in counts.items() if day == day_of(script))
            assert least[script] <= count <= started[script], (least, counts, started)
        assert all(counts.get(key, 0) >= count for key, count in last.items()), (last, counts)
        last = counts


run("init", "store", "--max-labels", str(MAX_LABELS))
with ThreadPoolExecutor(SCRIPTS + 5) as pool:
    others = [pool.submit(job) for job in (fold, fold, report, report, report_by_day)]
    try:
        list(pool.map(write, range(SCRIPTS)))
    finally:
        done.set()
    for other in others:
        other.result()

before = figures()
assert before["(all)"] == SCRIPTS * WRITERS_PER_SCRIPT, before
run("fold", "store")
assert figures() == before
assert os.listdir("store/writers") == []
