#!/usr/bin/env python3
"""Backs up and restores real stores with the very commands that README.md gives."""
import fcntl
import itertools
import json
import os
import random
import re
import shutil
import signal
import subprocess
import tempfile
import threading
import time
from concurrent.futures import ThreadPoolExecutor, wait
from pathlib import Path

PROGRAM = os.environ["PROGRAM"]
TOP = Path.cwd()
README = (Path(__file__).parent.parent / "README.md").read_text()
MAX_LABELS = 3

section = re.search(r"^### Backing up and restoring\n(.*?)^##", README, re.M | re.S)
assert section, "README.md doesn't say how to back up a store"
SCRIPT, BACK_UP, RESTORE = re.findall(r"^```\w+\n(.*?)^```", section[1], re.M | re.S)


def install(path, text):
    path.parent.mkdir(exist_ok=True)
    path.write_text(text)
    path.chmod(0o755)


def run(*arguments, lines="", exit_code=0):
    result = subprocess.run([PROGRAM, *arguments], input=lines, text=True, stdout=subprocess.PIPE)
    assert result.returncode == exit_code, (arguments, result.returncode)
    return result.stdout


def record(*counts):
    run("record", "figures", lines="".join(f"count {count}\n" for count in counts))


def counts(store="figures", exit_code=0):
    """Returns the count for each step and label."""
    steps = json.loads(run("report", store, "--json", exit_code=exit_code))["steps"]
    return {(step["step"], row["label"]): row["count"] for step in steps for row in step["labels"]}


def succeeds(commands):
    return subprocess.run(["sh", "-ec", commands]).returncode == 0


def start_afresh():
    """Moves to a new folder that has just an empty store."""
    os.chdir(tempfile.mkdtemp(prefix="a folder ", dir=TOP))
    run("init", "figures", "--max-labels", str(MAX_LABELS))


def check_restored(before, after):
    """Checks that `figures` lies between two reports, and keeps to its limit as labels arrive."""
    # A line that was being written as it was copied is warned of, until the first fold.
    is_cut = any(log.read_bytes()[-1:] not in b"\n" for log in Path("figures/writers").iterdir())
    found = counts(exit_code=int(is_cut))
    assert all(found.get(key, 0) >= count for key, count in before.items()), (before, found)
    assert all(count <= after.get(key, 0) for key, count in found.items()), (found, after)
    run("fold", "figures", exit_code=int(is_cut))
    assert counts() == found

    steps = {step for step, _ in after}
    record(*(f"{step} new{number}" for step in steps for number in range(MAX_LABELS + 1)))
    named = [step for step, label in counts() if label != "(overflow)"]
    assert all(named.count(step) <= MAX_LABELS for step in steps), counts()


def check_second_backup_counts_nothing_twice():
    start_afresh()
    record("signup pix 5")
    assert succeeds(BACK_UP)
    run("fold", "figures")
    record("signup pix")
    run("fold", "figures")

    # It's never mixed with the first.
    assert not succeeds(BACK_UP)
    assert counts("backup") == {("signup", "pix"): 5}
    assert sorted(os.listdir()) == ["backup", "figures"]

    os.rename("backup", "earlier")
    assert succeeds(BACK_UP)
    record("signup pix 10")
    assert succeeds(RESTORE)
    assert counts() == {("signup", "pix"): 6}


def back_up_with_pauses(at_pause):
    """Calls `at_pause` with the backup's process before and after each cp. Returns its status."""
    paused = TOP / "paused"
    path = f"{TOP}/pausing:{os.environ['PATH']}"
    backup = subprocess.Popen(
        ["sh", "-ec", BACK_UP], env={**os.environ, "PATH": path}, start_new_session=True
    )
    while backup.poll() is None:
        if paused.exists():
            at_pause(backup)
            paused.unlink()
        time.sleep(0.005)
    return backup.returncode


def check_backup_with_others_at_each_step():
    start_afresh()
    record("signup pix 5")
    run("fold", "figures")
    record("signup pix 2")
    before = counts()
    jobs = []

    def let_others_run(_):
        # Neither a report nor a label that has a place may wait. A new label and a fold may.
        record("signup pix")
        counts()
        for job, *arguments in (record, f"step{len(jobs)} card"), (run, "fold", "figures"):
            jobs.append(pool.submit(job, *arguments))
            wait(jobs[-1:], timeout=0.2)

    with ThreadPoolExecutor(100) as pool:
        assert back_up_with_pauses(let_others_run) == 0
    assert [job.result() for job in jobs]
    after = counts()
    assert succeeds(RESTORE)
    check_restored(before, after)


def check_killed_backup_leaves_none():
    start_afresh()
    record("signup pix 5")
    for pauses_to_pass in itertools.count():
        pauses = itertools.count()

        def kill(backup):
            if next(pauses) == pauses_to_pass:
                os.killpg(backup.pid, signal.SIGKILL)

        if back_up_with_pauses(kill) == 0:
            break
        assert not os.path.exists("backup")
        run("fold", "figures")
    assert pauses_to_pass > 0 and counts("backup") == {("signup", "pix"): 5}


def check_backups_of_a_busy_store():
    start_afresh()
    done = threading.Event()

    def write(script):
        # Each writer has a step of its own, so a line that's counted twice can't hide.
        for number in itertools.takewhile(lambda _: not done.is_set(), range(300)):
            record(f"job{script}-{number} pix", "signup pix")

    def write_without_a_break():
        writer = subprocess.Popen([PROGRAM, "record", "figures"], stdin=subprocess.PIPE)
        lines = "".join(f"count long{number} pix\n" for number in range(100)).encode()
        for _ in itertools.takewhile(lambda _: not done.wait(0.005), range(1000)):
            os.write(writer.stdin.fileno(), lines)
        writer.stdin.close()
        assert writer.wait() == 0

    def fold():
        while not done.is_set():
            process = subprocess.Popen([PROGRAM, "fold", "figures"])
            if random.random() < 0.5:
                time.sleep(random.uniform(0, 0.02))
                process.kill()
            assert process.wait() in (0, -9)

    bounds = []
    with ThreadPoolExecutor(4) as pool:
        jobs = [pool.submit(write, 0), pool.submit(write, 1)]
        jobs += [pool.submit(write_without_a_break), pool.submit(fold)]
        try:
            for number in range(15):
                before = counts()
                assert succeeds(BACK_UP)
                bounds.append((before, counts()))
                os.rename("backup", f"backup{number}")
        finally:
            done.set()
    for job in jobs:
        job.result()

    for number, (before, after) in enumerate(bounds):
        os.rename(f"backup{number}", "backup")
        assert succeeds(RESTORE)
        check_restored(before, after)
        shutil.rmtree("backup")
        shutil.rmtree("figures.old")


def check_line_that_is_being_written_is_left_out():
    start_afresh()
    record("signup pix 5")
    before = counts()
    [log] = Path("figures/writers").iterdir()
    with log.open("r+b") as writer:
        fcntl.flock(writer, fcntl.LOCK_EX)
        writer.write(writer.read()[:-1])
        writer.flush()
        assert counts() == before
        assert succeeds(BACK_UP)
    assert succeeds(RESTORE)
    check_restored(before, before)


def permissions():
    found = {path: path.stat() for path in [Path("figures"), *Path("figures").rglob("*")]}
    return {path: (stat.st_mode, stat.st_uid, stat.st_gid) for path, stat in found.items()}


def check_restored_store_is_shared_as_before():
    start_afresh()
    record("signup pix 5")
    subprocess.run("chown -fR 4242:4243 figures", shell=True)  # Only root may.
    assert succeeds("chmod -R g+w,o= figures; chmod g+s figures figures/writers")
    before = permissions()

    # Root's killed writer may leave a draft that nobody else can read, so none is copied.
    Path("figures/writers/ef90bf5f-2779-4ea5-b1de-599a83c39bc3.new").touch(0o600)
    assert succeeds(f"umask 077\n{BACK_UP}{RESTORE}")
    assert permissions() == before


def check_store_that_has_lost_a_part_has_no_backup():
    for name in "writers", "total", "labels", "ranges":
        start_afresh()
        record("signup pix 5")
        os.rename(f"figures/{name}", "aside")
        assert not succeeds(BACK_UP)
        assert sorted(os.listdir()) == ["aside", "figures"]


def check_link_in_place_of_writers_has_no_backup():
    start_afresh()
    record("signup pix 5")
    os.rename("figures/writers", "aside")
    os.symlink("../aside", "figures/writers")
    assert not succeeds(BACK_UP), counts("backup")
    assert sorted(os.listdir()) == ["aside", "figures"]


def check_nothing_may_stand_in_for_a_part_of_a_store():
    stand_ins = ["ln -s ../aside", 'ln -s "$PWD/aside"', "ln -s nowhere", "mkfifo"]
    for name in "writers", "total", "labels", "ranges":
        for stand_in in stand_ins + ["touch" if name == "writers" else "mkdir"]:
            start_afresh()
            record("signup pix 5")
            assert succeeds(f"mv figures/{name} aside; {stand_in} figures/{name}")
            assert not succeeds(BACK_UP), (name, stand_in)
            assert sorted(os.listdir()) == ["aside", "figures"]

    # The store's own folder may be a link.
    start_afresh()
    record("signup pix 5")
    assert succeeds(f"mv figures real; ln -s real figures\n{BACK_UP}")
    assert counts("backup") == {("signup", "pix"): 5}


install(TOP / "bin/copy-store", SCRIPT)
install(
    TOP / "pausing/cp",
    f"""#!/bin/sh
pause() {{ touch '{TOP}/paused'; while [ -e '{TOP}/paused' ]; do sleep 0.01; done; }}
pause && {shutil.which("cp")} "$@" && pause
""",
)
os.environ["PATH"] = f"{TOP}/bin:{os.environ['PATH']}"
check_second_backup_counts_nothing_twice()
check_backup_with_others_at_each_step()
check_killed_backup_leaves_none()
check_backups_of_a_busy_store()
check_line_that_is_being_written_is_left_out()
check_restored_store_is_shared_as_before()
check_store_that_has_lost_a_part_has_no_backup()
check_link_in_place_of_writers_has_no_backup()
check_nothing_may_stand_in_for_a_part_of_a_store()
