#!/usr/bin/env python3
"""Checks that a signal to a script's whole process group doesn't cost it its last lines."""
import json
import os
import pty
import signal
import subprocess

PROGRAM = os.environ["PROGRAM"]

# Starts a writer as README.md does, and waits until it has recorded a line.
START = """
exec 3> >("$PROGRAM" record store)
echo "begin signup pix" >&3
for _ in $(seq 600); do
  "$PROGRAM" report store --json | grep -q '"under_way":1' && break
  sleep 0.05
done
"""


def figures():
    """Returns the count and the operations under way."""
    [step] = json.loads(subprocess.check_output([PROGRAM, "report", "store", "--json"]))["steps"]
    return step["count"], step["under_way"]


def run(script, signal_to_send=None):
    """Returns a script's exit code once its writer, which shares its standard error, has ended."""
    process = subprocess.Popen(
        ["bash", "-c", script],
        stdout=subprocess.PIPE,
        stderr=subprocess.PIPE,
        start_new_session=True,
    )
    if signal_to_send:
        assert process.stdout.readline() == b"ready\n"
        os.killpg(process.pid, signal_to_send)
    process.communicate(timeout=60)
    return process.returncode


subprocess.run([PROGRAM, "init", "store"], check=True)

# A script that has a terminal of its own, as under `ssh -t`, hangs it up by finishing. That sends
# SIGHUP to the writer, which is still reading the last lines.
_terminal, its_end = pty.openpty()
many = 20000
take_terminal = f"exec 4<> {os.ttyname(its_end)}"
assert run(f"{take_terminal}{START} yes 'count signup pix' | head -n {many} >&3") == 0
assert figures() == (many, 0), figures()

# `timeout` and service managers stop the whole group, and the script counts that as it cleans up.
clean_up = "trap 'sleep 0.2; echo count signup pix >&3; exit 7' TERM"
script = f"{clean_up}{START} echo ready; sleep 30 3>&- & wait"
assert run(script, signal.SIGTERM) == 7
assert figures() == (many + 1, 0), figures()
