#!/usr/bin/env python3
"""Lines real processes up behind a lock, to try the system's own locks on a folder's bytes."""
import fcntl
import glob
import subprocess
import time

from program import PROGRAM, run


def has_a_lock(process):
    try:
        return any("lock:" in open(path).read() for path in glob.glob(f"/proc/{process.pid}/fdinfo/*"))
    except FileNotFoundError:
        return False


def start(command):
    """Returns once the command has its place. Where that can't be seen, 2 s will do."""
    process = subprocess.Popen([PROGRAM, "desk", *command.split()], stdout=subprocess.PIPE, text=True)
    deadline = time.monotonic() + 2
    while not has_a_lock(process) and time.monotonic() < deadline:
        time.sleep(0.01)
    return process


run("desk", "init")
with open("desk/pages") as pages:
    fcntl.flock(pages, fcntl.LOCK_EX)
    waiting = [start(command) for command in ["list", "add 1000 30", "list", "withdraw 1", "best 5"]]

answers = [process.communicate(timeout=60)[0] for process in waiting]
assert all(process.returncode == 0 for process in waiting)
assert answers[1] == "added offer 1: 1000 + 30 per ton\n"
assert answers[3] == "withdrew offer 1: 1000 + 30 per ton\n"
assert answers[4] == "no offers\n"
