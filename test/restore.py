#!/usr/bin/env python3
"""Restores a backup as README.md says, while real commands are running and waiting."""
import os
import shutil
import subprocess
import time
from concurrent.futures import ThreadPoolExecutor

from program import attempt, run

DESKS, ROUNDS, ADDS = 4, 5, 5
RESTORE = """
test ! -e desk.new && cp -a backup desk.new && "$PROGRAM" desk.new check && sync &&
  flock desk/pages flock desk.new/pages sh -c 'mv -T desk desk.old && mv -T desk.new desk && sync'
"""


def listed(book):
    run(book, "check")
    return set(run(book, "list"))


def work(desk, restoring):
    """Returns each offer that was confirmed, and whether it was asked for after the restore."""
    confirmed = []
    while sum(is_after for _, is_after in confirmed) < ADDS:
        is_after = restoring.done()
        added = attempt("desk", f"add {desk} {len(confirmed)}")
        if added.returncode == 0:
            assert added.stderr == ""
            confirmed.append((added.stdout.strip().removeprefix("added "), is_after))
        else:
            assert added.returncode == 3 and added.stdout == "" and not is_after
    return confirmed


def restore():
    time.sleep(0.05)
    subprocess.run(RESTORE, shell=True, check=True, stdout=subprocess.DEVNULL)


run("desk", "init")
run("desk", "batch", (f"add {n * n} {201 - n}" for n in range(200)))
subprocess.run("flock -s desk/pages cp -a desk backup", shell=True, check=True)
saved = listed("backup")
for _ in range(ROUNDS):
    before = listed("desk")
    with ThreadPoolExecutor(DESKS + 1) as pool:
        restoring = pool.submit(restore)
        confirmed = sum(pool.map(work, range(DESKS), [restoring] * DESKS), [])
    restoring.result()

    old, new = listed("desk.old"), listed("desk")
    assert old >= before and new >= saved
    assert sorted([*old - before, *new - saved]) == sorted(offer for offer, _ in confirmed)
    assert all(offer in new for offer, is_after in confirmed if is_after)
    shutil.rmtree("desk.old")

# With desk.old in the way a restore fails and harms nothing, and README.md's way out of that works.
restore()
run("desk", "add 1 1")
before, old = listed("desk"), listed("desk.old")
for _ in range(2):
    assert subprocess.run(RESTORE, shell=True, capture_output=True).returncode == 1
    assert listed("desk") == before and listed("desk.old") == old and os.path.exists("desk.new")
shutil.rmtree("desk.new")
os.rename("desk.old", "older")
restore()
assert listed("desk") == saved and listed("desk.old") == before
