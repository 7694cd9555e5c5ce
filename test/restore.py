#!/usr/bin/env python3
"""Restores a backup as README.md says, while real commands are running and waiting."""
import os
import shutil
import subprocess
import time
from concurrent.futures import ThreadPoolExecutor

DESKS, ROUNDS, ADDS = 4, 5, 5
RESTORE = """
test ! -e desk.new && cp -a backup desk.new && "$PROGRAM" desk.new check && sync &&
  flock desk/pages flock desk.new/pages sh -c 'mv -T desk desk.old && mv -T desk.new desk && sync'
"""


def run(book, *words, **options):
    return subprocess.run([os.environ["PROGRAM"], book, *words], capture_output=True, text=True,
                          **options)


def listed(book):
    run(book, "check", check=True)
    return set(run(book, "list", check=True).stdout.splitlines())


def work(desk, restoring):
    """Returns each offer that was confirmed, and whether it was asked for after the restore."""
    confirmed = []
    while sum(is_after for _, is_after in confirmed) < ADDS:
        is_after = restoring.done()
        added = run("desk", "add", str(desk), str(len(confirmed)))
        if added.returncode == 0:
            assert added.stderr == ""
            confirmed.append((added.stdout.strip().removeprefix("added "), is_after))
        else:
            assert added.returncode == 3 and added.stdout == "" and not is_after
    return confirmed


def restore():
    time.sleep(0.05)
    subprocess.run(RESTORE, shell=True, check=True, stdout=subprocess.DEVNULL)


run("desk", "init", check=True)
run("desk", "batch", input="".join(f"add {n * n} {201 - n}\n" for n in range(200)), check=True)
subprocess.run("flock -s desk/pages cp -a desk backup", shell=True, check=True)
saved = listed("backup")
for _ in range(ROUNDS):
    before = listed("desk")
    with ThreadPoolExecutor(DESKS + 1) as pool:
        restoring = pool.submit(restore)
        confirmed = sum(pool.map(work, range(DESKS), [restoring] * DESKS), [])
    restoring.result()

    old, new = listed("desk.old"), listed("desk")
    assert old >= before and new >= saved
    assert sorted([*old - before, *new - saved]) == sorted(offer for offer, _ in confirmed)
    assert all(offer in new for offer, is_after in confirmed if is_after)
    shutil.rmtree("desk.old")
