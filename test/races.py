#!/usr/bin/env python3
"""Runs real processes on one book at once, and kills some, to try the system's own locks."""
import random
import re
import subprocess
import time
from concurrent.futures import ThreadPoolExecutor

from program import PROGRAM, run

DESKS, ROUNDS, BATCH = 4, 25, 20


def listed_batches():
    """Returns each batch's lines, by its fixed charge. A batch has to be whole."""
    lines, batches = run("book", "list"), {}
    for number, line in enumerate(lines, start=1):
        batches.setdefault(int(re.match(rf"offer {number}: (\d+) ", line)[1]), []).append(line)
    assert all(len(batch) == BATCH for batch in batches.values())
    assert [line for batch in batches.values() for line in batch] == lines
    return batches


def work(desk):
    """Returns the batches that this desk was told of or saw, by their fixed charges."""
    rng, known = random.Random(desk), []
    for fixed in range(desk * ROUNDS, (desk + 1) * ROUNDS):
        with subprocess.Popen([PROGRAM, "book", "batch"], stdin=subprocess.PIPE,
                              stdout=subprocess.PIPE, text=True) as adding:
            for at in range(BATCH):
                limits = f" --min {rng.randrange(50)} --max {50 + at}" if at % 2 else ""
                adding.stdin.write(f"add {fixed} {rng.randrange(500)}{limits}\n")
            adding.stdin.close()
            is_killed = rng.randrange(3) == 0
            if is_killed:
                time.sleep(rng.random() / 100)
                adding.kill()
            lines = adding.stdout.read().splitlines()

        assert adding.returncode == 0 or (is_killed and adding.returncode == -9)
        if adding.returncode == 0:
            known.append((fixed, [line.removeprefix("added ") for line in lines]))
        known.extend(listed_batches().items())
    return known


run("book", "init")
with ThreadPoolExecutor(DESKS) as pool:
    known = [batch for batches in pool.map(work, range(DESKS)) for batch in batches]

final = listed_batches()
assert known and all(final[fixed] == lines for fixed, lines in known)
assert run("book", "check")[0].startswith(f"ok: {len(final) * BATCH:,} offers")
