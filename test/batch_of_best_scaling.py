#!/usr/bin/env python3
"""Runs a batch of `best` on books of up to a million offers with limits, and compares the times."""
from program import run, run_timed

CARGOES = range(1, 50_000, 250)


def ship(number):
    return number * 7919 % 100_000, 10 + number * 31 % 80, 1000 + number * 13 % 50_000


def seconds_for_each_offer(had, count):
    added = map(ship, range(had + 1, count + 1))
    run("book", "batch", ("add {} {} --max {}".format(*terms) for terms in added))
    answers, seconds = run_timed("book", "batch", (f"best {tons}" for tons in CARGOES))

    tons, ships = CARGOES[-1], enumerate(map(ship, range(1, count + 1)), start=1)
    _, winner = min((fixed + rate * tons, at) for at, (fixed, rate, most) in ships if tons <= most)
    assert len(answers) == len(CARGOES) and answers[-1].startswith(f"offer {winner}:")
    return seconds / count


run("book", "init")
usual = seconds_for_each_offer(0, 100_000)

# Outgrowing the processor's cache can double it. Reading the pages again for each cargo is far worse.
for had, count in [(100_000, 110_000), (110_000, 1_000_000)]:
    ratio = seconds_for_each_offer(had, count) / usual
    print(f"{count:,} offers: {ratio:.1f} times as long for each")
    assert ratio < 4
