#!/usr/bin/env python3
"""Runs a batch of `best` on books of up to a million offers with limits, and compares the times."""
import os
import resource
import subprocess

CARGOES = range(1, 50_000, 250)


def cpu_seconds():
    used = resource.getrusage(resource.RUSAGE_CHILDREN)
    return used.ru_utime + used.ru_stime


def run(command, lines=()):
    done = subprocess.run([os.environ["PROGRAM"], "book", command], text=True, check=True,
                          input="".join(f"{line}\n" for line in lines), stdout=subprocess.PIPE)
    return done.stdout.splitlines()


def ship(number):
    return number * 7919 % 100_000, 10 + number * 31 % 80, 1000 + number * 13 % 50_000


def seconds_for_each_offer(had, count):
    run("batch", ("add {} {} --max {}".format(*ship(number)) for number in range(had + 1, count + 1)))
    start = cpu_seconds()
    answers = run("batch", (f"best {tons}" for tons in CARGOES))
    seconds = cpu_seconds() - start

    tons, ships = CARGOES[-1], enumerate(map(ship, range(1, count + 1)), start=1)
    _, winner = min((fixed + rate * tons, at) for at, (fixed, rate, most) in ships if tons <= most)
    assert len(answers) == len(CARGOES) and answers[-1].startswith(f"offer {winner}:")
    return seconds / count


run("init")
usual = seconds_for_each_offer(0, 100_000)

# Outgrowing the processor's cache can double it. Reading the pages again for each cargo is far worse.
for had, count in [(100_000, 110_000), (110_000, 1_000_000)]:
    ratio = seconds_for_each_offer(had, count) / usual
    print(f"{count:,} offers: {ratio:.1f} times as long for each")
    assert ratio < 4
