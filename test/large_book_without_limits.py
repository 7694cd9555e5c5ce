#!/usr/bin/env python3
"""Runs a book of three levels, with very large amounts, through the built program."""
import os
import random
import re
import sys
from fractions import Fraction

from program import run

COUNT = int(sys.argv[1]) if len(sys.argv) > 1 else 30_000
MOST_UNITS = 2**63 - 1
STRETCH = re.compile(r"([\[(])(\S+), (\S+)([\])]) offer (\d+):")
rng = random.Random(1)


def amount(units):
    return f"{units // 10_000}.{units % 10_000:04}"


def add(offers):
    run("book", "batch", (f"add {amount(fixed)} {amount(rate)}" for fixed, rate in offers))


def withdraw(live, numbers):
    run("book", "batch", (f"withdraw {number}" for number in numbers))
    for number in numbers:
        del live[number]


def near_a_curve():
    step = rng.randrange(COUNT)
    fixed = (step * step + rng.randrange(3)) * (MOST_UNITS // COUNT**2) + rng.randrange(2)
    return fixed, (COUNT - step) * (MOST_UNITS // COUNT)


def winner(live, tons):
    above, below = tons.numerator, tons.denominator
    return min((fixed * below + rate * above, number) for number, (fixed, rate) in live.items())[1]


def check_stretches(live):
    """Checks every crossover, compares all offers on some stretches, and returns the winners."""
    stretches = [STRETCH.match(line).groups() for line in run("book", "stretches")]
    assert stretches[0][:2] == ("[", "0") and stretches[-1][2] == "inf"
    for (_, _, end, closing, left), (opening, start, _, _, right) in zip(stretches, stretches[1:]):
        (left_fixed, left_rate), (right_fixed, right_rate) = live[int(left)], live[int(right)]
        assert end == start == str(Fraction(right_fixed - left_fixed, left_rate - right_rate))
        assert closing + opening == ("](" if int(left) < int(right) else ")[")

    for _, start, end, _, number in rng.sample(stretches[:-1], 20):
        assert winner(live, (Fraction(start) + Fraction(end)) / 2) == int(number)
        [answer] = run("book", "batch", [f"best {start}"])
        assert answer.startswith(f"offer {winner(live, Fraction(start))}:")

    summary = run("book", "check")[0]
    assert summary.startswith(f"ok: {len(live):,} offers ({len(stretches):,} winning)")
    return [int(stretch[4]) for stretch in stretches]


offers = [near_a_curve() for _ in range(COUNT)]
live = dict(enumerate(offers, start=1))
run("book", "init")
add(offers)
full_size = os.path.getsize("book/pages")
for _ in range(2):
    withdraw(live, check_stretches(live))
check_stretches(live)

# An emptied book has room for as many offers again.
withdraw(live, list(live))
assert run("book", "list") == [] and run("book", "stretches") == []
add(offers)
assert os.path.getsize("book/pages") == full_size
