#!/usr/bin/env python3
"""Runs 100,000 offers that all have different limits, and all win somewhere, through the program."""
import random
import re
from fractions import Fraction

from program import run_timed

COUNT = 100_000
WHOLE_BOOK_SECONDS = 10  # For any command, even one that lists or changes every offer.
ONE_OFFER_SECONDS = 0.1  # For a single best, add or withdraw.
STRETCH = re.compile(r"([\[(])(\S+), (\S+)([\])]) (?:no offer|offer (\d+):)")
BAND = re.compile(r"(\d+) (?:to (\d+) tons|tons and up), (?:no offer|offer (\d+):)")
rng = random.Random(1)


def run_in_time(book, command, lines=(), seconds=WHOLE_BOOK_SECONDS):
    printed, used = run_timed(book, command, lines)
    assert used < seconds, f"{command} is too slow"
    return printed


def winner(live, tons):
    above, below = tons.numerator, tons.denominator
    costs = [(fixed * below + rate * above, number)
             for number, (fixed, rate, least, most) in live.items()
             if least * below <= above <= most * below]
    return str(min(costs)[1]) if costs else None


def check_stretches(book, live):
    """Checks that they fit together, and compares all offers on some of them."""
    stretches = [STRETCH.match(line).groups() for line in run_in_time(book, "stretches")]
    assert stretches[0][:2] == ("[", "0") and stretches[-1][2] == "inf"
    for (_, _, end, closing, left), (opening, start, _, _, right) in zip(stretches, stretches[1:]):
        assert end == start and closing + opening in ("](", ")[") and left != right

    for opening, start, end, closing, number in rng.sample(stretches[:-1], 8) + [stretches[-2]]:
        start, end = Fraction(start), Fraction(end)
        for tons in [(start + end) / 2] + [start] * (opening == "[") + [end] * (closing == "]"):
            assert winner(live, tons) == number
            [answer] = run_in_time(book, f"best {tons}")
            assert answer.startswith(f"offer {number}:" if number else "no offer takes that cargo")

    winners = {stretch[4] for stretch in stretches} - {None}
    assert len(winners) == len(live)
    summary = run_in_time(book, "check")[0]
    assert summary.startswith(f"ok: {len(live):,} offers ({len(live):,} winning)")


def check_whole_tons(book, live):
    """Checks that the lines fit together, and compares all offers at both ends of some of them."""
    bands = [BAND.match(line).groups() for line in run_in_time(book, "stretches --whole")]
    assert bands[0][0] == "0" and bands[-1][1] is None
    for (first, last, left), (following, _, right) in zip(bands, bands[1:]):
        assert int(first) <= int(last) == int(following) - 1 and left != right

    for first, last, number in rng.sample(bands, 8) + bands[-2:]:
        assert winner(live, Fraction(first)) == winner(live, Fraction(last or first)) == number


def try_book(book, offers):
    rng.shuffle(offers)
    live = dict(enumerate(offers, start=1))
    run_in_time(book, "init")
    run_in_time(book, "batch", ("add {} {} --min {} --max {}".format(*offer) for offer in offers))
    check_stretches(book, live)
    check_whole_tons(book, live)

    run_in_time(book, f"best {max(least for _, _, least, _ in offers)}", seconds=ONE_OFFER_SECONDS)
    run_in_time(book, "add 0 0 --min 5 --max 50000", seconds=ONE_OFFER_SECONDS)
    run_in_time(book, f"withdraw {COUNT + 1}", seconds=ONE_OFFER_SECONDS)

    withdrawn = rng.sample(sorted(live), COUNT // 2)
    run_in_time(book, "batch", (f"withdraw {number}" for number in withdrawn))
    for number in withdrawn:
        del live[number]
    check_stretches(book, live)
    check_whole_tons(book, live)


try_book("apart", [(rng.randrange(10**14), rng.randrange(10**14), 3 * step, 3 * step + step % 3)
                   for step in range(COUNT)])
try_book("nested", [(COUNT - step, 5, step, 2 * COUNT - step) for step in range(COUNT)])
try_book("crossing", [(step * step, COUNT - step, step, 3 * COUNT + step) for step in range(COUNT)])
