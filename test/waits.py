#!/usr/bin/env python3
"""Times what --moves adds to the built program, $PROGRAM, on games with large counts.

Usage: waits.py [GAMES [SEED]]
"""
import random
import sys
import zlib
from itertools import accumulate

from program import expect_refusal, read_pattern, read_table, sheet, sheet_of, timed_run

MOST_SECONDS_ADDED = 3


def with_moves(arguments):
    """Returns the sheet, or None if it's refused for its list. Either has to come in time."""
    _, usual_seconds = timed_run(arguments)
    result, seconds = timed_run(f"{arguments} --moves")
    assert seconds - usual_seconds < MOST_SECONDS_ADDED, (arguments, usual_seconds, seconds)
    if "too many moves" in result.stderr:
        expect_refusal(result, "too many moves")
        return None
    return sheet_of(result)


def any_rule(rng):
    """Large counts keep the values low, so that the list has room for thousands of heaps."""
    least = rng.randint(2000, rng.choice([10_000, 20_000, 40_000]))
    most = least + rng.choice([0, least // 20, rng.randint(0, least)])
    some = ",".join(map(str, sorted(rng.sample(range(least, least + 1000), 20))))
    counts = rng.choice([f"{least}+", f"{least}-{most}", f"{least}-{most}", some])
    outcomes = rng.choice(["split", "split", "uneven", "uneven", "shrink", "clear", "any"])
    return f"{counts}:{outcomes}"


def hardest_tables(game, last):
    """The longest table that a list may have room for, and the shortest that holds the pattern."""
    text = sheet(f"{game} --table {last}")
    longest = sum(total <= 20_000 for total in accumulate(read_table(text))) - 1
    pattern = read_pattern(text)
    if pattern is None:
        return {longest}
    start, period = pattern
    return {min(start + period - 1, longest), longest}


def main(games=80, seed=1):
    rng = random.Random(seed)
    for _ in range(games):
        last = rng.choice([30_000, 30_000, 60_000, 100_000])
        game = " ".join(any_rule(rng) for _ in range(rng.choice([1, 1, 2, 3]))) + f" --up-to {last}"
        for table_end in hardest_tables(game, last):
            with_moves(f"{game} --table {table_end}")


# The checksums are of the sheets that a search of every split gave.
for arguments, checksum in [
    ("10000+:uneven --table 20004", 0x4A13D641),
    ("10000+:split --table 20003", 0x492452AC),
    ("10000+:split --table 25000", 0x6B85F059),
    ("2-6307:clear 85821-86560:split --up-to 100000 --table 85824", 0xAC1686AF),
]:
    assert zlib.crc32(with_moves(arguments).encode()) == checksum, arguments

assert with_moves("10000-10390:split --table 20003") is None

main(*map(int, sys.argv[1:]))
