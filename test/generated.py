#!/usr/bin/env python3
"""Compares the built program, $PROGRAM, with a plain solver, on generated games that are long
enough for its helper threads to start.

Usage: generated.py [GAMES [SEED]]
"""
import random
import sys
from collections import Counter
from operator import xor

from program import table

FIRST_SHARED_HEAP = 4096


def any_rule(rng, last, outcomes):
    """Returns (least, most, outcome). It favors counts at which the solver changes course."""
    outcome = rng.choice(outcomes)
    lowest = 0 if outcome in ("split", "uneven") else 1
    least = rng.choice([lowest, 1, 2, 3, 4, rng.randint(5, 36), 31, 32, rng.randint(1, last)])
    extra = rng.choice([0, 0, 0, 0, 1, 1, 2, 5, 15, 16, 31, 32, 256, rng.randint(1, last), None])
    return least, None if extra is None else least + extra, outcome


def any_game(rng, last):
    rules = [any_rule(rng, last, ["split", "uneven"])]
    for _ in range(rng.randint(0, 3)):
        rules.append(any_rule(rng, last, ["clear", "shrink", "shrink", "split", "uneven"]))

    # This makes the values leap while helpers are at work, so that their block is abandoned.
    if rng.random() < 0.3:
        rules.append((rng.randint(FIRST_SHARED_HEAP, last), None, "shrink"))
    return rules


def word(least, most, outcome):
    return f"{least}+:{outcome}" if most is None else f"{least}-{most}:{outcome}"


def worths(values, outcome, rest):
    """The values of what this outcome can make of the matches that a move leaves."""
    if outcome == "clear":
        return {0} if rest == 0 else set()
    if outcome == "shrink":
        return {values[rest]} if rest > 0 else set()
    count = rest // 2 if outcome == "split" else max(rest - 1, 0) // 2
    return set(map(xor, values[1 : count + 1], reversed(values[rest - count : rest])))


def plain_values(rules, last):
    """Tries every split. Each rule reaches a window of rests, which moves on by one for each heap."""
    values, reached, offered = [], Counter(), [[] for _ in rules]
    for heap in range(last + 1):
        for (least, most, outcome), by_rest in zip(rules, offered):
            if heap >= least:
                by_rest.append(tuple(worths(values, outcome, heap - least)))
                reached.update(by_rest[-1])
            if most is not None and heap > most:
                reached.subtract(by_rest[heap - most - 1])
        values.append(next(value for value in range(len(reached) + 1) if not reached[value]))
    return values


def main(games=16, seed=1):
    rng = random.Random(seed)
    for _ in range(games):
        last = FIRST_SHARED_HEAP + rng.randint(600, 2000)
        rules = any_game(rng, last)
        words = " ".join(word(*rule) for rule in rules)
        expected = plain_values(rules, last)
        for cores in [1, 2, 4]:
            assert table(words, last, cores) == expected, (words, last, cores)


main(*map(int, sys.argv[1:]))
