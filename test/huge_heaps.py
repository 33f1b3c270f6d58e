#!/usr/bin/env python3
"""Runs the built program, $PROGRAM, on heaps above 100,000."""
import re

from program import expect_refusal, read_pattern, read_table, run, sheet, sheet_of, timed_run, unwrapped


def timed_example(arguments):
    result, seconds = timed_run(arguments)
    return unwrapped(sheet_of(result).split("-- EXAMPLE")[1]), seconds


def follow(rules, options, counts, has_splits):
    """Checks the examples for the largest heaps against the table, and times them."""
    text = sheet(f"{rules} --table 100000")
    table = read_table(text)
    _, period = read_pattern(text)

    def value(heap):
        return table[heap if heap <= 100_000 else 100_000 - (100_000 - heap) % period]

    usual_seconds = huge_seconds = 0
    for less in range(12):
        heap = 1_000_000_000 - less
        usual_seconds += timed_example(f"{rules} {options} --heaps {100_000 - less}")[1]
        prose, seconds = timed_example(f"{rules} {options} --heaps {heap}")
        huge_seconds += seconds

        assert re.search(rf"Heap {heap} is worth {value(heap)}\b", prose), (rules, heap)
        assert ("you lose" in prose) == (value(heap) == 0), (rules, heap)
        if value(heap) > 0:
            parts = [int(part) for part in re.findall(r"\d+", prose.split("faces")[1].split(".")[0])]
            taken = heap - sum(parts)
            assert taken in counts and len(parts) <= 1 + has_splits, (rules, heap)
            assert f"Take {taken} from heap {heap}" in prose, (rules, heap)
            small, large = [0, *parts][-2:]
            assert value(small) == value(large), (rules, heap)

    # A step for each period or each split would take seconds.
    assert huge_seconds < 2 * usual_seconds + 0.5, (rules, options, usual_seconds, huge_seconds)


for options in ["", "--moves"]:
    follow("1", options, [1], has_splits=False)
    follow("1,1000", options, [1, 1000], has_splits=False)
    follow("0.77", options, [1, 2], has_splits=True)
    follow("0.156", options, [2, 3], has_splits=True)

# The first game has no pattern. The second repeats from heap 1 on, but that's never proved.
for rules in ["0:uneven", "1-2 1+:clear"]:
    expect_refusal(run(f"{rules} --heaps 3,100001"), "heap 100001 is too large for this game")

# This pattern is only proved near heap 100,000, whatever --up-to says.
example, _ = timed_example("0.127 --up-to 50 --heaps 100001")
assert "Take 3 from heap 100001 and split the rest into 1 and 99997." in example, example
