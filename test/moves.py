#!/usr/bin/env python3
"""Runs the built program, $PROGRAM, on the longest lists of moves, and follows each of their moves."""
import re

from program import expect_refusal, run, sheet, table, unwrapped


def parts_left(entry, heap):
    if entry == "all":
        return []
    taken, *part = map(int, entry.split("/"))
    return [] if taken == heap else [*part, heap - taken - sum(part)]


def allows(least, most, outcome, heap, parts):
    count = {"clear": 0, "shrink": 1, "split": 2, "uneven": 2}[outcome]
    return (
        least <= heap - sum(parts) <= most
        and len(set(parts) if outcome == "uneven" else parts) == count
        and all(part > 0 for part in parts)
    )


def follow(rules, options, entry_count, last):
    """Looks up every target of every heap as far as `last`. A rule is (least, most, outcome)."""
    words = " ".join("{}-{}:{}".format(*rule) for rule in rules)
    values = table(words, last)
    text = sheet(f"{words} {options} --moves")
    assert max(map(len, text.splitlines())) <= 60, words

    prose = unwrapped(text.replace(",", ""))
    rows = {int(heap): cells.split() for heap, cells in re.findall(r"(\d+):((?: \d+=\S+)+)", prose)}
    assert sum(map(len, rows.values())) == entry_count, (words, sum(map(len, rows.values())))

    closing = re.search(r"subtracting (\d+) until it is (\d+) or less", prose)
    period, end = map(int, closing.groups()) if closing else (None, last)
    for heap in range(last + 1):
        row = rows.get(heap if heap <= end else end - (end - heap) % period, [])
        assert len(row) == values[heap], (words, heap)
        for target, cell in enumerate(row):
            parts = parts_left(cell.removeprefix(f"{target}="), heap)
            assert any(allows(*rule, heap, parts) for rule in rules), (words, heap, cell)
            small, large = [0, 0, *parts][-2:]
            assert values[small] ^ values[large] == target, (words, heap, cell)


follow([(1, 2, "clear"), (1, 2, "shrink"), (1, 2, "split")], "--up-to 200", 329, 100_000)
follow([(1, 199, "clear"), (1, 199, "shrink")], "--table 199", 19_900, 199)
follow([(80_001, 80_001, "clear"), (80_001, 80_001, "shrink")], "--table 100000", 20_000, 100_000)
follow([(0, 0, "split")], "--table 40001", 20_000, 100_000)
follow([(578, 100_000, "uneven")], "--table 5106", 19_996, 5106)

# The table ends at 9, and the list at 20,000.
follow([(1, 19_999, "clear"), (19_998, 19_999, "split")], "--up-to 100000", 20_000, 100_000)

for arguments in [
    "1+ --table 65535",
    "0.6 --table 100000",
    "80000 --table 100000",
    "1-20000:clear 19999-20000:split --up-to 100000",
    "1-99999:clear 99990-99991:split --up-to 100000",
]:
    expect_refusal(run(f"{arguments} --moves"), "too many moves")
