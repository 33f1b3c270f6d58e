#!/usr/bin/env python3
"""Runs the built program, $PROGRAM, on heaps above 100,000."""
import os
import re
import subprocess


def run(arguments):
    command = [os.environ["PROGRAM"], *arguments.split()]
    one_core = {**os.environ, "STET_CORES": "1"}  # Idle helpers would add to the processor's time.
    return subprocess.run(command, capture_output=True, text=True, timeout=30, env=one_core)


def sheet(arguments):
    result = run(arguments)
    assert (result.returncode, result.stderr) == (0, ""), (arguments, result.stderr)
    return result.stdout


def timed_example(arguments):
    """Also returns the processor's time, which depends little on how busy the machine is."""
    before = os.times()
    prose = " ".join(sheet(arguments).split("-- EXAMPLE")[1].split())
    after = os.times()
    seconds = after.children_user + after.children_system
    return prose, seconds - before.children_user - before.children_system


def follow(rules, options, counts, has_splits):
    """Checks the examples for the largest heaps against the table, and times them."""
    text = sheet(f"{rules} --table 100000")
    table = [int(cell) for row in re.findall(r"\d \|(.*)", text) for cell in row.split()]
    period = int(re.search(r"every\s([\d,]+)", text)[1].replace(",", ""))

    def value(heap):
        return table[heap if heap <= 100_000 else 100_000 - (100_000 - heap) % period]

    usual_seconds = huge_seconds = 0
    for less in range(12):
        heap = 1_000_000_000 - less
        usual_seconds += timed_example(f"{rules} {options} --heaps {100_000 - less}")[1]
        prose, seconds = timed_example(f"{rules} {options} --heaps {heap}")
        huge_seconds += seconds

        assert re.search(rf"Heap {heap} is worth {value(heap)}\b", prose), (rules, heap)
        assert ("you lose" in prose) == (value(heap) == 0), (rules, heap)
        if value(heap) > 0:
            parts = [int(part) for part in re.findall(r"\d+", prose.split("faces")[1].split(".")[0])]
            taken = heap - sum(parts)
            assert taken in counts and len(parts) <= 1 + has_splits, (rules, heap)
            assert f"Take {taken} from heap {heap}" in prose, (rules, heap)
            small, large = [0, *parts][-2:]
            assert value(small) == value(large), (rules, heap)

    # A step for each period or each split would take seconds.
    assert huge_seconds < 2 * usual_seconds + 0.5, (rules, options, usual_seconds, huge_seconds)


for options in ["", "--moves"]:
    follow("1", options, [1], has_splits=False)
    follow("1,1000", options, [1, 1000], has_splits=False)
    follow("0.77", options, [1, 2], has_splits=True)
    follow("0.156", options, [2, 3], has_splits=True)

# The first game has no pattern. The second repeats from heap 1 on, but that's never proved.
for rules in ["0:uneven", "1-2 1+:clear"]:
    result = run(f"{rules} --heaps 3,100001")
    assert (result.returncode, result.stdout) == (1, ""), rules
    assert "heap 100001 is too large for this game" in result.stderr, result.stderr

# This pattern is only proved near heap 100,000, whatever --up-to says.
assert sheet("0.127 --up-to 50 --heaps 100001") == """\
============================================================
MATCHSTICK CHEAT SHEET: 0.127
============================================================
On your turn, pick one heap and make one move:
 * Take 1 or 3 matches, if that is the whole heap.
 * Take 2 or 3 matches, if that leaves at least one.
 * Take 3 matches and split the rest into two heaps.
Whoever moves last wins.

-- WHAT EACH HEAP IS WORTH ---------------------------------
heap |  +0  +1  +2  +3  +4  +5  +6  +7  +8  +9
-----+----------------------------------------
   0 |   0   1   0   2   2   1   0   4   4   1
  10 |   2   2   0   1   4   4   6   1   7   7
  20 |   0   1   2   2   6   1   4   4   8   1
  30 |   2   7   8   1   0   7   2   6   8   1
  40 |   4   9   8   1   2   6   0   1   4   6
  50 |   2   1   8   9   0   1   6   2   2   7
  60 |   0   1   8   3   2   1   4   4   8   9
  70 |   2   7   8   1   0   9   2   2   6   4
  80 |   4   1   8   3   2   1   0   4   8   5
  90 |   2   1   8   5   0   1   6   2   8   4

Proved to last forever: from heap 46,578 on, the values
repeat every 4.
This sheet covers heaps of up to 99 matches. To print the
whole pattern, use --table 46581.

-- HOW TO WIN ----------------------------------------------
1. Look up each heap's value, and break it into different
   pieces from 1, 2, 4, 8, 16 and so on.
2. Combine the values: cross out equal pieces in pairs, and
   add up what is left. That is the total. So 5 (4+1) and 6
   (4+2) combine to 3.
3. If the total is 0, you lose against perfect play. Make
   any move you can, and hope.
4. Otherwise pick a heap whose value has the total's largest
   piece. Combine its value with the total. That is your
   target.
5. Try that heap's moves until what you leave of it is worth
   the target. One always is. An empty heap is worth 0. For
   a split, combine the values of both parts.

-- EXAMPLE -------------------------------------------------
(This uses values that the sheet doesn't cover.)
It is your turn, and you face a heap of 100001.
   Heap 100001 is worth 1.
Crossing out pairs leaves a total of 1, so you can win. Its
largest piece is 1, which heap 100001 has. The target is 1
combined with 1, which is 0.
=> Take 3 from heap 100001 and split the rest into 1 and
   99997. They are worth 1 and 1, which combine to 0.
Your opponent faces heaps of 1 and 99997.
The total is now 0, so they lose.
"""
